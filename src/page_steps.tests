// What scenes press, type and read on the page.
import test_tabs { BrowserTab, css }
import ../share/threads { ThreadSize }

// ## Forms

pub fn sign_in_by_form(tab: BrowserTab, name: Str, password: Str) {
  tab.type("Email", "{name}@example.com")
  tab.type("Password", password)
  tab.click("Sign in")
}

// Fills in the dialog for a ring that goes from a female thread to M42 male.
pub fn type_ring(tab: BrowserTab, name: Str, length: Str, from: ThreadSize = :m48) {
  tab.type("Description", name)
  tab.type("Length in mm", length)
  tab.type("One end: size", from.name)
  tab.type("One end: gender", "female")
  tab.type("Other end: size", "m42")
  tab.type("Other end: gender", "male")
}

pub fn type_shim(tab: BrowserTab, thickness: Str, name: Str = "Washer", size: ThreadSize = :m48) {
  tab.type("Description", name)
  tab.type("Thickness in mm", thickness)
  tab.type("Thread size", size.name)
}

// Opens the dialog for declining the stack on Ann's telescope, and fills it in.
pub fn type_reason(tab: BrowserTab, reason: Str) {
  tab.click("Decline the stack for B-12")
  tab.type("Reason", reason)
}

// ## Reading

// The tags of every stack that's listed on the screen.
pub fn listed_tags(tab: BrowserTab) -> Text { tab.texts(css(".piece .tag")).join(" + ") }

pub fn stack_lengths(tab: BrowserTab) -> List<Text> { tab.texts(css(".summary strong")) }

pub fn summaries(tab: BrowserTab) -> List<Text> {
  tab.texts(css(".summary > *")).chunks(3).map(parts => parts.join(" | "))
}
