// The second half of a double press comes before anyone could have read the first one's warning.
import test_tabs { BrowserTab, css, role }
import server/scenarios { TestClient, wait }
import ../share/stacks { Distance }
import ./main { play }
import ./sample_people { technician_named }
import ./sample_ranch { open_ranch, Owner, two_spacers }

with scenarios, test_tabs

fn warns_of_l1(tab: BrowserTab) -> Bool {
  tab.has_text(css("body"), "The stack has changed since you were shown L1")
}

test "a double click or a double tap doesn't start a stack that has changed" {
  play(() => {
    (tom, ann, _) = open_ranch(two_spacers)
    _ = ann.pick_for(10)
    bench = tom.open_tab("/")
    _ = ann.pick_for(21)
    wait(20s)
    expect bench.texts(css(".piece .tag")) == ["R1"]

    is_touched = each(false, true)
    for _ in 0..2 {
      if is_touched {
        bench.tap("Start the job on B-12")
      } else {
        bench.click("Start the job on B-12")
      }

      wait(250ms)
    }

    expect ann.listing().job_holder is none and ann.deeds() == ["picked by ann", "picked by ann"]
    expect warns_of_l1(bench)
    wait(3s)
    bench.click("Start the job on B-12")
    expect ann.listing().job_holder?.name == "tom" and not warns_of_l1(bench)
  })
}

test "pressing Enter twice doesn't decline a new stack for the old one's reason" {
  play(() => {
    (tom, ann, _) = open_ranch(two_spacers)
    _ = ann.pick_for(10)
    bench = tom.open_tab("/")
    bench.click("Decline the stack for B-12")
    bench.type("Reason", "L1 is cross-threaded")
    _ = ann.pick_for(21)
    wait(20s)

    bench.press_in("Decline it", "enter")
    wait(250ms)
    bench.press("enter")
    expect ann.listing().pick?.stack.tags() == "R1" and warns_of_l1(bench)
  })
}

// ## Every action that has the warning

table Action   | button: Str                 | accept: Str {
  start        | "Start the job on B-12"     | ""
  take_over    | "Take over the job on B-12" | "Take it over"
  fit          | "Record fitting on B-12"    | "It's fitted"
  hand_back    | "Hand back the job on B-12" | "They're off"
  decline      | "Decline it"                | ""
  decline_held | "Decline it"                | "They're off"
  take_off     | "Take off"                  | "It's off"
  withdraw     | "Withdraw"                  | "Withdraw it"
  pick         | "Reserve and send"          | ""
}

type Press = same_button | enter | decline_button | escape | link

test "for two seconds after the warning, no press does anything to the stack or clears the warning" {
  set_time_limit(5m)
  (action, press) = (each(Action.all), each(Press.all))
  if press is :decline_button and action is not :start | :fit | :hand_back { return }
  play(() => {
    (tom, ann, _) = open_ranch(two_spacers)
    uma = technician_named("uma")
    make_ready(action, 10, ann, tom, uma)
    address: Text = if action is :pick { ann.finder_address("31") } else { ann.address() }

    tab = (if action is :withdraw | :pick { ann.client } else { tom }).open_tab(address)
    open_form(action, tab)

    // If the stack changes while his call is on its way, it's the server that warns him.
    is_late = each(false, true)
    if is_late {
      tab.set_network(:late_request(3s))
      try_it(action, tab)
    }

    make_ready(action, 21, ann, tom, uma)
    before = ann.listing()
    if is_late {
      // `becomes_true` doesn't look often enough to time the warning.
      for _ in 0..200 {
        if not tab.is_visible(role(:alert)) { wait(20ms) }
      }
    } else {
      wait(20s)
      try_it(action, tab)
    }

    [alert] = tab.texts(role(:alert)) else panic("he's warned")
    (warning, warned_at) = (alert.strip_suffix(" Dismiss") else alert, Clock.now())
    expect action is :pick or warning.starts_with("A different stack") == is_late
    for delay in [250ms, 1s, 1.9s] {
      wait(warned_at + delay - Clock.now())
      match press {
        :same_button => tab.click(action.button)
        :enter => tab.press("enter")
        :decline_button => tab.click("Decline the stack for B-12")
        :escape => tab.press("escape")
        :link => {
          tab.press("escape")
          tab.click("Loaners")
        }
      }

      expect ann.listing() == before and not tab.is_visible(css("dialog.confirm"))
      expect times_shown(tab, warning) == 1
    }

    // Those presses don't put off the time when he can go ahead.
    wait(200ms)
    expect times_shown(tab, warning) == 1
    if press is :link { tab.back() }
    if not tab.is_visible(css("dialog")) { open_form(action, tab) }
    try_it(action, tab)
    expect ann.listing() != before and tab.texts(role(:alert)).is_empty()
  })
}

// Gives the telescope a new stack, in the state that the action needs.
fn make_ready(action: Action, distance: Distance, ann: Owner, tom: TestClient, uma: TestClient) {
  holder = if action is :take_over { uma } else { tom }
  if ann.listing().job_holder is not none { ann.hand_back(holder) }

  match action {
    :start | :decline | :withdraw | :pick => _ = ann.pick_for(distance)
    :take_over | :fit | :hand_back | :decline_held => _ = ann.started_for(distance, holder)
    :take_off => _ = ann.fitted_for(distance, uma)
  }
}

fn open_form(action: Action, tab: BrowserTab) {
  if action is :pick { tab.click("Pick R1 + L1") }
  if action is :decline | :decline_held {
    tab.click("Decline the stack for B-12")
    tab.type("Reason", "It has a burr.")
  }
}

fn try_it(action: Action, tab: BrowserTab) {
  tab.press_in(action.button, "enter")
  if not action.accept.is_empty() { tab.press_in(action.accept, "enter") }
}

fn times_shown(tab: BrowserTab, text: Str) -> Int { tab.screen().split_text(text).size - 1 }
