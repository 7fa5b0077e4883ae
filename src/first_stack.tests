// The example in README.md, step by step. Change the two together.
import test_tabs { BrowserTab, css, open_tab }
import server/scenarios { checkpoint, wait }
import ./main { play }
import ./page_steps { listed_tags, sign_in_by_form, summaries, type_ring, type_shim }
import ./sample_people { mailed_code }

fn add_spacer(bench: BrowserTab, length: Str) {
  bench.click("Add rings")
  type_ring(bench, "Spacer", length, from: :m42)
  bench.click("Add ring")
  bench.click("Done")
}

test "an empty ranch gets its first stack fitted" with scenarios, test_tabs {
  play(() => {
    (bench, since) = (open_tab("/"), checkpoint())
    sign_in_by_form(bench, "admin", "a-password")
    bench.click("People")
    bench.type("Their name", "Ann")
    bench.type("Their email", "ann@example.com")
    bench.click("Invite")

    for label in ["Customers", "Ann", "Add a telescope"] { bench.click(label) }
    bench.type("Name", "Esprit")
    bench.type("Pier", "B-12")
    bench.click("Add")
    add_spacer(bench, "21")
    bench.click("Loaners")
    add_spacer(bench, "10")
    bench.click("Add shims")
    type_shim(bench, "0.2", name: "Brass", size: :m42)
    bench.click("Add shim")
    bench.click("Done")

    hers = open_tab("/reset#{mailed_code("ann", since)}", browser: "private")
    hers.type("Password", "a-password")
    hers.click("Set password")
    hers.click("Sign in with it")
    sign_in_by_form(hers, "ann", "a-password")

    hers.click("Esprit")
    hers.click("Find a stack")
    hers.type("Telescope's thread: size", "m42")
    hers.type("Distance in mm", "31.2")
    hers.type("Tolerance, ± mm", "0")
    expect summaries(hers) == ["31.20 mm | exact | 2 rings, 1 shim, 2 on loan"]
    expect listed_tags(hers) == "L2 + R1 + L1"
    hers.click(css("button", text: "Pick this stack"))
    hers.click("Reserve and send")
    expect hers.is_visible("Waiting to be fitted")

    bench.click("To fit")
    for label in ["Start the job", "Record fitting", "It's fitted"] {
      bench.click(css("button", text: label))
    }

    wait(20s)
    expect hers.texts(css("h2")) == ["On the telescope", "Recent history"]
    expect hers.texts(css(".history p"))[0] == "Admin fitted L2 + R1 + L1 (31.20 mm)"
  })
}
