// The second half of a double press comes before anyone could have read the first one's warning.
import test_tabs { BrowserTab, css }
import server/scenarios { wait }
import ./main { play }
import ./sample_ranch { open_tiny_ranch }

with scenarios, test_tabs

fn warns_of_l1(tab: BrowserTab) -> Bool {
  tab.has_text(css("body"), "The stack has changed since you were shown L1")
}

test "a double click or a double tap doesn't start a stack that has changed" {
  play(() => {
    (tom, _, ann, _) = open_tiny_ranch()
    _ = ann.pick_for(10)
    bench = tom.open_tab("/")
    _ = ann.pick_for(21)
    wait(20s)
    expect bench.texts(css(".piece .tag")) == ["R1"]

    is_touched = each(false, true)
    for _ in 0..2 {
      if is_touched {
        bench.tap("Start the job on B-12")
      } else {
        bench.click("Start the job on B-12")
      }

      wait(250ms)
    }

    expect ann.listing().job_holder is none and ann.deeds() == ["picked by ann", "picked by ann"]
    expect warns_of_l1(bench)
    wait(3s)
    bench.click("Start the job on B-12")
    expect ann.listing().job_holder?.name == "tom" and not warns_of_l1(bench)
  })
}

test "pressing Enter twice doesn't decline a new stack for the old one's reason" {
  play(() => {
    (tom, _, ann, _) = open_tiny_ranch()
    _ = ann.pick_for(10)
    bench = tom.open_tab("/")
    bench.click("Decline the stack for B-12")
    bench.type("Reason", "L1 is cross-threaded")
    _ = ann.pick_for(21)
    wait(20s)

    bench.press_in("Decline it", "enter")
    wait(250ms)
    bench.press("enter")
    expect ann.listing().pick?.stack.tags() == "R1" and warns_of_l1(bench)
  })
}
