// Which stacks count as shown, so that a tab warns when they've changed.
import test_tabs { BrowserTab, css }
import server/scenarios { wait }
import ./main { play }
import ./sample_ranch { open_tiny_ranch }

with scenarios, test_tabs

fn warns_of_l1(tab: BrowserTab) -> Bool {
  tab.has_text(css("body"), "The stack has changed since you were shown L1")
}

fn take_off(bench: BrowserTab) {
  bench.click("Take off")
  bench.click("It's off")
}

test "a stack whose fitting he recorded in the queue counts as shown" {
  play(() => {
    (tom, uma, ann, _) = open_tiny_ranch()
    _ = ann.pick_for(10)
    bench = tom.open_tab("/")
    for button in ["Start the job on B-12", "Record fitting on B-12", "It's fitted", "Customers"] {
      bench.click(button)
    }

    second = ann.fitted_for(21, uma)
    bench.click("ann")
    bench.click("Esprit")
    take_off(bench)
    expect ann.listing().fitting == second and warns_of_l1(bench)
    wait(3s)
    take_off(bench)
    expect ann.listing().fitting is none
  })
}

test "a stack that the finder marked as waiting counts as shown" {
  play(() => {
    (tom, _, ann, _) = open_tiny_ranch()
    bench = tom.open_tab("/telescopes/{ann.telescope}/find?from_size=m42&distance=10&tolerance=0")
    _ = ann.pick_for(10)
    wait(20s)
    expect bench.is_visible("Waiting to be fitted")

    _ = ann.pick_for(21)
    bench.click("To fit")
    bench.click("Start the job on B-12")
    expect ann.listing().job_holder is none and warns_of_l1(bench)
  })
}
