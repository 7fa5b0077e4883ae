// A technician changes a stack by what its job says, so that has to mention each piece that moves.
import test_tabs { BrowserTab, css }
import server/scenarios { TestClient, wait }
import ./drawers
import ./main { play }
import ./sample_ranch { open_shim_ranch, Owner }
import ./samples { shim, spacer }

with scenarios

// Ann has L2 + L1 + L3 + R2 fitted, although the finder would put R2 before L1.
fn open_ranch_with_equal_rings() -> (TestClient, Owner) {
  (tom, ann, _) =
    open_shim_ranch(anns: spacer(100), loaners: [spacer(10), shim(0.6), shim(0.7), shim(0.8)])
  _ = ann.fitted_for(10, tom, 0)
  _ = tom.send(Server.drawers.add(ann.id, spacer(10)))
  expect ann.fitted_for(21.3, tom, 0).stack.tags() == "L2 + L1 + L3 + R2"
  (tom, ann)
}

fn listed_tags(tab: BrowserTab) -> Text { tab.texts(css(".piece .tag")).join(" + ") }

test "when two rings trade places, the job says which shims move, and to rebuild the stack"
    with test_tabs {
  play(() => {
    (tom, ann) = open_ranch_with_equal_rings()
    expect ann.pick_for(22.1, 0).stack.tags() == "L2 + R2 + L4 + L1 + L3"
    expect tom.open_tab("/").texts(css(".changes"))
      == ["Nothing comes off. L4 goes on. L2 + L3 change joints. Rebuild it in the listed order."]
  })
}

test "the finder shows the fitted stack as it sits" with test_tabs {
  play(() => {
    (_, ann) = open_ranch_with_equal_rings()
    tab = ann.open_finder("21.3")
    expect tab.is_visible("Fitted now") and listed_tags(tab) == "L2 + L1 + L3 + R2"
    expect tab.is_visible("M42×0.75 shim, between L1 and R2")
  })
}

test "a shim changes joints if the ring on its camera's side is replaced" with test_tabs {
  play(() => {
    (tom, ann, _) = open_shim_ranch()
    expect ann.fitted_for(21.2, tom, 0).stack.tags() == "L2 + R1"
    expect ann.pick_for(31.2, 0).stack.tags() == "L2 + R1 + L1"
    bench = tom.open_tab("/")
    expect bench.texts(css(".changes")) == ["Nothing comes off. L1 goes on."]

    expect ann.pick_for(10.2, 0).stack.tags() == "L2 + L1"
    wait(20s)
    expect bench.texts(css(".changes")) == ["R1 comes off. L1 goes on. L2 changes joints."]
  })
}
