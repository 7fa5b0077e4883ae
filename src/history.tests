import calls { Seen }
import test_tabs { css }
import server/scenarios
import ./fittings
import ./main { play }
import ./sample_ranch { open_ranch, with_adapter }
import ./samples { esprit }
import ./telescopes

with scenarios

test "a technician declines a stack with a reason, which the customer reads" with test_tabs {
  play(() => {
    (tom, ann, bo) = open_ranch(with_adapter)
    declining = Server.fittings.decline(ann.telescope, Seen.of(ann.pick_for(10)), "No.")
    expect ann.client.send(declining) fails e and e.kind is :forbidden

    bench = tom.open_tab("/")
    bench.click("Decline the stack for B-12")
    bench.type("Reason", " ")
    bench.click("Decline it")
    expect bench.is_visible("Say why, in up to 500 characters.")
    bench.type("Reason", "L1 has a burr.")
    bench.click("Decline it")
    expect bench.has_text(css(".empty"), "Nothing to fit") and bo.stacks_for(10).size == 1

    tab = ann.client.open_tab("/")
    expect tab.is_visible("L1 was declined")
    tab.click("Esprit")
    expect tab.texts(css(".alert")) == ["tom couldn't fit L1: L1 has a burr."]
    _ = ann.pick_for(11)
    expect ann.listing().declined is none
  })
}

test "the history says who did what, newest first, and goes with its telescope" with test_tabs {
  play(() => {
    (tom, ann, bo) = open_ranch(with_adapter)
    _ = bo.pick_for(30)
    _ = ann.pick_for(11)
    ann.withdraw()
    _ = ann.fitted_for(31, tom)
    ann.take_off(tom)
    expect ann.client.open_tab(ann.address()).texts(css(".history p")) == [
      "tom took off R2 + L1 (31.00 mm)",
      "tom fitted R2 + L1 (31.00 mm)",
      "tom started fitting R2 + L1 (31.00 mm)",
      "ann picked R2 + L1 (31.00 mm)",
      "ann withdrew L2 (11.20 mm)",
      "ann picked L2 (11.20 mm)",
    ]
    expect bo.client.send(Server.history.recent(ann.telescope)) fails e and e.kind is :not_found

    tom.send(Server.telescopes.remove(ann.telescope, Seen.of(esprit)))
    expect tom.send(Server.history.recent(ann.telescope)) fails e and e.kind is :not_found
    expect tom.send(Server.history.recent(bo.telescope)).size == 1
  })
}
