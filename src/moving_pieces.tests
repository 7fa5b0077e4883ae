// A technician changes a stack by what its job says, so that has to mention each piece that moves.
// For the same reason, the finder has to show a fitted or waiting stack as it sits.
import test_tabs { css }
import server/scenarios { TestClient, wait }
import ../share/stacks { Stack }
import ./drawers
import ./main { play }
import ./page_steps { listed_tags, summaries }
import ./sample_ranch { open_ranch, Owner, picking, Stock, with_two_shim_sizes }
import ./samples { loaner, need_of, own, shim, spacer }

with scenarios

// Ann has L2 + L1 + L3 + R2 fitted, although the finder would put R2 before L1.
fn open_ranch_with_equal_rings() -> (TestClient, Owner) {
  (tom, ann, _) = open_ranch(Stock {
    anns: [spacer(100)],
    loaners: [spacer(10), shim(0.6), shim(0.7), shim(0.8)],
  })

  _ = ann.fitted_for(10, tom, 0)
  _ = tom.send(Server.drawers.add(ann.id, spacer(10)))
  expect ann.fitted_for(21.3, tom, 0).stack.tags() == "L2 + L1 + L3 + R2"
  (tom, ann)
}

test "a waiting stack says what comes off, what goes on and which shim moves" with test_tabs {
  play(() => {
    (tom, ann, _) = open_ranch(with_two_shim_sizes)
    _ = ann.fitted_for(21.2, tom, 0)
    (r1, l1) = (own(1, spacer(21)), loaner(1, spacer(10)))
    (l2, l3) = (loaner(2, shim(0.2)), loaner(3, shim(0.5)))
    (stack, changes) = each(
      (Stack { need: need_of(21), pieces: [r1] }, "L2 comes off. Nothing goes on."),
      (Stack { need: need_of(10.5), pieces: [l1, l3] }, "L2 + R1 come off. L1 + L3 go on."),
      (Stack { need: need_of(21.7), pieces: [l3, l2, r1] }, "Nothing comes off. L3 goes on."),
      (
        Stack { need: need_of(21.7), pieces: [l3, r1, l2] },
        "Nothing comes off. L3 goes on. L2 changes joints.",
      ),
    )

    ann.client.send(picking(ann.telescope, stack))
    for tab in [tom.open_tab("/"), ann.client.open_tab(ann.address())] {
      expect tab.texts(css(".changes")) == [changes]
    }
  })
}

test "when two rings trade places, the job says which shims move, and to rebuild the stack"
    with test_tabs {
  play(() => {
    (tom, ann) = open_ranch_with_equal_rings()
    expect ann.pick_for(22.1, 0).stack.tags() == "L2 + R2 + L4 + L1 + L3"
    expect tom.open_tab("/").texts(css(".changes"))
      == ["Nothing comes off. L4 goes on. L2 + L3 change joints. Rebuild it in the listed order."]
  })
}

test "the finder shows the fitted stack as it sits" with test_tabs {
  play(() => {
    (_, ann) = open_ranch_with_equal_rings()
    tab = ann.open_finder("21.3")
    expect tab.is_visible("Fitted now") and listed_tags(tab) == "L2 + L1 + L3 + R2"
    expect tab.is_visible("M42×0.75 shim, between L1 and R2")
  })
}

test "a shim changes joints if the ring on its camera's side is replaced" with test_tabs {
  play(() => {
    (tom, ann, _) = open_ranch(with_two_shim_sizes)
    expect ann.fitted_for(21.2, tom, 0).stack.tags() == "L2 + R1"
    expect ann.pick_for(31.2, 0).stack.tags() == "L2 + R1 + L1"
    bench = tom.open_tab("/")
    expect bench.texts(css(".changes")) == ["Nothing comes off. L1 goes on."]

    expect ann.pick_for(10.2, 0).stack.tags() == "L2 + L1"
    wait(20s)
    expect bench.texts(css(".changes")) == ["R1 comes off. L1 goes on. L2 changes joints."]
  })
}

type Mark = fitted | waiting | being_fitted

test "a proposal that's marked as fitted or waiting shows its pieces as they sit in that stack" (
  mark: Mark,
  places: [u8; 4],
  keeps_rings: Bool,
) with test_tabs {
  set_time_limit(3m)
  play(() => {
    (tom, ann, _) = open_ranch(with_two_shim_sizes)
    _ = ann.fitted_for(31, tom, 0)
    var pieces = [
      own(1, spacer(21)), loaner(1, spacer(10)), loaner(2, shim(0.2)), loaner(3, shim(0.5)),
    ]
    for i, place in places { pieces.swap(i, Int(place) % 4) }
    stack = Stack { need: need_of(31.7, 0), pieces }
    if mark is :fitted {
      ann.gets_fitted(stack, tom)
    } else {
      ann.client.send(picking(ann.telescope, stack))
    }

    if mark is :being_fitted { ann.start_job(tom) }

    // The excess is still the one for her search, and not for the need that the stack was picked
    // for.
    tab = ann.client.open_tab(ann.finder_address("31.8", "0.1", keeps_rings: keeps_rings))
    expect summaries(tab) == ["31.70 mm | 0.10 mm too short | 2 rings, 2 shims, 3 on loan"]
    expect tab.count(css("article .badge.end")) == 1 and listed_tags(tab) == stack.tags()

    sitting = ann.client.open_tab(ann.address()).texts(css(".stack-details"))
    expect tab.texts(css(".stack-details")) == sitting[..1]
  })
}
