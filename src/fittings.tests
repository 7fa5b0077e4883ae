import test_tabs { css }
import server/scenarios { becomes_true, wait }
import ../share/stacks { Need, Piece, Stack }
import ./drawers
import ./main { play }
import ./page_steps { summaries }
import ./sample_ranch { open_ranch, picking, with_adapter }
import ./samples { esprit, spacer }
import ./telescopes

with scenarios

test "a technician fits the stack that a customer picked, and later takes it off" with test_tabs {
  play(() => {
    (tom, ann, bo) = open_ranch(with_adapter)
    _ = ann.pick_for(31)
    (home, bench) = (ann.client.open_tab("/"), tom.open_tab("/"))
    expect home.texts(css(".status")) == ["R2 + L1 is waiting to be fitted"]
    expect summaries(bench) == ["31.00 mm | exact | 2 rings, 1 on loan"]
    bench.click("Start the job on B-12")
    bench.click("Record fitting on B-12")
    bench.click("It's fitted")
    expect bench.has_text(css(".empty"), "Nothing to fit")
    expect becomes_true(15s, () => home.texts(css(".status")) == ["R2 + L1 is fitted"])
    expect tom.open_tab("/loaners").texts(css("td .status")) == ["On Esprit, B-12", "In the drawer"]
    expect bo.stacks_for(10).is_empty()

    bench.visit(ann.address())
    expect bench.has_text(css("main"), "Fitted by tom")
    bench.click("Take off")
    bench.click("It's off")
    expect ann.listing().fitting is none and bo.stacks_for(10).size == 1
  })
}

test "the queue has the oldest pick first, and says what has to come off" with test_tabs {
  play(() => {
    (tom, ann, bo) = open_ranch(with_adapter)
    _ = ann.fitted_for(10, tom)
    _ = bo.pick_for(30)
    wait(1m)
    _ = ann.pick_for(21)
    bench = tom.open_tab("/")
    expect bench.is_visible("2 stacks are waiting, oldest first.")
    expect bench.texts(css(".job-title > *"))
      == ["A-4", "RedCat", "bo's drawer", "B-12", "Esprit", "ann's drawer"]
    expect bench.texts(css(".swap")) == ["This replaces L1, which is on the telescope now."]

    // Her card pictures what's fitted, and not what's waiting.
    home = ann.client.open_tab("/")
    expect home.texts(css(".ring text")) == ["L1"]
    expect home.texts(css(".status")) == ["L1 is fitted", "R2 is waiting to be fitted"]
  })
}

test "a fitted loaner stays out of reach until the stack that replaces it is fitted" {
  play(() => {
    (tom, ann, bo) = open_ranch(with_adapter)
    stale = picking(bo.telescope, bo.stacks_for(10)[0])
    expect ann.fitted_for(31, tom).stack.tags() == "R2 + L1"
    next = ann.started_for(32, tom)
    expect next.stack.tags() == "R2 + L2"
    expect bo.client.send(stale) fails e and e.message.starts_with("L1 is no longer free")

    _ = tom.send(Server.fittings.fit(ann.telescope, Seen.of(next)))
    bo.client.send(stale)
  })
}

test "taking a stack off doesn't free a ring that the next one needs" {
  play(() => {
    (tom, ann, bo) = open_ranch(with_adapter)
    _ = ann.fitted_for(10, tom)
    _ = ann.pick_for(31)
    ann.take_off(tom)
    expect tom.send(Server.drawers.loaners())[0].whereabouts == :reserved(esprit)
    expect bo.stacks_for(10).is_empty()
  })
}

test "a ring that's fitted is proposed before its twin, and the same stack isn't picked again"
    with test_tabs {
  play(() => {
    (tom, ann, bo) = open_ranch(with_adapter)
    _ = tom.send(Server.drawers.add("ranch", spacer(10)))
    _ = bo.pick_for(10)
    fitting = ann.fitted_for(10, tom)
    _ = bo.pick_for(30)  // This frees L1.

    // The finder starts from the need that she last had met.
    tab = ann.client.open_tab(ann.address())
    tab.click("Find a stack")
    expect tab.texts(css(".piece .tag")) == ["L3"] and tab.is_visible("Fitted now")
    expect ann.client.send(picking(ann.telescope, fitting.stack)) fails e
      and e.message == "That stack is already fitted."
  })
}

test "the rings that are fitted can't be picked again in another order" with test_tabs {
  play(() => {
    (tom, ann, _) = open_ranch(with_adapter)
    _ = ann.fitted_for(10, tom)
    _ = tom.send(Server.drawers.add(ann.id, spacer(10)))
    fitted = ann.fitted_for(20, tom).stack
    tab = ann.client.open_tab(ann.address())
    tab.click("Find a stack")
    expect summaries(tab).size == 1 and tab.is_visible("Fitted now")

    shuffled = Stack { ..fitted, pieces: fitted.pieces.reversed() }
    expect ann.client.send(picking(ann.telescope, shuffled)) fails e
      and e.message == "That stack is already fitted."
  })
}

test "the rings that are fitted can be picked the other way round, for other threads" {
  play(() => {
    (tom, ann, _) = open_ranch(with_adapter)
    Stack { need, pieces } = ann.fitted_for(10, tom).stack
    turned = Stack {
      need: Need { ..need, telescope: need.camera, camera: need.telescope },
      pieces: [Piece { ..pieces[0], is_reversed: true }],
    }

    ann.client.send(picking(ann.telescope, turned))
  })
}

test "a ring that's fitted is proposed before a twin that's only reserved" {
  play(() => {
    (tom, ann, bo) = open_ranch(with_adapter)
    _ = tom.send(Server.drawers.add("ranch", spacer(10)))
    _ = bo.pick_for(10)
    expect ann.fitted_for(10, tom).stack.tags() == "L3"
    _ = bo.pick_for(30)  // This frees L1.
    expect ann.pick_for(20).stack.tags() == "L3 + L1"
    expect ann.stacks_for(10).map(it => it.tags()) == ["L3"]
  })
}

test "a customer can't record a fitting or see the queue" with test_tabs {
  play(() => {
    (tom, ann, bo) = open_ranch(with_adapter)
    take_off = Server.fittings.take_off(ann.telescope, Seen.of(ann.fitted_for(10, tom)))
    fit = Server.fittings.fit(ann.telescope, Seen.of(ann.pick_for(11)))
    tab = ann.client.open_tab(ann.address())
    expect tab.texts(css("main button")) == ["Withdraw"]
    expect ann.client.send(fit) fails e and e.kind is :forbidden
    expect ann.client.send(take_off) fails e and e.kind is :forbidden
    expect bo.client.send(Server.telescopes.work_queue()) fails e and e.kind is :forbidden
  })
}

test "a telescope can't be removed while a loaner is fitted to it" {
  play(() => {
    (tom, ann, bo) = open_ranch(with_adapter)
    _ = ann.fitted_for(10, tom)
    removing = Server.telescopes.remove(ann.telescope, Seen.of(esprit))
    expect tom.send(removing) fails e and e.message.contains("has a stack")
    expect bo.stacks_for(10).is_empty()

    ann.take_off(tom)
    tom.send(removing)
  })
}
