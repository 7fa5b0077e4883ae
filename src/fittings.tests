import test_tabs { css }
import server/scenarios { becomes_true, kill, start, wait }
import ./drawers
import ./main { play }
import ./page_steps { summaries }
import ./sample_ranch { open_ranch, picking, with_adapter, with_two_shim_sizes }
import ./samples { esprit }
import ./telescopes

with scenarios

test "a technician fits the stack that a customer picked, and later takes it off" with test_tabs {
  play(() => {
    (tom, ann, bo) = open_ranch(with_adapter)
    _ = ann.pick_for(31)
    (home, bench) = (ann.client.open_tab("/"), tom.open_tab("/"))
    expect home.texts(css(".status")) == ["R2 + L1 is waiting to be fitted"]
    expect summaries(bench) == ["31.00 mm | exact | 2 rings, 1 on loan"]
    bench.click("Start the job on B-12")
    bench.click("Record fitting on B-12")
    bench.click("It's fitted")
    expect bench.has_text(css(".empty"), "Nothing to fit")
    expect becomes_true(15s, () => home.texts(css(".status")) == ["R2 + L1 is fitted"])
    expect tom.open_tab("/loaners").texts(css("td .status")) == ["On Esprit, B-12", "In the drawer"]
    expect bo.stacks_for(10).is_empty()

    bench.visit(ann.address())
    expect bench.has_text(css("main"), "Fitted by tom")
    bench.click("Take off")
    bench.click("It's off")
    expect ann.listing().fitting is none and bo.stacks_for(10).size == 1
  })
}

test "one shim is swapped for another, which is on the same joint after a restart" with test_tabs {
  play(() => {
    (tom, ann, bo) = open_ranch(with_two_shim_sizes)
    _ = ann.fitted_for(31.2, tom, 0)
    _ = ann.pick_for(31.5, 0)
    bench = tom.open_tab("/")
    expect bench.texts(css(".changes")) == ["L2 comes off. L3 goes on."]
    expect bo.client.open_tab("/loaners").texts(css("td .status"))
      == ["In use", "In use", "In use", "In the drawer"]

    bench.click("Start the job on B-12")
    bench.click("Record fitting on B-12")
    expect bench.is_visible("Is L3 + R1 + L1 on Esprit?")
    bench.click("It's fitted")
    expect tom.send(Server.drawers.loaners())[1].whereabouts == :in_drawer

    before = ann.listing()
    kill()
    start([])
    expect ann.listing() == before
    expect ann.client.open_tab("/").texts(css(".shim-list li"))
      == ["L3 0.50 mm shim, between the telescope and R1"]
  })
}

test "the queue has the oldest pick first, and says what has to come off" with test_tabs {
  play(() => {
    (tom, ann, bo) = open_ranch(with_adapter)
    _ = ann.fitted_for(10, tom)
    _ = bo.pick_for(30)
    wait(1m)
    _ = ann.pick_for(21)
    bench = tom.open_tab("/")
    expect bench.is_visible("2 stacks are waiting, oldest first.")
    expect bench.texts(css(".job-title > *"))
      == ["A-4", "RedCat", "bo's drawer", "B-12", "Esprit", "ann's drawer"]
    expect bench.texts(css(".swap")) == ["This replaces L1, which is on the telescope now."]

    // Her card pictures what's fitted, and not what's waiting.
    home = ann.client.open_tab("/")
    expect home.texts(css(".ring text")) == ["L1"]
    expect home.texts(css(".status")) == ["L1 is fitted", "R2 is waiting to be fitted"]
  })
}

test "a fitted loaner stays out of reach until the stack that replaces it is fitted" {
  play(() => {
    (tom, ann, bo) = open_ranch(with_adapter)
    stale = picking(bo.telescope, bo.stacks_for(10)[0])
    expect ann.fitted_for(31, tom).stack.tags() == "R2 + L1"
    next = ann.started_for(32, tom)
    expect next.stack.tags() == "R2 + L2"
    expect bo.client.send(stale) fails e and e.message.starts_with("L1 is no longer free")

    _ = tom.send(Server.fittings.fit(ann.telescope, Seen.of(next)))
    bo.client.send(stale)
  })
}

test "taking a stack off doesn't free a ring that the next one needs" {
  play(() => {
    (tom, ann, bo) = open_ranch(with_adapter)
    _ = ann.fitted_for(10, tom)
    _ = ann.pick_for(31)
    ann.take_off(tom)
    expect tom.send(Server.drawers.loaners())[0].whereabouts == :reserved(esprit)
    expect bo.stacks_for(10).is_empty()
  })
}

test "a customer can't record a fitting or see the queue" with test_tabs {
  play(() => {
    (tom, ann, bo) = open_ranch(with_adapter)
    take_off = Server.fittings.take_off(ann.telescope, Seen.of(ann.fitted_for(10, tom)))
    fit = Server.fittings.fit(ann.telescope, Seen.of(ann.pick_for(11)))
    tab = ann.client.open_tab(ann.address())
    expect tab.texts(css("main button")) == ["Withdraw"]
    expect ann.client.send(fit) fails e and e.kind is :forbidden
    expect ann.client.send(take_off) fails e and e.kind is :forbidden
    expect bo.client.send(Server.telescopes.work_queue()) fails e and e.kind is :forbidden
  })
}

test "a telescope can't be removed while a loaner is fitted to it" {
  play(() => {
    (tom, ann, bo) = open_ranch(with_adapter)
    _ = ann.fitted_for(10, tom)
    removing = Server.telescopes.remove(ann.telescope, Seen.of(esprit))
    expect tom.send(removing) fails e and e.message.contains("has a stack")
    expect bo.stacks_for(10).is_empty()

    ann.take_off(tom)
    tom.send(removing)
  })
}
