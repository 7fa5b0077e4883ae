// Shims are reserved, fitted and freed as rings are.
import calls { Edit, Seen }
import tasks
import test_tabs { css }
import server/scenarios { kill, start }
import ../share/rings { ranch }
import ../share/stacks { Stack }
import ./drawers
import ./main { play }
import ./sample_ranch { open_ranch, picking, Stock, with_two_shim_sizes }
import ./samples { loaner, need_of, own, shim, spacer, washer }

with scenarios

test "a picked shim is reserved until it's withdrawn, and its history and questions name it"
    with test_tabs {
  play(() => {
    (tom, ann, bo) = open_ranch(with_two_shim_sizes)
    _ = tom.send(Server.drawers.add(ann.id, shim(0.4)))
    expect bo.finds(need_of(10.4, 0)) == ["missed by 0.10"]

    _ = ann.pick_for(21.5, 0)
    tab = ann.client.open_tab(ann.address())
    expect tab.texts(css(".history p")) == ["ann picked L3 + R1 (21.50 mm)"]
    expect bo.finds(need_of(10.5, 0)) == ["missed by -0.30"]
    expect bo.client.open_tab("/loaners").texts(css("td .status"))
      == ["In the drawer", "In the drawer", "In use", "In the drawer"]
    replies = [
      tom.post_call(Server.drawers.correct(ranch, 3, Edit.of(shim(0.5), shim(0.6)))),
      tom.post_call(Server.drawers.correct_shim(ranch, 3, Edit.of(washer(0.5), washer(0.5)))),
      tom.post_call(Server.drawers.remove(ranch, 3, Seen.of(shim(0.5)))),
    ]

    expect replies.all(reply => reply.contains("That shim is in use."))

    bench = tom.open_tab("/")
    bench.click("Start the job on B-12")
    bench.click("Hand back the job on B-12")
    expect bench.is_visible("Are the rings and shims that you added off Esprit?")
    expect bench.has_text(css("dialog"), "Put L3 + R1 back in the drawers")
    bench.click("They're off")

    tab.click("Withdraw")
    expect tab.is_visible("L3 + R1 will no longer be reserved.")
    tab.click("Withdraw it")
    expect bo.finds(need_of(10.5, 0)) == ["L3 + L1: 10.50"]
  })
}

test "one shim is swapped for another, which is on the same joint after a restart" with test_tabs {
  play(() => {
    (tom, ann, bo) = open_ranch(with_two_shim_sizes)
    _ = ann.fitted_for(31.2, tom, 0)
    _ = ann.pick_for(31.5, 0)
    bench = tom.open_tab("/")
    expect bench.texts(css(".changes")) == ["L2 comes off. L3 goes on."]
    expect bo.client.open_tab("/loaners").texts(css("td .status"))
      == ["In use", "In use", "In use", "In the drawer"]

    bench.click("Start the job on B-12")
    bench.click("Record fitting on B-12")
    expect bench.is_visible("Is L3 + R1 + L1 on Esprit?")
    bench.click("It's fitted")
    expect tom.send(Server.drawers.loaners())[1].whereabouts == :in_drawer

    before = ann.listing()
    kill()
    start([])
    expect ann.listing() == before
    expect ann.client.open_tab("/").texts(css(".shim-list li"))
      == ["L3 0.50 mm shim, between the telescope and R1"]
  })
}

test "a waiting stack says what comes off, what goes on and which shim moves" with test_tabs {
  play(() => {
    (tom, ann, _) = open_ranch(with_two_shim_sizes)
    _ = ann.fitted_for(21.2, tom, 0)
    (r1, l1) = (own(1, spacer(21)), loaner(1, spacer(10)))
    (l2, l3) = (loaner(2, shim(0.2)), loaner(3, shim(0.5)))
    (stack, changes) = each(
      (Stack { need: need_of(21), pieces: [r1] }, "L2 comes off. Nothing goes on."),
      (Stack { need: need_of(10.5), pieces: [l1, l3] }, "L2 + R1 come off. L1 + L3 go on."),
      (Stack { need: need_of(21.7), pieces: [l3, l2, r1] }, "Nothing comes off. L3 goes on."),
      (
        Stack { need: need_of(21.7), pieces: [l3, r1, l2] },
        "Nothing comes off. L3 goes on. L2 changes joints.",
      ),
    )

    ann.client.send(picking(ann.telescope, stack))
    for tab in [tom.open_tab("/"), ann.client.open_tab(ann.address())] {
      expect tab.texts(css(".changes")) == [changes]
    }
  })
}

test "a made-up shim is refused" {
  play(() => {
    (tom, ann, bo) =
      open_ranch(Stock { loaners: [spacer(10), shim(0.2), spacer(0.3), shim(0.3, :m48)] })
    _ = tom.send(Server.drawers.add(ann.id, shim(0.4)))

    // These are Ann's, a loaner of the wrong thickness or size, a ring as a shim, and the reverse.
    piece = each(
      own(2, shim(0.4)),
      loaner(2, shim(0.4)),
      loaner(4, shim(0.3)),
      loaner(3, shim(0.3)),
      loaner(2, spacer(0.2)),
    )
    stack = Stack { need: need_of(10), pieces: [loaner(1, spacer(10)), piece] }
    expect bo.client.send(picking(bo.telescope, stack)) fails e and e.kind is :invalid
  })
}

test "two customers race for one shim, and exactly one gets it" {
  set_time_limit(2m)
  play(() => {
    (_, ann, bo) = open_ranch(with_two_shim_sizes)
    rivals = [
      ann.client.new_call(picking(ann.telescope, ann.stacks_for(21.5, 0)[0])),
      bo.client.new_call(picking(bo.telescope, bo.stacks_for(10.5, 0)[0])),
    ]

    simulate(only: [], () => {
      replies = tasks.map_index(2, i => rivals[i].send())
      expect replies.count(reply => reply.status() == 200) == 1
      expect replies.count(reply => reply.contains("L3 is no longer free")) == 1
    })
  })
}
