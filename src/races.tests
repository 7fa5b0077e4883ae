// What happens to stacks and jobs when people act at once, or the network or the server fails.
import calls { Edit, Seen }
import tasks
import test_tabs { css }
import server/scenarios { becomes_true, kill, start, wait }
import ./drawers
import ./fittings
import ./history
import ./main { play }
import ./page_steps { summaries }
import ./picks
import ./sample_people { signed_in, technician_named }
import ./sample_ranch {
  hosted, open_ranch, picking, two_spacers, with_adapter, with_two_shim_sizes,
}
import ./samples { esprit, spacer }
import ./telescopes

with scenarios

test "four customers race for one loaner, and exactly one gets it" {
  set_time_limit(2m)
  play(() => {
    (tom, ann, bo) = open_ranch(with_adapter)
    stack = copy ann.stacks_for(10)[0]
    rivals = [ann, bo, hosted(tom, "cy", esprit), hosted(tom, "di", esprit)]
    simulate(only: [], () => {
      replies =
        tasks.map_index(4, i => rivals[i].client.post_call(picking(rivals[i].telescope, stack)))
      expect replies.count(reply => reply.status() == 200) == 1
      expect replies.count(reply => reply.contains("L1 is no longer free")) == 3
    })

    expect tom.send(Server.telescopes.work_queue()).size == 1
  })
}

test "two customers race for one shim, and exactly one gets it" {
  set_time_limit(2m)
  play(() => {
    (_, ann, bo) = open_ranch(with_two_shim_sizes)
    rivals = [
      ann.client.new_call(picking(ann.telescope, ann.stacks_for(21.5, 0)[0])),
      bo.client.new_call(picking(bo.telescope, bo.stacks_for(10.5, 0)[0])),
    ]

    simulate(only: [], () => {
      replies = tasks.map_index(2, i => rivals[i].send())
      expect replies.count(reply => reply.status() == 200) == 1
      expect replies.count(reply => reply.contains("L3 is no longer free")) == 1
    })
  })
}

test "a stack is either started or withdrawn, and its loaner is free only if it was withdrawn" {
  set_time_limit(2m)
  play(() => {
    (tom, ann, bo) = open_ranch(with_adapter)
    seen = Seen.of(some(ann.pick_for(10)))
    simulate(only: [], () => {
      replies = tasks.map_index(2, i => match i {
        0 => tom.post_call(Server.fittings.start(ann.telescope, seen))
        else => ann.client.post_call(Server.picks.withdraw(ann.telescope, seen))
      })

      (is_started, is_withdrawn) = (replies[0].status() == 200, replies[1].status() == 200)
      expect is_started != is_withdrawn and is_started == (ann.listing().job_holder is not none)
      expect bo.stacks_for(10).is_empty() == is_started
    })
  })
}

test "a withdrawal that races with a fitting is refused, and the loaner isn't freed" {
  set_time_limit(2m)
  play(() => {
    (tom, ann, bo) = open_ranch(with_adapter)
    seen = Seen.of(some(ann.started_for(10, tom)))
    simulate(only: [], () => {
      replies = tasks.map_index(2, i => match i {
        0 => tom.post_call(Server.fittings.fit(ann.telescope, seen))
        else => ann.client.post_call(Server.picks.withdraw(ann.telescope, seen))
      })

      expect replies.map(reply => reply.status()) == [200, 400]
      expect ann.listing().fitting is not none and bo.stacks_for(10).is_empty()
    })
  })
}

test "of two technicians who start a job at once, one holds it and the other is told who" {
  set_time_limit(2m)
  play(() => {
    (tom, ann, _) = open_ranch(two_spacers)
    uma = technician_named("uma")
    starting = Server.fittings.start(ann.telescope, Seen.of(ann.pick_for(10)))
    technicians = [tom, uma]
    simulate(only: [], () => {
      replies = tasks.map_index(2, i => technicians[i].post_call(starting))
      (name, won, lost) = if replies[0].status() == 200 { ("tom", 0, 1) } else { ("uma", 1, 0) }
      expect replies[won].status() == 200 and replies[lost].contains("{name} is already fitting")
      expect ann.listing().job_holder?.name == name
      expect ann.deeds() == ["picked by ann", "started by {name}"]
    })
  })
}

test "of two takeovers and the holder's fitting, made at once, just one succeeds" {
  set_time_limit(2m)
  play(() => {
    (tom, ann, _) = open_ranch(two_spacers)
    uma = technician_named("uma")
    seen = Seen.of(some(ann.started_for(10, tom)))
    taking_over = Server.fittings.take_over(ann.telescope, seen, ann.job_holder_id())
    rivals = [
      tom.new_call(Server.fittings.fit(ann.telescope, seen)),
      uma.new_call(taking_over),
      signed_in("admin").new_call(taking_over),
    ]

    simulate(only: [], () => {
      statuses = tasks.map_index(3, i => rivals[i].send().status())
      expect statuses.sorted() == [200, 400, 400]
      deeds = ["fitted by tom", "taken_over by uma", "taken_over by Admin"]
      winner = statuses.find(200) else never
      expect ann.deeds() == ["picked by ann", "started by tom", deeds[winner]]
    })
  })
}

test "a loaner is either picked or changed, and a telescope is either picked for or removed" {
  set_time_limit(2m)
  play(() => {
    (tom, ann, _) = open_ranch(with_adapter)
    pick = picking(ann.telescope, ann.stacks_for(10)[0])
    rival = each(
      tom.new_call(Server.drawers.correct("ranch", 1, Edit.of(spacer(10), spacer(12)))),
      tom.new_call(Server.drawers.remove("ranch", 1, Seen.of(spacer(10)))),
      tom.new_call(Server.telescopes.remove(ann.telescope, Seen.of(esprit))),
    )

    simulate(only: [], () => {
      replies =
        tasks.map_index(2, i => if i == 0 { ann.client.post_call(pick) } else { rival.send() })
      expect replies.count(reply => reply.status() == 200) == 1
      expect replies.all(reply => reply.status() < 500)
      expect tom.send(Server.telescopes.work_queue()).is_empty() == (replies[1].status() == 200)
    })
  })
}

test "someone whose loaner is taken while she decides is told so, and sees what's left"
    with test_tabs {
  play(() => {
    (_, ann, bo) = open_ranch(with_adapter)
    tab = ann.open_finder("37.5")
    tab.click("Pick R1 + L2 + L1")
    _ = bo.pick_for(10)
    tab.click("Reserve and send")
    expect tab.is_visible("L1 is no longer free. Pick another stack.")
    tab.click("Cancel")
    expect becomes_true(15s, () => summaries(tab) == ["37.50 mm | exact | 2 rings"])
  })
}

test "a pick is recorded once, whatever the network does" with test_tabs {
  play(() => {
    (_, ann, _) = open_ranch(with_adapter)
    tab = ann.open_finder("37.5")
    tab.click("Pick R1 + R2")
    tab.set_network(each(:lost_request(1), :lost_reply(1), :repeat(5s)))
    tab.click("Reserve and send")
    wait(45s)
    expect tab.texts(css(".history p")) == ["ann picked R1 + R2 (37.50 mm)"]
  })
}

test "a fitting is saved once, even if the server crashes or its disk fails" {
  set_time_limit(2m)
  play(() => {
    (tom, ann, bo) = open_ranch(with_adapter)
    fit = Server.fittings.fit(ann.telescope, Seen.of(ann.started_for(10, tom)))
    same_call = tom.with_header("idempotency-key", "fitting")
    _ = simulate(() => same_call.post_call(fit))
    expect same_call.send(fit) == ann.listing().fitting
    expect tom.send(Server.history.recent(ann.telescope)).map(it => it.deed)
      == [:fitted, :started, :picked]
    expect bo.stacks_for(10).is_empty()
  })
}

test "after a restart, rings are still fitted or reserved, and tags go on from where they were" {
  play(() => {
    (tom, ann, bo) = open_ranch(with_adapter)
    _ = ann.fitted_for(10, tom)
    _ = ann.pick_for(11)
    kill()
    start([])
    expect bo.stacks_for(10).is_empty() and bo.stacks_for(11).is_empty()
    expect tom.send(Server.telescopes.work_queue()).size == 1
    expect tom.send(Server.drawers.add(ann.id, spacer(1))).label() == "R3"
  })
}
