import calls { Edit }
import test_tabs { css }
import server/scenarios
import ../share/rings { ranch }
import ./drawers
import ./main { play }
import ./page_steps { summaries }
import ./sample_ranch { open_ranch, picking, Stock, with_adapter, with_two_shim_sizes }
import ./samples { esprit, loaner, need_of, own, shim, spacer, washer }
import ./telescopes

with scenarios

test "picking a stack reserves its rings, and withdrawing it frees them" with test_tabs {
  play(() => {
    (_, ann, bo) = open_ranch(with_adapter)
    tab = ann.open_finder("37.5")
    tab.click("Pick R1 + L2 + L1")
    tab.type("Note for the technician", "Before Friday, please.")
    tab.click("Reserve and send")
    expect tab.is_visible("Waiting to be fitted") and tab.is_visible("Before Friday, please.")
    expect summaries(tab) == ["37.70 mm | 0.20 mm too long | 3 rings, 2 on loan"]
    expect tab.has_text(css("main"), "for 37.50 ± 0.50 mm")
    expect ann.client.open_tab("/rings").texts(css("td .status"))
      == ["Reserved for Esprit, B-12", "In the drawer"]
    expect bo.client.open_tab("/loaners").texts(css("td .status")) == ["In use", "In use"]
    expect bo.stacks_for(10).is_empty()

    tab.click("Withdraw")
    tab.click("Withdraw it")
    expect not tab.is_visible("Waiting to be fitted") and bo.stacks_for(10).size == 1
  })
}

test "a new pick replaces the one that's waiting, but not from a screen that's behind" {
  play(() => {
    (_, ann, bo) = open_ranch(with_adapter)
    first = ann.pick_for(10)
    expect ann.client.send(picking(ann.telescope, ann.stacks_for(21)[0])) fails e
      and e.code == "changed_elsewhere"
    expect ann.pick_for(11).stack.tags() == "L2" and bo.stacks_for(10).size == 1
    expect ann.client.send(Server.picks.withdraw(ann.telescope, Seen.of(first))) fails e
      and e.message.contains("A different stack")
  })
}

test "her own ring can't be on two of her telescopes" {
  play(() => {
    (tom, ann, _) = open_ranch(with_adapter)
    second = tom.send(Server.telescopes.add(ann.id, esprit))
    expect ann.client.send(picking(second, ann.pick_for(21).stack)) fails e
      and e.message == "R2 is no longer free. Pick another stack."
  })
}

test "a stack is refused if a ring has been corrected or removed since the search" {
  play(() => {
    (tom, ann, _) = open_ranch(with_adapter)
    call = picking(ann.telescope, ann.stacks_for(10)[0])
    _ = tom.send(Server.drawers.correct(ranch, 1, Edit.of(spacer(10), spacer(10.1))))
    expect ann.client.send(call) fails e and e.message.starts_with("L1 has been corrected")
    tom.send(Server.drawers.remove(ranch, 1, Seen.of(spacer(10.1))))
    expect ann.client.send(call) fails e and e.message.starts_with("L1 is no longer free")
  })
}

test "a made-up stack is refused" {
  play(() => {
    (_, ann, bo) = open_ranch(with_adapter)

    // These are Ann's R2, a loaner with the wrong length, and one that doesn't exist.
    piece = each(own(2, spacer(21)), loaner(1, spacer(21)), loaner(9, spacer(21)))
    expect bo.client.send(picking(bo.telescope, Stack {
      need: need_of(21),
      pieces: [piece],
    })) fails e and e.kind is :invalid

    expect bo.listing().pick is none and ann.listing().pick is none
  })
}

test "real rings are refused if they don't meet the need" {
  play(() => {
    (_, ann, _) = open_ranch(with_adapter)
    sound = picking(ann.telescope, ann.stacks_for(10)[0]).body
    reply = ann.client.post("/_calls/picks/pick", sound.replace(`"distance":10`, `"distance":11`))
    expect reply.contains("Those rings don't join") and ann.listing().pick is none
  })
}

test "only its owner picks or withdraws a stack for a telescope" with test_tabs {
  play(() => {
    (tom, ann, bo) = open_ranch(with_adapter)
    waiting = ann.pick_for(10)
    call = each(
      Server.picks.withdraw(ann.telescope, Seen.of(waiting)),
      Server.picks.pick(ann.telescope, Seen.of(some(waiting)), ann.stacks_for(11)[0], ""),
    )
    expect bo.client.send(call) fails e and e.kind is :not_found
    expect tom.send(call) fails e and e.kind is :forbidden

    bench = tom.open_tab(ann.finder_address("37.5", from: :m48))
    expect summaries(bench).size == 2 and not bench.is_visible("Pick R1 + R2")
  })
}

test "nothing that a waiting stack needs can be changed or removed" {
  play(() => {
    (tom, ann, _) = open_ranch(with_adapter)
    waiting = ann.pick_for(10)
    expect tom.send(Server.drawers.correct(ranch, 1, Edit.of(spacer(10), spacer(12)))) fails e
      and e.message.contains("in use")
    expect tom.send(Server.drawers.remove(ranch, 1, Seen.of(spacer(10)))) fails e
      and e.message.contains("in use")
    expect tom.send(Server.telescopes.remove(ann.telescope, Seen.of(esprit))) fails e
      and e.message.contains("has a stack")

    _ = tom.send(Server.telescopes.correct(ann.telescope, Edit.of(esprit, esprit)))
    expect ann.listing().pick == waiting
  })
}

// ## Shims

test "a picked shim is reserved until it's withdrawn, and its history and questions name it"
    with test_tabs {
  play(() => {
    (tom, ann, bo) = open_ranch(with_two_shim_sizes)
    _ = tom.send(Server.drawers.add(ann.id, shim(0.4)))
    expect bo.finds(need_of(10.4, 0)) == ["missed by 0.10"]

    _ = ann.pick_for(21.5, 0)
    tab = ann.client.open_tab(ann.address())
    expect tab.texts(css(".history p")) == ["ann picked L3 + R1 (21.50 mm)"]
    expect bo.finds(need_of(10.5, 0)) == ["missed by -0.30"]
    expect bo.client.open_tab("/loaners").texts(css("td .status"))
      == ["In the drawer", "In the drawer", "In use", "In the drawer"]
    replies = [
      tom.post_call(Server.drawers.correct(ranch, 3, Edit.of(shim(0.5), shim(0.6)))),
      tom.post_call(Server.drawers.correct_shim(ranch, 3, Edit.of(washer(0.5), washer(0.5)))),
      tom.post_call(Server.drawers.remove(ranch, 3, Seen.of(shim(0.5)))),
    ]

    expect replies.all(reply => reply.contains("That shim is in use."))

    bench = tom.open_tab("/")
    bench.click("Start the job on B-12")
    bench.click("Hand back the job on B-12")
    expect bench.is_visible("Are the rings and shims that you added off Esprit?")
    expect bench.has_text(css("dialog"), "Put L3 + R1 back in the drawers")
    bench.click("They're off")

    tab.click("Withdraw")
    expect tab.is_visible("L3 + R1 will no longer be reserved.")
    tab.click("Withdraw it")
    expect bo.finds(need_of(10.5, 0)) == ["L3 + L1: 10.50"]
  })
}

test "a made-up shim is refused" {
  play(() => {
    (tom, ann, bo) =
      open_ranch(Stock { loaners: [spacer(10), shim(0.2), spacer(0.3), shim(0.3, :m48)] })
    _ = tom.send(Server.drawers.add(ann.id, shim(0.4)))

    // These are Ann's, a loaner of the wrong thickness or size, a ring as a shim, and the reverse.
    piece = each(
      own(2, shim(0.4)),
      loaner(2, shim(0.4)),
      loaner(4, shim(0.3)),
      loaner(3, shim(0.3)),
      loaner(2, spacer(0.2)),
    )
    stack = Stack { need: need_of(10), pieces: [loaner(1, spacer(10)), piece] }
    expect bo.client.send(picking(bo.telescope, stack)) fails e and e.kind is :invalid
  })
}

test "a pick that's forged to put too much on one joint is refused" {
  play(() => {
    (_, ann, _) = open_ranch(Stock { loaners: [spacer(10), shim(0.6), shim(0.6), shim(0.6)] })
    sound = picking(ann.telescope, ann.stacks_for(22.2, 0)[0]).body
    [start, first, ring, rest] = sound.split_text(`{"tag"`).list() else panic("it has three pieces")
    reply = ann.client.post("/_calls/picks/pick", [start, ring, first, rest].join(`{"tag"`))
    expect reply.contains("Those rings don't join") and ann.listing().pick is none
    expect ann.client.post("/_calls/picks/pick", sound).status() == 200
  })
}
