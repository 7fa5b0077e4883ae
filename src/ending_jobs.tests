// Declining a job, or handing it back. Either has to leave the telescope as the app lists it.
import calls { Seen }
import test_tabs { BrowserTab, css }
import server/scenarios { wait }
import ../share/stacks { Distance, length_of, Stack }
import ./drawers
import ./fittings
import ./main { play }
import ./page_steps { type_reason }
import ./picks
import ./sample_ranch {
  open_ranch, picking, two_spacers, with_adapter, with_shims, with_two_shim_sizes,
}
import ./samples { loaner, need_of, own, shim, spacer }

with scenarios, test_tabs

type Ending = hand_back | decline

// Leaves the holder's question open, and returns its words.
fn question_on(ending: Ending, bench: BrowserTab) -> Text {
  if ending is :hand_back {
    bench.click("Hand back the job on B-12")
  } else {
    type_reason(bench, "It has a burr.")
    bench.click("Decline it")
  }

  bench.texts(css("dialog.confirm :is(h2, p)")).join(" ")
}

test "a technician declines a stack with a reason, which the customer reads" {
  play(() => {
    (tom, ann, bo) = open_ranch(with_adapter)
    declining = Server.fittings.decline(ann.telescope, Seen.of(ann.pick_for(10)), "No.")
    expect ann.client.send(declining) fails e and e.kind is :forbidden

    bench = tom.open_tab("/")
    type_reason(bench, " ")
    bench.click("Decline it")
    expect bench.is_visible("Say why, in up to 500 characters.")
    bench.type("Reason", "L1 has a burr.")
    bench.click("Decline it")
    expect bench.has_text(css(".empty"), "Nothing to fit") and bo.stacks_for(10).size == 1

    tab = ann.client.open_tab("/")
    expect tab.is_visible("L1 was declined")
    tab.click("Esprit")
    expect tab.texts(css(".alert")) == ["tom couldn't fit L1: L1 has a burr."]
    _ = ann.pick_for(11)
    expect ann.listing().declined is none
  })
}

test "a job that's handed back goes on waiting, with its rings reserved" {
  play(() => {
    (tom, ann, bo) = open_ranch(two_spacers)
    seen = Seen.of(some(ann.started_for(10, tom)))
    bench = tom.open_tab("/")
    bench.click("Hand back the job on B-12")
    expect bench.is_visible("Are the rings that you added off Esprit?")
    bench.click("Cancel")
    expect ann.listing().job_holder?.name == "tom"

    bench.click("Hand back the job on B-12")
    bench.click("They're off")
    expect bench.is_visible("1 stack is waiting, oldest first.") and bo.stacks_for(10).is_empty()
    expect tom.send(Server.fittings.fit(ann.telescope, seen)) fails e
      and e.message == "You haven't started this job."
    expect tom.send(Server.fittings.hand_back(ann.telescope, seen)) fails e
      and e.message == "You haven't started this job."

    ann.client.send(Server.picks.withdraw(ann.telescope, seen))
    expect bo.stacks_for(10).map(it => it.tags()) == ["L1"]
    expect ann.deeds()
      == ["picked by ann", "started by tom", "handed_back by tom", "withdrawn by ann"]
  })
}

test "its holder can decline a stack, once the rings that he added are off" {
  play(() => {
    (tom, ann, bo) = open_ranch(two_spacers)
    fitting = ann.fitted_for(21, tom)
    seen = Seen.of(some(ann.started_for(31, tom)))

    // This comes from a page that doesn't yet know that he has started.
    expect tom.send(Server.fittings.decline(ann.telescope, seen, "No.")) fails e
      and e.message.contains("Confirm that the rings you added are off")

    bench = tom.open_tab("/")
    type_reason(bench, "L1 is cross-threaded")
    bench.click("Decline it")
    expect bench.has_text(css("body"), "Put L1 back in the drawers,")
      and bo.stacks_for(10).is_empty()
    bench.click("They're off, and it's back on")
    after = ann.listing()
    expect after.fitting == fitting and after.declined?.note == "L1 is cross-threaded"
    expect tom.send(Server.drawers.loaners())[0].whereabouts == :in_drawer
    expect ann.pick_for(10).stack.tags() == "L1"
  })
}

test "the holder is asked whether the fitted stack is back on, until it's taken off" {
  play(() => {
    (tom, ann, _) = open_ranch(with_two_shim_sizes)
    _ = ann.fitted_for(31.2, tom, 0)
    expect ann.started_for(21.5, tom, 0).stack.tags() == "L3 + R1"
    bench = tom.open_tab("/")
    question = question_on(each(:hand_back, :decline), bench)
    expect question.contains("Put L3 back in the drawers")
    expect question.contains("Is L2 + R1 + L1 back on Esprit")
    bench.click(css("dialog.confirm button", text: "Cancel"))
    expect ann.listing().job_holder?.name == "tom"

    if bench.is_visible("Cancel") { bench.click("Cancel") }
    ann.take_off(tom)
    wait(20s)
    expect question_on(:hand_back, bench)
      == "Are the rings and shims that you added off Esprit? Put L3 + R1 back in the drawers, even if it was a colleague who began the job."
  })
}

test "a job that only turns a ring round adds nothing, but he's asked if it's back as it was" {
  play(() => {
    (tom, ann, _) = open_ranch(with_shims)
    _ = ann.fitted_for(10, tom, 0)
    tab = ann.open_finder("10")
    tab.type("Telescope's thread: gender", "female")
    tab.type("Camera's thread: gender", "male")
    tab.click("Pick L1")
    tab.click("Reserve and send")

    bench = tom.open_tab("/")
    expect bench.texts(css(".changes"))
      == ["Nothing comes off. Nothing goes on. Rebuild it in the listed order."]
    bench.click("Start the job on B-12")
    expect question_on(:hand_back, bench)
      == "Are the rings that you added off Esprit? This stack adds none to those that are fitted. Is L1 back on Esprit, in that order?"
  })
}

type Part = r1 | l1 | l2 | l3

// This is none if the parts have no ring.
fn stack_of(parts: [Part]) -> Stack? {
  if not parts.any(it => it is :r1 | :l1) { return none }
  pieces = Set.of(parts).keys().map(part => match part {
    :r1 => own(1, spacer(21))
    :l1 => loaner(1, spacer(10))
    :l2 => loaner(2, shim(0.2))
    :l3 => loaner(3, shim(0.5))
  })

  Stack { need: need_of(Distance(length_of(pieces))), pieces }
}

test "before a job ends unfitted, its holder is told where each piece of both stacks belongs" (
  ending: Ending,
  fitted_parts: List<Part>,
  waiting_parts: List<Part>,
) {
  set_time_limit(3m)
  (fitted, waiting) = (stack_of(fitted_parts), stack_of(waiting_parts) else return)
  if fitted?.is_same_as(waiting) == true { return }
  play(() => {
    (tom, ann, _) = open_ranch(with_two_shim_sizes)
    if fitted is some(stack) { ann.gets_fitted(stack, tom) }
    ann.client.send(picking(ann.telescope, waiting))
    ann.start_job(tom)
    bench = tom.open_tab("/")
    question = question_on(ending, bench)

    spare = waiting.pieces.filter(it => fitted?.has(it.tag) != true).map(it => it.tag.label())
    expect question.contains("Put {spare.join(" + ")} back in the drawers") == not spare.is_empty()
    if fitted is some(stack) {
      expect question.contains("Is {stack.tags()} back on Esprit")
    } else {
      expect not question.contains("back on")
    }

    bench.click(css("dialog.confirm button.primary"))
    expect ann.listing().job_holder is none and ann.listing().fitting?.stack == fitted
  })
}
