// A job that's handed back or declined has to leave the telescope as the app lists it.
import test_tabs { BrowserTab, css }
import server/scenarios { wait }
import ../share/stacks { Distance, length_of, Stack }
import ./main { play }
import ./sample_ranch { open_ranch, picking, with_two_shim_sizes }
import ./samples { loaner, need_of, own, shim, spacer }

with scenarios, test_tabs

type Ending = hand_back | decline

// Leaves the holder's question open, and returns its words.
fn question_on(ending: Ending, bench: BrowserTab) -> Text {
  if ending is :hand_back {
    bench.click("Hand back the job on B-12")
  } else {
    bench.click("Decline the stack for B-12")
    bench.type("Reason", "It has a burr.")
    bench.click("Decline it")
  }

  bench.texts(css("dialog.confirm :is(h2, p)")).join(" ")
}

test "the holder is asked whether the fitted stack is back on, until it's taken off" {
  play(() => {
    (tom, ann, _) = open_ranch(with_two_shim_sizes)
    _ = ann.fitted_for(31.2, tom, 0)
    expect ann.started_for(21.5, tom, 0).stack.tags() == "L3 + R1"
    bench = tom.open_tab("/")
    question = question_on(each(:hand_back, :decline), bench)
    expect question.contains("Put L3 back in the drawers")
    expect question.contains("Is L2 + R1 + L1 back on Esprit")
    bench.click(css("dialog.confirm button", text: "Cancel"))
    expect ann.listing().job_holder?.name == "tom"

    if bench.is_visible("Cancel") { bench.click("Cancel") }
    ann.take_off(tom)
    wait(20s)
    expect question_on(:hand_back, bench)
      == "Are the rings and shims that you added off Esprit? Put L3 + R1 back in the drawers, even if it was a colleague who began the job."
  })
}

type Part = r1 | l1 | l2 | l3

// This is none if the parts have no ring.
fn stack_of(parts: [Part]) -> Stack? {
  if not parts.any(it => it is :r1 | :l1) { return none }
  pieces = Set.of(parts).keys().map(part => match part {
    :r1 => own(1, spacer(21))
    :l1 => loaner(1, spacer(10))
    :l2 => loaner(2, shim(0.2))
    :l3 => loaner(3, shim(0.5))
  })

  Stack { need: need_of(Distance(length_of(pieces))), pieces }
}

test "before a job ends unfitted, its holder is told where each piece of both stacks belongs" (
  ending: Ending,
  fitted_parts: List<Part>,
  waiting_parts: List<Part>,
) {
  set_time_limit(3m)
  (fitted, waiting) = (stack_of(fitted_parts), stack_of(waiting_parts) else return)
  if fitted?.is_same_as(waiting) == true { return }
  play(() => {
    (tom, ann, _) = open_ranch(with_two_shim_sizes)
    if fitted is some(stack) { ann.gets_fitted(stack, tom) }
    ann.client.send(picking(ann.telescope, waiting))
    ann.start_job(tom)
    bench = tom.open_tab("/")
    question = question_on(ending, bench)

    spare = waiting.pieces.filter(it => fitted?.has(it.tag) != true).map(it => it.tag.label())
    expect question.contains("Put {spare.join(" + ")} back in the drawers") == not spare.is_empty()
    if fitted is some(stack) {
      expect question.contains("Is {stack.tags()} back on Esprit")
    } else {
      expect not question.contains("back on")
    }

    bench.click(css("dialog.confirm button.primary"))
    expect ann.listing().job_holder is none and ann.listing().fitting?.stack == fitted
  })
}
