// A job that's handed back or declined has to leave the telescope as the app lists it.
import calls { Seen }
import test_tabs { BrowserTab, css }
import server/scenarios { wait }
import ./fittings
import ./main { play }
import ./sample_ranch { open_shim_ranch }

with scenarios, test_tabs

type Ending = hand_back | decline

// Leaves the holder's question open, and returns its words.
fn question_on(ending: Ending, bench: BrowserTab) -> Text {
  if ending is :hand_back {
    bench.click("Hand back the job on B-12")
  } else {
    bench.click("Decline the stack for B-12")
    bench.type("Reason", "It has a burr.")
    bench.click("Decline it")
  }

  bench.texts(css("dialog.confirm :is(h2, p)")).join(" ")
}

test "the holder is asked whether the fitted stack is back on, until it's taken off" {
  play(() => {
    (tom, ann, _) = open_shim_ranch()
    fitting = ann.fitted_for(31.2, tom, 0)
    expect ann.started_for(21.5, tom, 0).stack.tags() == "L3 + R1"
    bench = tom.open_tab("/")
    question = question_on(each(:hand_back, :decline), bench)
    expect question.contains("Put L3 back in the drawers")
    expect question.contains("Is L2 + R1 + L1 back on Esprit")
    bench.click(css("dialog.confirm button", text: "Cancel"))
    expect ann.listing().job_holder?.name == "tom"

    if bench.is_visible("Cancel") { bench.click("Cancel") }
    tom.send(Server.fittings.take_off(ann.telescope, Seen.of(fitting)))
    wait(20s)
    expect question_on(:hand_back, bench)
      == "Are the rings and shims that you added off Esprit? Put L3 + R1 back in the drawers, even if it was a colleague who began the job."
  })
}
