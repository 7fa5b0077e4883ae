// The stack that's on a telescope now.
import widgets/relative_time { RelativeTime }
import ../../share/telescope_records { Fitting }
import ../../src/fittings
import ./question { Question }
import ./shown_stacks
import ./stack_details { StackDetails, StackSummary }

pub view FittedStack(telescope_id: Text, fitting: Fitting, is_staff: Bool) {
  fn take_off() {
    question = Question {
      title: "Is this stack off the telescope?",
      detail: "Put {fitting.stack.tags()} back in the drawers.",
      accept: "It's off",
    }

    await shown_stacks.decide_on_fitting(telescope_id, fitting, question, seen => {
      await Server.fittings.take_off(telescope_id, seen)
      :is_gone
    })
  }

  <StackSummary stack={fitting.stack}/>
  <StackDetails stack={fitting.stack}/>
  <div class="row">
    <p class="muted apart">
      "Fitted by {fitting.technician} " <RelativeTime at={fitting.at} is_past={true}/>
    </p>
    if is_staff { <button on.click={await take_off()}>"Take off"</button> }
  </div>
}
