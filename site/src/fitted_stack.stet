// The stack that's on a telescope now.
import calls { Seen }
import widgets/dialog
import widgets/relative_time { RelativeTime }
import ../../share/telescope_records { Fitting }
import ../../src/fittings
import ./shown_stacks { Shown }
import ./stack_details { StackDetails, StackSummary }

pub view FittedStack(telescope_id: Text, fitting: Fitting, is_staff: Bool) {
  fn take_off() {
    shown_stacks.check_not_just_warned(telescope_id, :fitted)
    detail = "Put {fitting.stack.tags()} back in the drawers."
    if await dialog.confirm(
      "Is this stack off the telescope?",
      detail: detail,
      accept: "It's off",
    ) {
      await shown_stacks.decide(telescope_id, :fitted, Shown(fitting.stack, fitting.at), () => {
        // allow(unchecked-edit): `decide` has checked that it's the one that was first shown.
        await Server.fittings.take_off(telescope_id, Seen.of(some(copy fitting)))
      })

      shown_stacks.forget(telescope_id, :fitted)
    }
  }

  <StackSummary stack={fitting.stack}/>
  <StackDetails stack={fitting.stack}/>
  <div class="row">
    <p class="muted apart">
      "Fitted by {fitting.technician} " <RelativeTime at={fitting.at} is_past={true}/>
    </p>
    if is_staff { <button on.click={await take_off()}>"Take off"</button> }
  </div>
}
