// A stack that's waiting for a technician, with what can be done about it.
import calls
import widgets/dialog
import widgets/relative_time { RelativeTime }
import widgets/toasts
import ../../share/telescope_records { Pick }
import ../../src/fittings
import ../../src/picks
import ../../src/telescopes { ListedTelescope }
import ./stack_details { StackDetails, StackSummary }

pub view WaitingPick(telescope: ListedTelescope, pick: Pick, is_staff: Bool) {
  live decision = calls.deciding_on(pick)
  live need = pick.stack.need

  fn withdraw() {
    detail = "Its rings will no longer be reserved."
    if await dialog.confirm("Withdraw this stack?", detail: detail, accept: "Withdraw it") {
      await Server.picks.withdraw(telescope.id, @decision.seen)
    }
  }

  fn record_fitting() {
    done = "{pick.stack.tags()} is now on {telescope.nameplate.name}."
    await Server.fittings.fit(telescope.id, @decision.seen)
    toasts.show(done, kind: :success)
  }

  <StackSummary stack={pick.stack}/>
  <StackDetails stack={pick.stack}/>
  if not pick.note.is_blank() { <blockquote>{pick.note}</blockquote> }
  if telescope.fitting is some(fitting) {
    <p class="swap">"This replaces {fitting.stack.tags()}, which is on the telescope now."</p>
  }
  <div class="row">
    <p class="muted apart">
      "Picked "
      <RelativeTime at={pick.at} is_past={true}/>
      ", for {@need.distance} ± {@need.tolerance} mm"
    </p>
    if telescope.is_mine { <button on.click={await withdraw()}>"Withdraw"</button> }
    if is_staff {
      <button
        class="primary"
        aria-label="Record fitting on {telescope.nameplate.pier}"
        on.click={await record_fitting()}
      >
        "Record fitting"
      </button>
    }
  </div>
}
