// A stack that's waiting for a technician, with what can be done about it.
import widgets/relative_time { RelativeTime }
import ../../share/telescope_records { Pick }
import ../../src/picks
import ../../src/telescopes { ListedTelescope }
import ./decline_dialog { DeclineDialog }
import ./job_buttons { JobButtons }
import ./job_status { HeldReason, JobStatus }
import ./job_wording { describe_changes }
import ./question { Question }
import ./shown_stacks { decide_on_pick }
import ./stack_details { StackDetails, StackSummary }

pub view WaitingPick(telescope: ListedTelescope, pick: Pick, is_staff: Bool) {
  live need = pick.stack.need
  var is_declining = false

  <JobStatus telescope={telescope}/>
  <StackSummary stack={pick.stack}/>
  <StackDetails stack={pick.stack}/>
  if not pick.note.is_blank() { <blockquote>{pick.note}</blockquote> }
  if telescope.fitting is some(fitting) {
    <p class="swap">"This replaces {fitting.stack.tags()}, which is on the telescope now."</p>
    <p class="changes">{describe_changes(fitting.stack, pick.stack)}</p>
  }
  <div class="row">
    <p class="muted apart">
      "Picked "
      <RelativeTime at={pick.at} is_past={true}/>
      ", for {@need.distance} ± {@need.tolerance} mm"
    </p>
    if telescope.is_mine { <WithdrawButton telescope={telescope} pick={pick}/> }
    if is_staff {
      <JobButtons telescope={telescope} pick={pick} on.decline={@is_declining = true}/>
    }
  </div>
  if @is_declining {
    <DeclineDialog telescope={telescope} pick={pick} on.close={@is_declining = false}/>
  }
}

view WithdrawButton(telescope: ListedTelescope, pick: Pick) {
  fn withdraw() {
    question = Question {
      title: "Withdraw this stack?",
      detail: "{pick.stack.tags()} will no longer be reserved.",
      accept: "Withdraw it",
    }

    await decide_on_pick(telescope.id, pick, question, seen => {
      await Server.picks.withdraw(telescope.id, seen)
      :is_gone
    })
  }

  <HeldReason telescope={telescope} verb="withdraw"/>
  <button disabled={telescope.job_holder is not none} on.click={await withdraw()}>
    "Withdraw"
  </button>
}
