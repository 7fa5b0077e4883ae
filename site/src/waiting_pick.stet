// A stack that's waiting for a technician, with what can be done about it.
import widgets/dialog
import widgets/relative_time { RelativeTime }
import widgets/toasts
import ../../share/telescope_records { JobHolder, Pick, Reason }
import ../../src/fittings
import ../../src/picks
import ../../src/telescopes { ListedTelescope }
import ./job_status { HeldReason, JobStatus }
import ./job_wording { describe_changes, question_on_undoing }
import ./question { Question }
import ./shown_stacks { decide_on_pick, open_form_on_pick }
import ./stack_details { StackDetails, StackSummary }

pub view WaitingPick(telescope: ListedTelescope, pick: Pick, is_staff: Bool) {
  live need = pick.stack.need
  live pier = telescope.nameplate.pier
  var is_declining = false

  fn withdraw() {
    question = Question {
      title: "Withdraw this stack?",
      detail: "{pick.stack.tags()} will no longer be reserved.",
      accept: "Withdraw it",
    }

    await decide_on_pick(telescope.id, pick, question, seen => {
      await Server.picks.withdraw(telescope.id, seen)
      :is_gone
    })
  }

  fn start() {
    await decide_on_pick(telescope.id, pick, none, seen => {
      await Server.fittings.start(telescope.id, seen)
      :stays
    })
  }

  fn take_over(take holder: JobHolder) {
    question = Question {
      title: "Take this job over from {holder.name}?",
      detail: "Some of {pick.stack.tags()} may already be on {telescope.nameplate.name}.",
      accept: "Take it over",
    }

    await decide_on_pick(telescope.id, pick, question, seen => {
      await Server.fittings.take_over(telescope.id, seen, holder.id)
      :stays
    })
  }

  fn ask_for_reason() {
    open_form_on_pick(telescope.id, () => { @is_declining = true })
  }

  fn decline(reason: Reason) {
    is_my_job = telescope.is_my_job
    question = if is_my_job { some(question_on_undoing(telescope, pick.stack)) } else { none }
    await decide_on_pick(telescope.id, pick, question, seen => {
      await Server.fittings.decline(telescope.id, seen, reason, are_rings_off: is_my_job)
      :is_gone
    })
  }

  fn hand_back() {
    await decide_on_pick(telescope.id, pick, question_on_undoing(telescope, pick.stack), seen => {
      await Server.fittings.hand_back(telescope.id, seen)
      :stays
    })
  }

  // He may have fitted other rings than the job's, so the question names them.
  fn record_fitting() {
    (tags, name) = (pick.stack.tags(), copy telescope.nameplate.name)
    question = Question {
      title: "Is {tags} on {name}?",
      detail: "Check the tags against the pieces that you fitted.",
      accept: "It's fitted",
    }

    await decide_on_pick(telescope.id, pick, question, seen => {
      fitting = await Server.fittings.fit(telescope.id, seen)
      toasts.show("{tags} is now on {name}.", kind: :success)
      :is_fitted(fitting)
    })
  }

  <JobStatus telescope={telescope}/>
  <StackSummary stack={pick.stack}/>
  <StackDetails stack={pick.stack}/>
  if not pick.note.is_blank() { <blockquote>{pick.note}</blockquote> }
  if telescope.fitting is some(fitting) {
    <p class="swap">"This replaces {fitting.stack.tags()}, which is on the telescope now."</p>
    <p class="changes">{describe_changes(fitting.stack, pick.stack)}</p>
  }
  <div class="row">
    <p class="muted apart">
      "Picked "
      <RelativeTime at={pick.at} is_past={true}/>
      ", for {@need.distance} ± {@need.tolerance} mm"
    </p>
    if telescope.is_mine {
      <HeldReason telescope={telescope} verb="withdraw"/>
      <button disabled={telescope.job_holder is not none} on.click={await withdraw()}>
        "Withdraw"
      </button>
    }
    if is_staff {
      if telescope.job_holder is none or telescope.is_my_job {
        <button aria-label="Decline the stack for {@pier}" on.click={ask_for_reason()}>
          "Decline"
        </button>
      }
      if telescope.job_holder is none {
        <button class="primary" aria-label="Start the job on {@pier}" on.click={await start()}>
          "Start the job"
        </button>
      } else if telescope.is_my_job {
        <button aria-label="Hand back the job on {@pier}" on.click={await hand_back()}>
          "Hand back"
        </button>
        <button
          class="primary"
          aria-label="Record fitting on {@pier}"
          on.click={await record_fitting()}
        >
          "Record fitting"
        </button>
      } else if telescope.job_holder is some(holder) {
        <button aria-label="Take over the job on {@pier}" on.click={await take_over(holder)}>
          "Take over"
        </button>
      }
    }
  </div>
  if @is_declining {
    <dialog.Dialog aria-label="Decline this stack" on.close={@is_declining = false}>
      <h2>"Decline {pick.stack.tags()}?"</h2>
      <form on.submit={await decline(form)}>
        <p class="muted">
          "{telescope.owner_name} will see your reason, and can pick another stack."
        </p>
        <div><label>"Reason" <textarea name="reason" autofocus></textarea></label></div>
        <footer>
          <button type="button" on.click={@is_declining = false}>"Cancel"</button>
          <button class="danger">"Decline it"</button>
        </footer>
      </form>
    </dialog.Dialog>
  }
}
