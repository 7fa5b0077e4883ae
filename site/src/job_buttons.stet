// What a technician can do with a waiting stack, which depends on who holds its job.
import widgets/toasts
import ../../share/telescope_records { JobHolder, Pick }
import ../../src/fittings
import ../../src/telescopes { ListedTelescope }
import ./job_wording { question_on_undoing }
import ./question { Question }
import ./shown_stacks { decide_on_pick, open_form_on_pick }

// `on.decline` is for opening a DeclineDialog.
pub view JobButtons(telescope: ListedTelescope, pick: Pick, on.decline) {
  live pier = telescope.nameplate.pier

  fn start() {
    await decide_on_pick(telescope.id, pick, none, seen => {
      await Server.fittings.start(telescope.id, seen)
      :stays
    })
  }

  fn take_over(take holder: JobHolder) {
    question = Question {
      title: "Take this job over from {holder.name}?",
      detail: "Some of {pick.stack.tags()} may already be on {telescope.nameplate.name}.",
      accept: "Take it over",
    }

    await decide_on_pick(telescope.id, pick, question, seen => {
      await Server.fittings.take_over(telescope.id, seen, holder.id)
      :stays
    })
  }

  fn hand_back() {
    await decide_on_pick(telescope.id, pick, question_on_undoing(telescope, pick.stack), seen => {
      await Server.fittings.hand_back(telescope.id, seen)
      :stays
    })
  }

  // He may have fitted other rings than the job's, so the question names them.
  fn record_fitting() {
    (tags, name) = (pick.stack.tags(), copy telescope.nameplate.name)
    question = Question {
      title: "Is {tags} on {name}?",
      detail: "Check the tags against the pieces that you fitted.",
      accept: "It's fitted",
    }

    await decide_on_pick(telescope.id, pick, question, seen => {
      fitting = await Server.fittings.fit(telescope.id, seen)
      toasts.show("{tags} is now on {name}.", kind: :success)
      :is_fitted(fitting)
    })
  }

  if telescope.job_holder is none or telescope.is_my_job {
    <button
      aria-label="Decline the stack for {@pier}"
      on.click={open_form_on_pick(telescope.id, () => on.decline())}
    >
      "Decline"
    </button>
  }
  match telescope.job_holder {
    none => <button class="primary" aria-label="Start the job on {@pier}" on.click={await start()}>
      "Start the job"
    </button>
    some(_) if telescope.is_my_job => {
      <button aria-label="Hand back the job on {@pier}" on.click={await hand_back()}>
        "Hand back"
      </button>
      <button
        class="primary"
        aria-label="Record fitting on {@pier}"
        on.click={await record_fitting()}
      >
        "Record fitting"
      </button>
    }
    some(holder) => <button
      aria-label="Take over the job on {@pier}"
      on.click={await take_over(holder)}
    >
      "Take over"
    </button>
  }
}
