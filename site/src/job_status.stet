// Who is fitting a telescope's stack, and since when.
import locale
import ../../src/telescopes { ListedTelescope }
import ./shown_stacks { RememberStack }

// This draws nothing unless a technician holds the job.
pub view JobStatus(telescope: ListedTelescope) {
  (some(pick), some(holder)) = (telescope.pick, telescope.job_holder) else return

  <RememberStack telescope={telescope} place={:waiting}/>
  <p class="status primary job-status">
    "{holder.name} is fitting {pick.stack.tags()}, since {locale.date_time(holder.since)}"
  </p>
}

// Goes beside a button of the owner's that's disabled while a job is held.
pub view HeldReason(telescope: ListedTelescope, verb: Str) {
  holder = telescope.job_holder else return

  <small class="muted held-reason">
    "You can't {verb} while {holder.name} is fitting a stack."
  </small>
}

pub fn pick_label(telescope: ListedTelescope) -> Text {
  if telescope.job_holder is none { "Waiting to be fitted" } else { "Being fitted" }
}
