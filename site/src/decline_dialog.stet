// Where a technician says why he won't fit a stack.
import widgets/dialog
import ../../share/telescope_records { Pick, Reason }
import ../../src/fittings
import ../../src/telescopes { ListedTelescope }
import ./job_wording { question_on_undoing }
import ./shown_stacks { decide_on_pick }

pub view DeclineDialog(telescope: ListedTelescope, pick: Pick, on.close) {
  fn decline(reason: Reason) {
    is_my_job = telescope.is_my_job
    question = if is_my_job { some(question_on_undoing(telescope, pick.stack)) } else { none }
    await decide_on_pick(telescope.id, pick, question, seen => {
      await Server.fittings.decline(telescope.id, seen, reason, are_rings_off: is_my_job)
      :is_gone
    })
  }

  <dialog.Dialog aria-label="Decline this stack" on.close={on.close()}>
    <h2>"Decline {pick.stack.tags()}?"</h2>
    <form on.submit={await decline(form)}>
      <p class="muted">
        "{telescope.owner_name} will see your reason, and can pick another stack."
      </p>
      <div><label>"Reason" <textarea name="reason" autofocus></textarea></label></div>
      <footer>
        <button type="button" on.click={on.close()}>"Cancel"</button>
        <button class="danger">"Decline it"</button>
      </footer>
    </form>
  </dialog.Dialog>
}
