// Where a customer confirms the stack that she has picked.
import calls { Seen }
import locale
import router
import time
import widgets/dialog
import ../../share/stacks { Stack }
import ../../share/telescope_records { Note, Pick }
import ../../src/picks
import ../../src/telescopes { ListedTelescope }
import ./shown_stacks { RememberStack }
import ./stack_details { ShimList, StackSummary }
import ./stack_drawing { StackDrawing }

pub view PickDialog(telescope: ListedTelescope, stack: Stack, on.close) {
  live decision = calls.deciding_on(telescope.pick)

  fn reserve(replaced: Seen<Pick?>, note: Note) {
    await shown_stacks.replace_pick(telescope.id, () => {
      await Server.picks.pick(telescope.id, replaced, stack, note)
    }) catch error {
      if error.code != "pick-limit" { fail error }
      fail calls.invalid(in_local_time(error.message) else error.message)
    }

    router.push("/telescopes/{telescope.id}")
  }

  <dialog.Dialog aria-label="Pick this stack" on.close={on.close()}>
    <h2>"Fit {stack.tags()}?"</h2>
    <form on.submit={await reserve(@decision.seen, form)}>
      <StackDrawing stack={stack}/>
      <ShimList stack={stack}/>
      <StackSummary stack={stack}/>
      if telescope.job_holder is some(holder) {
        <p class="alert warning">"You can't pick this until {holder.name} has finished fitting."</p>
      } else if telescope.pick is some(waiting) {
        <RememberStack telescope={telescope} place={:waiting}/>
        <p class="alert warning">
          "This replaces {waiting.stack.tags()}, which is waiting to be fitted."
        </p>
      }
      <div>
        <label>
          "Note for the technician" <textarea name="note" placeholder="Optional"></textarea>
        </label>
      </div>
      <footer>
        <button type="button" on.click={on.close()}>"Cancel"</button>
        <button class="primary" disabled={telescope.job_holder is not none}>
          "Reserve and send"
        </button>
      </footer>
    </form>
  </dialog.Dialog>
}

// The server's refusal ends with the time in UTC when she can pick again. This rounds that up to a
// second, so that she's never told to come too early.
fn in_local_time(refusal: Str) -> Text? {
  (words, some(timestamp)) = (try refusal.strip_suffix(".")).cut_last(' ') else return none
  again = (try time.parse(timestamp)) + 999ms
  "{words} {locale.moment_time(again, style: :medium)} on {locale.moment_date(again, style: :weekday)}."
}
