// What the dialogs for a ring and for a shim share. Each has its own form, since a draft has to be
// of a known type.
import calls
import editing { Draft }
import widgets/dialog
import ../../share/rings { RingName, Tag }
import ../../src/drawers { ListedRing }
import ./layout { Field }

pub view PieceDialog(title: Str, children: view(), on.close) {
  <dialog.Dialog aria-label={title} on.close={on.close()}>
    <h2>{title}</h2>
    children()
  </dialog.Dialog>
}

pub view DescriptionField(edit name: Draft<RingName>, example: Str) {
  <Field
    label="Description"
    id="piece-name"
    value={edit @name}
    placeholder={example}
    required
    autofocus
  />
}

pub fn focus_description() { Window.focus("piece-name") }

// The end of a form that lists pieces. It stays open, since they usually arrive by the boxful.
pub view ListingFooter(noun: Str, added: Tag?, on.close) {
  <p role="status" class="success">
    if added is some(tag) { "Listed as {tag.label()}. Write that on the {noun}." }
  </p>
  <footer>
    <button type="button" on.click={on.close()}>"Done"</button>
    <button class="primary">"Add {noun}"</button>
  </footer>
}

// The end of a form that corrects a piece.
pub view EditingFooter(owner: Text, listed: ListedRing, on.close) {
  live decision = calls.deciding_on(listed.ring)

  fn remove() {
    if await dialog.confirm(
      "Remove {listed.tag.label()} from the list?",
      accept: "Remove",
      is_destructive: true,
    ) {
      await Server.drawers.remove(owner, listed.tag.number, @decision.seen)
    }
  }

  <footer>
    <button type="button" class="ghost danger apart" on.click={await remove()}>
      "Remove {listed.ring.noun()}"
    </button>
    <button type="button" on.click={on.close()}>"Cancel"</button>
    <button class="primary">"Save"</button>
  </footer>
}
