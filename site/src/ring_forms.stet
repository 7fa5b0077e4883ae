// The dialogs in which a technician lists a ring or corrects one.
import calls
import editing { Draft }
import widgets/dialog
import ../../share/rings { Ring, Tag }
import ../../share/threads { Gender, Thread, ThreadSize }
import ../../src/drawers { ListedRing }
import ./layout { Field }

// This stays open, since rings usually arrive by the boxful.
pub view NewRingDialog(owner: Text, on.close) {
  var draft = Draft<Ring>.blank()
  var added: Tag? = none

  <dialog.Dialog aria-label="List rings" on.close={on.close()}>
    <h2>"List rings"</h2>
    <form
      edits={edit @draft}
      key={owner}
      on.submit={
        @added = none
        @added = await Server.drawers.add(owner, form)
        form.reset()
        Window.focus("ring-name")
      }
    >
      <RingFields ring={edit @draft}/>
      <p role="status" class="success">
        if @added is some(tag) { "Listed as {tag.label()}. Write that on the ring." }
      </p>
      <footer>
        <button type="button" on.click={on.close()}>"Done"</button>
        <button class="primary">"Add ring"</button>
      </footer>
    </form>
  </dialog.Dialog>
}

pub view RingEditor(owner: Text, listed: ListedRing, on.close) {
  var draft = Draft.of(listed.ring)
  live tag = listed.tag.label()

  <dialog.Dialog aria-label="Ring {@tag}" on.close={on.close()}>
    <h2>"Ring {@tag}"</h2>
    <form
      edits={edit @draft}
      key={@tag}
      on.submit={
        await Server.drawers.correct(owner, listed.tag.number, form)
        on.close()
      }
    >
      <RingFields ring={edit @draft}/>
      <footer>
        <RemoveButton owner={owner} listed={listed}/>
        <button type="button" on.click={on.close()}>"Cancel"</button>
        <button class="primary">"Save"</button>
      </footer>
    </form>
  </dialog.Dialog>
}

pub view RemoveButton(owner: Text, listed: ListedRing) {
  live decision = calls.deciding_on(listed.ring)

  fn remove() {
    if await dialog.confirm(
      "Remove {listed.tag.label()} from the list?",
      accept: "Remove",
      is_destructive: true,
    ) {
      await Server.drawers.remove(owner, listed.tag.number, @decision.seen)
    }
  }

  <button type="button" class="ghost danger apart" on.click={await remove()}>
    "Remove {listed.ring.noun()}"
  </button>
}

view RingFields(edit ring: Draft<Ring>) {
  <Field
    label="Description"
    id="ring-name"
    value={edit @ring.name}
    placeholder="Baader T2 extension"
    required
    autofocus
  />
  <div>
    <label>
      "Length in mm"
      <input aria-label="Length in mm" inputmode="decimal" value={edit @ring.length} required/>
      <small>"From shoulder to shoulder. Leave out a male thread."</small>
    </label>
  </div>
  <EndFields label="One end" thread={edit @ring.end_a}/>
  <EndFields label="Other end" thread={edit @ring.end_b}/>
}

view EndFields(label: Str, edit thread: Draft<Thread>) {
  <fieldset class="thread">
    <legend>{label}</legend>
    <div>
      <select aria-label="{label}: size" value={edit @thread.size} required>
        <option value="">"Size…"</option>
        for size in ThreadSize.all { <option value={size.name}>{size.label}</option> }
      </select>
    </div>
    <div>
      <select aria-label="{label}: gender" value={edit @thread.gender} required>
        <option value="">"Gender…"</option>
        for gender in Gender.all { <option value={gender.name}>{gender.name}</option> }
      </select>
    </div>
  </fieldset>
}
