// The dialogs in which a technician lists a shim or corrects one.
import editing { Draft }
import widgets/dialog
import ../../share/rings { Shim, Tag }
import ../../share/threads { ThreadSize }
import ../../src/drawers { ListedRing }
import ./layout { Field }
import ./ring_forms { RemoveButton }

// This stays open, since shims come in sets.
pub view NewShimDialog(owner: Text, on.close) {
  var draft = Draft<Shim>.blank()
  var added: Tag? = none

  fn add(shim: Shim) { @added = await Server.drawers.add(owner, shim.as_ring()) }

  <dialog.Dialog aria-label="List shims" on.close={on.close()}>
    <h2>"List shims"</h2>
    <form
      edits={edit @draft}
      key={owner}
      on.submit={
        @added = none
        await add(form)
        form.reset()
        Window.focus("shim-name")
      }
    >
      <ShimFields shim={edit @draft}/>
      <p role="status" class="success">
        if @added is some(tag) { "Listed as {tag.label()}. Write that on the shim." }
      </p>
      <footer>
        <button type="button" on.click={on.close()}>"Done"</button>
        <button class="primary">"Add shim"</button>
      </footer>
    </form>
  </dialog.Dialog>
}

pub view ShimEditor(owner: Text, listed: ListedRing, shim: Shim, on.close) {
  var draft = Draft.of(shim)
  live tag = listed.tag.label()

  <dialog.Dialog aria-label="Shim {@tag}" on.close={on.close()}>
    <h2>"Shim {@tag}"</h2>
    <form
      edits={edit @draft}
      key={@tag}
      on.submit={
        await Server.drawers.correct_shim(owner, listed.tag.number, form)
        on.close()
      }
    >
      <ShimFields shim={edit @draft}/>
      <footer>
        <RemoveButton owner={owner} listed={listed}/>
        <button type="button" on.click={on.close()}>"Cancel"</button>
        <button class="primary">"Save"</button>
      </footer>
    </form>
  </dialog.Dialog>
}

view ShimFields(edit shim: Draft<Shim>) {
  <Field
    label="Description"
    id="shim-name"
    value={edit @shim.name}
    placeholder="Brass tuning washer"
    required
    autofocus
  />
  <Field label="Thickness in mm" inputmode="decimal" value={edit @shim.thickness} required/>
  <div>
    <label>
      "Thread size"
      <select aria-label="Thread size" value={edit @shim.size} required>
        <option value="">"Size…"</option>
        for size in ThreadSize.all { <option value={size.name}>{size.label}</option> }
      </select>
      <small>"The male thread that it slips over."</small>
    </label>
  </div>
}
