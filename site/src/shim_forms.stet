// The dialogs in which a technician lists a shim or corrects one.
import editing { Draft }
import ../../share/rings { Shim, Tag }
import ../../share/threads { ThreadSize }
import ../../src/drawers { ListedRing }
import ./layout { Field }
import ./piece_forms {
  DescriptionField, EditingFooter, focus_description, ListingFooter, PieceDialog,
}

pub view NewShimDialog(owner: Text, on.close) {
  var draft = Draft<Shim>.blank()
  var added: Tag? = none

  fn add(shim: Shim) { @added = await Server.drawers.add(owner, shim.as_ring()) }

  <PieceDialog title="List shims" on.close={on.close()}>
    <form
      edits={edit @draft}
      key={owner}
      on.submit={
        @added = none
        await add(form)
        form.reset()
        focus_description()
      }
    >
      <ShimFields shim={edit @draft}/>
      <ListingFooter noun="shim" added={@added} on.close={on.close()}/>
    </form>
  </PieceDialog>
}

pub view ShimEditor(owner: Text, listed: ListedRing, shim: Shim, on.close) {
  var draft = Draft.of(shim)

  <PieceDialog title="Shim {listed.tag.label()}" on.close={on.close()}>
    <form
      edits={edit @draft}
      key={listed.tag.label()}
      on.submit={
        await Server.drawers.correct_shim(owner, listed.tag.number, form)
        on.close()
      }
    >
      <ShimFields shim={edit @draft}/>
      <EditingFooter owner={owner} listed={listed} on.close={on.close()}/>
    </form>
  </PieceDialog>
}

view ShimFields(edit shim: Draft<Shim>) {
  <DescriptionField name={edit @shim.name} example="Brass tuning washer"/>
  <Field label="Thickness in mm" inputmode="decimal" value={edit @shim.thickness} required/>
  <div>
    <label>
      "Thread size"
      <select aria-label="Thread size" value={edit @shim.size} required>
        <option value="">"Size…"</option>
        for size in ThreadSize.all { <option value={size.name}>{size.label}</option> }
      </select>
      <small>"The male thread that it slips over."</small>
    </label>
  </div>
}
