// The dialogs in which a technician lists a ring or corrects one.
import editing { Draft }
import ../../share/rings { Ring, Tag }
import ../../share/threads { Gender, Thread, ThreadSize }
import ../../src/drawers { ListedRing }
import ./piece_forms {
  DescriptionField, EditingFooter, focus_description, ListingFooter, PieceDialog,
}

pub view NewRingDialog(owner: Text, on.close) {
  var draft = Draft<Ring>.blank()
  var added: Tag? = none

  <PieceDialog title="List rings" on.close={on.close()}>
    <form
      edits={edit @draft}
      key={owner}
      on.submit={
        @added = none
        @added = await Server.drawers.add(owner, form)
        form.reset()
        focus_description()
      }
    >
      <RingFields ring={edit @draft}/>
      <ListingFooter noun="ring" added={@added} on.close={on.close()}/>
    </form>
  </PieceDialog>
}

pub view RingEditor(owner: Text, listed: ListedRing, on.close) {
  var draft = Draft.of(listed.ring)

  <PieceDialog title="Ring {listed.tag.label()}" on.close={on.close()}>
    <form
      edits={edit @draft}
      key={listed.tag.label()}
      on.submit={
        await Server.drawers.correct(owner, listed.tag.number, form)
        on.close()
      }
    >
      <RingFields ring={edit @draft}/>
      <EditingFooter owner={owner} listed={listed} on.close={on.close()}/>
    </form>
  </PieceDialog>
}

view RingFields(edit ring: Draft<Ring>) {
  <DescriptionField name={edit @ring.name} example="Baader T2 extension"/>
  <div>
    <label>
      "Length in mm"
      <input aria-label="Length in mm" inputmode="decimal" value={edit @ring.length} required/>
      <small>"From shoulder to shoulder. Leave out a male thread."</small>
    </label>
  </div>
  <EndFields label="One end" thread={edit @ring.end_a}/>
  <EndFields label="Other end" thread={edit @ring.end_b}/>
}

view EndFields(label: Str, edit thread: Draft<Thread>) {
  <fieldset class="thread">
    <legend>{label}</legend>
    <div>
      <select aria-label="{label}: size" value={edit @thread.size} required>
        <option value="">"Size…"</option>
        for size in ThreadSize.all { <option value={size.name}>{size.label}</option> }
      </select>
    </div>
    <div>
      <select aria-label="{label}: gender" value={edit @thread.gender} required>
        <option value="">"Gender…"</option>
        for gender in Gender.all { <option value={gender.name}>{gender.name}</option> }
      </select>
    </div>
  </fieldset>
}
