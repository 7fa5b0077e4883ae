// The dialogs in which a technician lists a telescope or corrects one.
import calls
import editing { Draft }
import router
import widgets/dialog
import ../../share/telescope_records { Nameplate }
import ../../src/telescopes { ListedTelescope }
import ./layout { Field }

pub view NewTelescopeDialog(owner: Text, on.close) {
  var draft = Draft<Nameplate>.blank()

  <dialog.Dialog aria-label="New telescope" on.close={on.close()}>
    <h2>"New telescope"</h2>
    <form
      edits={edit @draft}
      key={owner}
      on.submit={
        _ = await Server.telescopes.add(owner, form)
        on.close()
      }
    >
      <NameplateFields nameplate={edit @draft}/>
      <footer>
        <button type="button" on.click={on.close()}>"Cancel"</button>
        <button class="primary">"Add"</button>
      </footer>
    </form>
  </dialog.Dialog>
}

pub view TelescopeEditor(telescope: ListedTelescope, on.close) {
  var draft = Draft.of(telescope.nameplate)
  live decision = calls.deciding_on(telescope.nameplate)

  fn remove() {
    question = "Remove {telescope.nameplate.name} from the list?"
    if await dialog.confirm(
      question,
      detail: "Its history goes too.",
      accept: "Remove",
      is_destructive: true,
    ) {
      await Server.telescopes.remove(telescope.id, @decision.seen)
      router.replace("/customers/{telescope.owner_id}")
    }
  }

  <dialog.Dialog aria-label="Telescope" on.close={on.close()}>
    <h2>"Telescope"</h2>
    <form
      edits={edit @draft}
      key={telescope.id}
      on.submit={
        await Server.telescopes.correct(telescope.id, form)
        on.close()
      }
    >
      <NameplateFields nameplate={edit @draft}/>
      <footer>
        <button type="button" class="ghost danger apart" on.click={await remove()}>
          "Remove telescope"
        </button>
        <button type="button" on.click={on.close()}>"Cancel"</button>
        <button class="primary">"Save"</button>
      </footer>
    </form>
  </dialog.Dialog>
}

view NameplateFields(edit nameplate: Draft<Nameplate>) {
  <Field label="Name" value={edit @nameplate.name} placeholder="Esprit 100ED" required autofocus/>
  <Field label="Pier" value={edit @nameplate.pier} placeholder="B-12" required/>
}
