// One telescope, as its owner or a technician sees it.
import ../../src/account
import ../../src/history
import ../../src/telescopes
import ./finder_screen { finder_address }
import ./fitted_stack { FittedStack }
import ./history_list { HistoryList }
import ./job_status { pick_label }
import ./layout { Heading, Shell }
import ./shown_stacks { RememberStacks }
import ./telescope_forms { TelescopeEditor }
import ./waiting_pick { WaitingPick }

view TelescopeScreen(id: Text) at "/telescopes/{id}" in Shell {
  live telescope = await Server.telescopes.one(id)
  live events = await Server.history.recent(id)
  live is_staff = await Server.account.is_staff()
  live nameplate = @telescope.nameplate
  var is_editing = false

  <RememberStacks telescope={@telescope}/>
  <Heading title={@nameplate.name} detail="Pier {@nameplate.pier} · {@telescope.owner_name}">
    if @is_staff {
      <a class="button ghost" href="/customers/{@telescope.owner_id}">"Owner's drawer"</a>
      <button class="ghost" on.click={@is_editing = true}>"Edit"</button>
    }
    <a class="button primary" href={finder_address(@telescope)}>"Find a stack"</a>
  </Heading>
  if @telescope.declined is some(declined) {
    <p class="alert danger">"{declined.person} couldn't fit {declined.tags}: {declined.note}"</p>
  }
  if @telescope.pick is some(pick) {
    <section>
      <h2>{pick_label(@telescope)}</h2>
      <div class="card stack">
        <WaitingPick telescope={@telescope} pick={pick} is_staff={@is_staff}/>
      </div>
    </section>
  }
  <section>
    <h2>"On the telescope"</h2>
    if @telescope.fitting is some(fitting) {
      <div class="card stack">
        <FittedStack telescope_id={id} fitting={fitting} is_staff={@is_staff}/>
      </div>
    } else {
      <p class="empty">"No stack is fitted."</p>
    }
  </section>
  if not @events.is_empty() {
    <section><h2>"Recent history"</h2><HistoryList events={@events}/></section>
  }
  if @is_editing {
    <TelescopeEditor telescope={@telescope} on.close={@is_editing = false}/>
  }
}
