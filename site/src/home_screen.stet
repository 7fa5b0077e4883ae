// The first screen. A customer sees her telescopes, and a technician sees the work that's waiting.
import ../../src/account
import ../../src/telescopes { ListedTelescope }
import ./layout { Heading, Shell }
import ./shown_stacks { RememberStacks }
import ./telescope_cards { TelescopeCards }
import ./waiting_pick { WaitingPick }

view HomeScreen() at "/" in Shell {
  live is_staff = await Server.account.is_staff()
  live own = await Server.telescopes.mine()

  if @is_staff {
    <Workbench/>
  } else {
    <Heading title="My telescopes" detail="Open one to find a stack of rings for its camera."/>
    <TelescopeCards
      listed={@own}
      empty="A technician will list your telescope here once it's on its pier."
    />
  }
}

// The screen itself can't await the queue, since a customer is refused it.
view Workbench() {
  live queue = Server.telescopes.work_queue()

  match (@queue, @queue.failure) {
    (some(waiting), _) => <WorkQueue queue={waiting}/>
    (none, some(error)) => <p class="alert danger">{error.message}</p>
    (none, none) => <p class="muted" role="status">"Looking…"</p>
  }
}

view WorkQueue(queue: List<ListedTelescope>) {
  held = queue.count(telescope => telescope.job_holder is not none)
  waiting = (queue.size - held).with_noun("stack is", "stacks are")
  being_fitted = if held == 0 { "" } else { " and {held.with_noun("is", "are")} being fitted" }

  <Heading title="To fit" detail="{waiting} waiting{being_fitted}, oldest first."/>
  if queue.is_empty() {
    <p class="empty">"Nothing to fit. A stack appears here as soon as a customer picks it."</p>
  }
  for telescope in queue { <Job telescope={telescope}/> }
}

view Job(telescope: ListedTelescope) {
  pick = telescope.pick else return

  <RememberStacks telescope={telescope}/>
  <article class="card stack">
    <div class="row job-title">
      <span class="pier">{telescope.nameplate.pier}</span>
      <h2><a href="/telescopes/{telescope.id}">{telescope.nameplate.name}</a></h2>
      <a class="end" href="/customers/{telescope.owner_id}">"{telescope.owner_name}'s drawer"</a>
    </div>
    <WaitingPick telescope={telescope} pick={pick} is_staff={true}/>
  </article>
}
