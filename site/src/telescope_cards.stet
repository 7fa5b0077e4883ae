// A customer's telescopes at a glance.
import ../../src/telescopes { ListedTelescope }
import ./job_status { JobStatus }
import ./shown_stacks { RememberStacks }
import ./stack_details { ShimList }
import ./stack_drawing { EmptyDrawing, StackDrawing }

pub view TelescopeCards(listed: List<ListedTelescope>, empty: Str) {
  if listed.is_empty() { <p class="empty">{empty}</p> }
  <ul class="cards">
    for telescope in listed { <TelescopeCard telescope={telescope}/> }
  </ul>
}

view TelescopeCard(telescope: ListedTelescope) {
  <RememberStacks telescope={telescope}/>
  <li class="card stack">
    <div class="row">
      <h3><a class="card-link" href="/telescopes/{telescope.id}">{telescope.nameplate.name}</a></h3>
      <span class="muted end">"Pier {telescope.nameplate.pier}"</span>
    </div>
    match (telescope.fitting?.stack, telescope.pick?.stack) {
      (some(stack), _) | (none, some(stack)) => {
        <StackDrawing stack={stack}/>
        <ShimList stack={stack}/>
      }
      (none, none) => {
        <EmptyDrawing/>
        <p class="status">"No stack is fitted"</p>
      }
    }
    if telescope.fitting is some(fitting) {
      <p class="status success">"{fitting.stack.tags()} is fitted"</p>
    }
    <JobStatus telescope={telescope}/>
    if telescope.pick is some(pick) and telescope.job_holder is none {
      <p class="status warning">"{pick.stack.tags()} is waiting to be fitted"</p>
    }
    if telescope.declined is some(declined) {
      <p class="status danger">"{declined.tags} was declined"</p>
    }
  </li>
}
