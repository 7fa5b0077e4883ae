// A customer's telescopes at a glance.
import ../../src/telescopes { ListedTelescope }

pub view TelescopeCards(listed: List<ListedTelescope>, empty: Str) {
  if listed.is_empty() { <p class="empty">{empty}</p> }
  <ul class="cards">
    for telescope in listed { <TelescopeCard telescope={telescope}/> }
  </ul>
}

view TelescopeCard(telescope: ListedTelescope) {
  <li class="card stack">
    <div class="row">
      <h3><a class="card-link" href="/telescopes/{telescope.id}">{telescope.nameplate.name}</a></h3>
      <span class="muted end">"Pier {telescope.nameplate.pier}"</span>
    </div>
  </li>
}
