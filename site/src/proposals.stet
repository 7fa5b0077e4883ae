// The stacks that meet a need. They follow what's typed, and what other people borrow or return.
import widgets/tabs
import ../../share/rings { Millimeters }
import ../../share/stacks { Need, Preference, Stack }
import ../../src/finder
import ../../src/telescopes { ListedTelescope }
import ./stack_details { describe_excess, StackDetails, StackSummary }

pub view ProposalList(telescope: ListedTelescope, need: Need, on.widen: Millimeters) {
  var preference = Preference.fewest_rings
  live answer = Server.finder.propose(telescope.id, need, @preference)

  <tabs.Tabs
    id="preference"
    aria-label="Best stacks by"
    items={Preference.all}
    selected={@preference}
    on.select={@preference = value}
  >
    view label(choice) { "{choice.label}" }
  </tabs.Tabs>
  <tabs.Panel id="preference">
    match @answer {
      none => <p class="muted" role="status">"Looking…"</p>
      some(found) if found.stacks.is_empty() => <NoStacks
        nearest_miss={found.nearest_miss}
        on.widen={on.widen(value)}
      />
      some(found) => {
        <div class="stack">
          for stack in found.stacks key stack.tags() { <Proposal stack={stack}/> }
        </div>
      }
    }
  </tabs.Panel>
}

view Proposal(stack: Stack) {
  <article class="card stack">
    <StackSummary stack={stack}/>
    <StackDetails stack={stack}/>
  </article>
}

view NoStacks(nearest_miss: Millimeters?, on.widen: Millimeters) {
  <div class="empty">
    <h2>"No stack fits"</h2>
    if nearest_miss is some(excess) {
      <p>"The closest is {describe_excess(excess)}."</p>
      <button on.click={on.widen(excess.abs())}>"Allow ±{excess.abs()} mm"</button>
    } else {
      <p>
        "No stack of up to four free rings joins those threads near that distance. Check which is male and which is female, or ask a technician about more loaners."
      </p>
    }
  </div>
}
