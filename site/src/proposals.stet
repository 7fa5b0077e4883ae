// The stacks that meet a need. They follow what's typed, and what other people borrow or return.
import widgets/tabs
import ../../share/rings { Millimeters }
import ../../share/stacks { Need, Preference, Stack }
import ../../src/finder
import ../../src/telescopes { ListedTelescope }
import ./job_status { HeldReason, pick_label }
import ./pick_dialog { PickDialog }
import ./stack_details { describe_excess, StackDetails, StackSummary }

pub view ProposalList(telescope: ListedTelescope, need: Need, on.widen: Millimeters) {
  var preference = Preference.fewest_pieces
  var chosen: Stack? = none
  live answer = Server.finder.propose(telescope.id, need, @preference)

  <tabs.Tabs
    id="preference"
    aria-label="Best stacks by"
    items={Preference.all}
    selected={@preference}
    on.select={@preference = value}
  >
    view label(choice) { "{choice.label}" }
  </tabs.Tabs>
  <tabs.Panel id="preference">
    match @answer {
      none => <p class="muted" role="status">"Looking…"</p>
      some(found) if found.stacks.is_empty() => <NoStacks
        nearest_miss={found.nearest_miss}
        on.widen={on.widen(value)}
      />
      some(found) => {
        <div class="stack">
          for stack in found.stacks key stack.tags() {
            <Proposal telescope={telescope} stack={stack} on.pick={@chosen = stack}/>
          }
        </div>
      }
    }
  </tabs.Panel>
  if @chosen is some(stack) {
    <PickDialog telescope={telescope} stack={stack} on.close={@chosen = none}/>
  }
}

view Proposal(telescope: ListedTelescope, stack: Stack, on.pick) {
  <article class="card stack">
    <div class="row">
      <StackSummary stack={stack}/>
      if telescope.fitting is some(fitting) and fitting.stack.is_same_as(stack) {
        <span class="badge success end">"Fitted now"</span>
      } else if telescope.pick is some(pick) and pick.stack.is_same_as(stack) {
        <span class="badge warning end">{pick_label(telescope)}</span>
      } else if telescope.is_mine {
        <div class="row end">
          <HeldReason telescope={telescope} verb="pick"/>
          <button aria-label="Pick {stack.tags()}" disabled={telescope.job_holder is not none} on.click={on.pick()}>
            "Pick this stack"
          </button>
        </div>
      }
    </div>
    <StackDetails stack={stack}/>
  </article>
}

view NoStacks(nearest_miss: Millimeters?, on.widen: Millimeters) {
  <div class="empty">
    <h2>"No stack fits"</h2>
    if nearest_miss is some(excess) {
      <p>"The closest is {describe_excess(excess)}."</p>
      <button on.click={on.widen(excess.abs())}>"Allow ±{excess.abs()} mm"</button>
    } else {
      <p>
        "No stack of up to four free rings joins those threads near that distance. Check which is male and which is female, or ask a technician about more loaners."
      </p>
    }
  </div>
}
