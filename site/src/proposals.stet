// The stacks that meet a need. They follow what's typed, and what other people borrow or return.
import widgets/tabs
import ../../share/rings { Millimeters }
import ../../share/stacks { Preference, Stack }
import ../../src/finder { Proposals }
import ../../src/telescopes { ListedTelescope }
import ./job_status { HeldReason, pick_label }
import ./pick_dialog { PickDialog }
import ./searching { Search, Searching }
import ./shown_stacks { Place, RememberStack }
import ./stack_details { describe_excess, StackDetails, StackSummary }

pub view ProposalList(telescope: ListedTelescope, search: Search, on.widen: Millimeters) {
  var preference = Preference.fewest_pieces
  var chosen: Stack? = none

  <tabs.Tabs
    id="preference"
    aria-label="Best stacks by"
    items={Preference.all}
    selected={@preference}
    on.select={@preference = value}
  >
    view label(choice) { "{choice.label}" }
  </tabs.Tabs>
  <tabs.Panel id="preference">
    <Searching id={telescope.id} search={search} preference={@preference}>
      view show(answer) {
        <Answer
          telescope={telescope}
          answer={answer}
          on.pick={@chosen = value}
          on.widen={on.widen(value)}
        >
          {advice_if_nothing_is_near(search)}
        </Answer>
      }
    </Searching>
  </tabs.Panel>
  if @chosen is some(stack) {
    <PickDialog telescope={telescope} stack={stack} on.close={@chosen = none}/>
  }
}

// Its children are the advice for when nothing is even near.
view Answer(
  telescope: ListedTelescope,
  answer: Proposals?,
  children: view(),
  on.pick: Stack,
  on.widen: Millimeters,
) {
  match answer {
    none => <p class="muted" role="status">"Looking…"</p>
    some(found) if found.stacks.is_empty() => <div class="empty">
      <h2>"No stack fits"</h2>
      if found.nearest_miss is some(excess) {
        <p>"The closest is {describe_excess(excess)}."</p>
        <button on.click={on.widen(excess.abs())}>"Allow ±{excess.abs()} mm"</button>
      } else {
        <p>children()</p>
      }
    </div>
    some(found) => <div class="stack">
      for stack in found.stacks key stack.tags() {
        <Proposal telescope={telescope} stack={stack} on.pick={on.pick(stack)}/>
      }
    </div>
  }
}

fn advice_if_nothing_is_near(search: Search) -> Text {
  match search {
    :any_rings(_) => "No stack of up to four free rings joins those threads near that distance. Check which is male and which is female, or ask a technician about more loaners."
    :kept_rings(..) => "No shims bring the fitted rings near that distance. Switch off “Keep the fitted rings” to try others."
  }
}

view Proposal(telescope: ListedTelescope, stack: Stack, on.pick) {
  (place, drawn) = as_it_sits(telescope, stack)

  if place is some(marked) { <RememberStack telescope={telescope} place={marked}/> }
  <article class="card stack">
    <div class="row">
      <StackSummary stack={stack}/>
      if place is some(:fitted) {
        <span class="badge success end">"Fitted now"</span>
      } else if place is some(:waiting) {
        <span class="badge warning end">{pick_label(telescope)}</span>
      } else if telescope.is_mine {
        <div class="row end">
          <HeldReason telescope={telescope} verb="pick"/>
          <button
            aria-label="Pick {stack.tags()}"
            disabled={telescope.job_holder is not none}
            on.click={on.pick()}
          >
            "Pick this stack"
          </button>
        </div>
      }
    </div>
    <StackDetails stack={drawn}/>
  </article>
}

// A proposal may have the pieces of the fitted or the waiting stack, but in another order.
fn as_it_sits(telescope: ListedTelescope, proposed: Stack) -> (Place?, Stack) {
  if telescope.fitting is some(fitting) and fitting.stack.is_same_as(proposed) {
    (:fitted, fitting.stack)
  } else if telescope.pick is some(pick) and pick.stack.is_same_as(proposed) {
    (:waiting, pick.stack)
  } else {
    (none, proposed)
  }
}
