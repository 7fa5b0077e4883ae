// The stacks that this tab has shown, and that the person hasn't yet dealt with. A technician reads
// a stack, walks to the pier and records his work much later, when the page may show another.
//
// calls.deciding_on doesn't do here. It forgets a change when its view goes, as in an outage, and
// when he decides on another job ten minutes later.
import calls { CallError }
import json { Json }
import storage
import ../../share/stacks { Stack }
import ../../src/telescopes { ListedTelescope }

pub type Place = waiting | fitted

// A pick or a fitting.
pub type Shown { tags: Text, at: Moment }

pub Shown is Json

pub fn Shown.new(stack: Stack, at: Moment) -> Shown { Shown { tags: stack.tags(), at } }

// By `key_of`. It outlasts a reload, and a sign-out erases it.
live first_shown = storage.slot("shown-stacks", Map<Text, Shown>(), area: :session)

fn key_of(telescope_id: Str, place: Place) -> Text { "{telescope_id}/{place.name}" }

// Put this in each view that shows a telescope's stacks. It draws nothing.
pub view RememberStacks(telescope: ListedTelescope) {
  task remember_both {
    restart on telescope, @first_shown.value

    if telescope.pick is some(pick) { remember(telescope.id, :waiting, Shown(pick.stack, pick.at)) }
    if telescope.fitting is some(fitting) {
      remember(telescope.id, :fitted, Shown(fitting.stack, fitting.at))
    }
  }
}

fn remember(telescope_id: Str, place: Place, shown: Shown) {
  key = key_of(telescope_id, place)
  if @first_shown.value.has(key) { return }
  @first_shown.change(all => { all[key] = copy shown })
}

// Saves a decision about a stack, unless the person was first shown another in its place. They're
// refused only once, whether that's here or by the server, which knows if the page is behind.
pub fn decide(telescope_id: Text, place: Place, shown: Shown, save: fn() fails CallError) {
  key = key_of(telescope_id, place)
  first = copy @first_shown.value.get(key) else shown
  if first != shown {
    forget(telescope_id, place)
    fail calls.invalid(
      "The stack has changed since you were shown {first.tags}. Look at it again before you go on."
    )
  }

  await save() catch error {
    if error.code == "changed_elsewhere" { forget(telescope_id, place) }
    fail error
  }

  forget(telescope_id, place)
}

// Whichever stack is on the screen, or comes next, then counts as the first.
pub fn forget(telescope_id: Str, place: Place) {
  key = key_of(telescope_id, place)
  @first_shown.change(all => { _ = all.swap_remove(key) })
}
