// The stacks that this tab has shown, and that the person hasn't yet dealt with. A technician reads
// a stack, walks to the pier and records his work much later, when the page may show another.
//
// calls.deciding_on doesn't do here. It forgets a change when its view goes, as in an outage, and
// when he decides on another job ten minutes later.
import calls { CallError }
import json { Json }
import notices
import storage
import widgets/toasts
import ../../share/stacks { Stack }
import ../../src/telescopes { ListedTelescope }

pub type Place = waiting | fitted

// A pick or a fitting.
pub type Shown { tags: Text, at: Moment }

pub Shown is Json

pub fn Shown.new(stack: Stack, at: Moment) -> Shown { Shown { tags: stack.tags(), at } }

// By `key_of`. It outlasts a reload, and a sign-out erases it.
live first_shown = storage.slot("shown-stacks", Map<Text, Shown>(), area: :session)

fn key_of(telescope_id: Str, place: Place) -> Text { "{telescope_id}/{place.name}" }

// Put this in each view that draws a stack as waiting or fitted. It draws nothing.
pub view RememberStack(telescope: ListedTelescope, place: Place) {
  live shown = match place {
    :waiting => telescope.pick.map(pick => Shown(pick.stack, pick.at))
    :fitted => telescope.fitting.map(fitting => Shown(fitting.stack, fitting.at))
  }

  task remember_if_first {
    restart on telescope.id, place, @shown, @first_shown.value

    if @shown is some(shown) and not @first_shown.value.has(key_of(telescope.id, place)) {
      remember(telescope.id, place, shown)
    }
  }
}

// The same, for a view that draws both of a telescope's stacks.
pub view RememberStacks(telescope: ListedTelescope) {
  <RememberStack telescope={telescope} place={:waiting}/>
  <RememberStack telescope={telescope} place={:fitted}/>
}

// This takes the place of any stack that was shown there before.
pub fn remember(telescope_id: Str, place: Place, shown: Shown) {
  key = key_of(telescope_id, place)
  @first_shown.change(all => { all[key] = copy shown })
}

// Saves a decision about a stack, unless the person was first shown another in its place. They're
// refused only once, whether that's here or by the server, which knows if the page is behind.
pub fn decide(telescope_id: Text, place: Place, shown: Shown, save: fn() fails CallError) {
  check_not_just_warned(telescope_id, place)
  first = copy @first_shown.value.get(key_of(telescope_id, place)) else shown
  if first != shown {
    warning = calls.invalid(
      "The stack has changed since you were shown {first.tags}. Look at it again before you go on."
    )
    forget(telescope_id, place)
    hold_warning(telescope_id, place, warning)
    fail warning
  }

  await save() catch error {
    if error.code == "changed_elsewhere" {
      forget(telescope_id, place)
      hold_warning(telescope_id, place, error)
    }

    fail error
  }
}

// For when the person has removed a stack, or been warned. Whichever stack is on the screen, or
// comes next, then counts as the first.
pub fn forget(telescope_id: Str, place: Place) {
  key = key_of(telescope_id, place)
  @first_shown.change(all => { _ = all.swap_remove(key) })
}

// ## Time to read a warning

// A press that comes sooner than this after a warning may be the rest of a double click.
const reading_time = 2s

// The warnings that are less than `reading_time` old, by `key_of`.
var held_warnings = Map<Text, CallError>()

// Call this just before failing with the warning.
pub action hold_warning(telescope_id: Text, place: Place, warning: CallError) {
  overlap if running

  key = key_of(telescope_id, place)
  @held_warnings[key] = warning
  await sleep(reading_time)
  _ = @held_warnings.swap_remove(key)
}

// Call this before asking about a stack, since the question would cover the warning.
pub fn check_not_just_warned(telescope_id: Str, place: Place) {
  if @held_warnings.get(key_of(telescope_id, place)) is some(warning) { fail warning }
}

// Any press clears an error, even one on a link that was behind a dialog. A toast outlasts those.
live cleared_warning =
  @held_warnings.values().first_where(held => not notices.all.any(it => it.text == held.message))

task repeat_cleared_warning {
  restart on @cleared_warning

  await sleep(1ms)  // An error that has just been raised isn't yet in `notices.all`.
  if @cleared_warning is some(warning) { toasts.show(warning.message, kind: :warning) }
}
