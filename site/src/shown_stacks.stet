// The warning of a changed stack. A technician reads a stack, walks to the pier and records his
// work much later, when the page may show another. So this remembers what the tab has shown, and
// stops him once if that has changed.
//
// A view that draws a stack says so with `RememberStack`. Each action on one is a single call from
// under "Acting on a stack", which takes every step in its order.
//
// calls.deciding_on doesn't do here. It forgets a change when its view goes, as in an outage, and
// when he decides on another job ten minutes later.
import calls { CallError, Seen }
import json { Json }
import notices
import storage
import widgets/toasts
import ../../share/stacks { Stack }
import ../../share/telescope_records { Fitting, Pick }
import ../../src/telescopes { ListedTelescope }
import ./question { Question }

pub type Place = waiting | fitted

// A telescope and a place on it.
type Key = Text

fn key_of(telescope_id: Str, place: Place) -> Key { "{telescope_id}/{place.name}" }

// ## What the tab has shown

// A pick or a fitting.
type Shown { tags: Text, at: Moment }

Shown is Json

fn Shown.new(stack: Stack, at: Moment) -> Shown { Shown { tags: stack.tags(), at } }

// The stacks that the person hasn't yet dealt with. This outlasts a reload, and a sign-out erases
// it.
live first_shown = storage.slot("shown-stacks", Map<Key, Shown>(), area: :session)

// Put this in each view that draws a stack as waiting or fitted. It draws nothing.
pub view RememberStack(telescope: ListedTelescope, place: Place) {
  live key = key_of(telescope.id, place)
  live shown = match place {
    :waiting => telescope.pick.map(pick => Shown(pick.stack, pick.at))
    :fitted => telescope.fitting.map(fitting => Shown(fitting.stack, fitting.at))
  }

  task remember_if_first {
    restart on @key, @shown, @first_shown.value

    if @shown is some(shown) and not @first_shown.value.has(@key) { remember(@key, shown) }
  }
}

// The same, for a view that draws both of a telescope's stacks.
pub view RememberStacks(telescope: ListedTelescope) {
  <RememberStack telescope={telescope} place={:waiting}/>
  <RememberStack telescope={telescope} place={:fitted}/>
}

// This takes the place of any stack that was shown there before.
fn remember(key: Key, shown: Shown) {
  @first_shown.change(all => { all[key] = copy shown })
}

// For when the person has removed a stack, or been warned. Whichever stack is on the screen, or
// comes next, then counts as the first.
fn forget(key: Key) {
  @first_shown.change(all => { _ = all.swap_remove(key) })
}

// ## Acting on a stack

// What a decision has done with its stack.
pub type Outcome = stays | is_gone | is_fitted(Fitting)

// Asks any question about the waiting stack, and saves the decision if they say yes.
pub fn decide_on_pick(
  telescope_id: Text,
  pick: Pick,
  question: Question?,
  save: fn(Seen<Pick?>) -> Outcome fails CallError,
) {
  // allow(unchecked-edit): `decide` checks that it's the one that was first shown.
  seen = Seen.of(some(copy pick))
  await decide(telescope_id, :waiting, Shown(pick.stack, pick.at), question, () => await save(seen))
}

// The same, for the fitted stack.
pub fn decide_on_fitting(
  telescope_id: Text,
  fitting: Fitting,
  question: Question?,
  save: fn(Seen<Fitting?>) -> Outcome fails CallError,
) {
  // allow(unchecked-edit): `decide` checks that it's the one that was first shown.
  seen = Seen.of(some(copy fitting))
  shown = Shown(fitting.stack, fitting.at)
  await decide(telescope_id, :fitted, shown, question, () => await save(seen))
}

// Opens a form that leads to `decide_on_pick`, unless it would cover a warning.
pub fn open_form_on_pick(telescope_id: Str, open: fn()) {
  check_not_just_warned(key_of(telescope_id, :waiting))
  open()
}

// Saves a new pick. Its dialog says what it replaces, so it's stopped only by a change since that
// opened, which `save` finds with calls.deciding_on.
pub fn replace_pick(telescope_id: Text, save: fn() fails CallError) {
  key = key_of(telescope_id, :waiting)
  check_not_just_warned(key)
  await save() catch error {
    if says_stack_changed(error) { hold_warning(key, error) }
    fail error
  }

  forget(key)
}

// The person is refused only once, whether that's here or by the server, which knows if the page is
// behind.
fn decide(
  telescope_id: Text,
  place: Place,
  shown: Shown,
  question: Question?,
  save: fn() -> Outcome fails CallError,
) {
  key = key_of(telescope_id, place)
  if question is some(asked) {
    check_not_just_warned(key)  // The question would cover the warning.
    if not await asked.ask() { return }
  }

  check_not_just_warned(key)
  check_is_first_shown(key, shown)
  outcome = await save() catch error {
    if says_stack_changed(error) { count_as_warned(key, error) }
    fail error
  }

  if outcome is :is_fitted(fitting) {
    remember(key_of(telescope_id, :fitted), Shown(fitting.stack, fitting.at))
  }

  if outcome is not :stays { forget(key) }
}

fn check_is_first_shown(key: Key, shown: Shown) {
  first = copy @first_shown.value.get(key) else return
  if first == shown { return }
  warning = calls.invalid(
    "The stack has changed since you were shown {first.tags}. Look at it again before you go on."
  )
  count_as_warned(key, warning)
  fail warning
}

fn says_stack_changed(error: CallError) -> Bool { error.code == "changed_elsewhere" }

fn count_as_warned(key: Key, warning: CallError) {
  forget(key)
  hold_warning(key, warning)
}

// ## Time to read a warning

// A press that comes sooner than this after a warning may be the rest of a double click.
const reading_time = 2s

// The warnings that are less than `reading_time` old.
var held_warnings = Map<Key, CallError>()

action hold_warning(key: Key, warning: CallError) {
  overlap if running

  @held_warnings[key] = warning
  await sleep(reading_time)
  _ = @held_warnings.swap_remove(key)
}

fn check_not_just_warned(key: Key) {
  if @held_warnings.get(key) is some(warning) { fail warning }
}

// Any press clears an error, even one on a link that was behind a dialog. A toast outlasts those.
live cleared_warning =
  @held_warnings.values().first_where(held => not notices.all.any(it => it.text == held.message))

task repeat_cleared_warning {
  restart on @cleared_warning

  await sleep(1ms)  // An error that has just been raised isn't yet in `notices.all`.
  if @cleared_warning is some(warning) { toasts.show(warning.message, kind: :warning) }
}
