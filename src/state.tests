// These tests break each rule in `State.rules` on purpose. The mutations never do, so nothing else
// would notice if a rule were weakened or removed.
import ../share/stacks { Stack }
import ./samples { loaner, need_of, own, spacer }
import ./telescopes { esprit }

// Ann has a ring of her own, and has picked the only loaner for her telescope. Bo's has nothing.
fn sample_state() -> State {
  var sample = State {}
  sample.rings.insert(("ann", 1), Private("ann", spacer(10)))
  sample.rings.insert((ranch, 1), Private(ranch, spacer(10)))
  sample.telescopes.insert("esprit", with_pick("ann", loaner(1, spacer(10))))
  sample.telescopes.insert("redcat", Private("bo", Telescope { nameplate: esprit }))
  sample.events.insert(("esprit", 0), picked_by("Ann"))
  sample
}

fn picked_by(person: Str) -> Private<Event> {
  Private("ann", Event {
    deed: :picked,
    person,
    at: Moment.epoch(),
    tags: "L1",
    length: 10,
    note: "",
  })
}

fn stack_of(piece: Piece) -> Stack { Stack { need: need_of(10), pieces: [piece] } }

fn with_pick(owner: Str, piece: Piece) -> Private<Telescope> {
  pick = Pick { stack: stack_of(piece), note: "", at: Moment.epoch() }
  Private(owner, Telescope { nameplate: esprit, pick })
}

// Returns whether the rules let `user_id` make this edit to the sample.
fn is_allowed(user_id: Str, role: Int = 0, make_edit: fn(edit State)) -> Bool {
  before = sample_state()
  var after = copy before, tx = saved_state.fake_tx(user_id, Moment.epoch(), role)
  make_edit(edit after)
  saved_state.run_rules(before, after, edit tx)
  tx.broken_rule is none  // It's an Error, whose text() is the rule's message, or else its name.
}

test "only staff can set someone else's name" {
  expect is_allowed("ann", current => current.names.put("ann", "Ann"))
  expect not is_allowed("bo", current => current.names.put("ann", "Ann"))
  expect is_allowed("bo", Role.technician.rank(), current => current.names.put("ann", "Ann"))
}

const technician = Role.technician.rank()

test "only technicians list, correct and remove rings" {
  (number, ring) = (each(1, 2), Private("ann", spacer(5)))
  expect is_allowed("tom", technician, current => current.rings.put(("ann", number), ring))
  expect not is_allowed("ann", current => current.rings.put(("ann", number), ring))
  expect not is_allowed("ann", current => current.rings.remove(("ann", 1)))
}

test "a ring is in its owner's drawer" {
  ring = Private("bo", spacer(5))
  expect not is_allowed("tom", technician, current => current.rings.put(("ann", 2), ring))
}

test "only technicians list and remove telescopes" {
  bos = Private("bo", Telescope { nameplate: esprit })
  expect is_allowed("tom", technician, current => current.telescopes.put("new", bos))
  expect not is_allowed("bo", current => current.telescopes.put(each("new", "esprit"), bos))
  expect not is_allowed("ann", current => current.telescopes.remove("esprit"))
}

test "only its owner picks a stack for a telescope" {
  picked = with_pick("ann", own(1, spacer(10)))
  expect is_allowed("ann", current => current.telescopes.put("esprit", picked))
  expect not is_allowed(
    "bo",
    each(0, technician),
    current => current.telescopes.put("esprit", picked),
  )
}

test "a stack has only its owner's rings and loaners, as they're listed" {
  (anns_ring, wrong_length) = (own(1, spacer(10)), own(1, spacer(10.1)))
  expect not is_allowed(
    "bo",
    current => current.telescopes.put("redcat", with_pick("bo", anns_ring)),
  )
  expect not is_allowed(
    "ann",
    current => current.telescopes.put("esprit", with_pick("ann", wrong_length)),
  )
}

test "a ring that's in use isn't changed or removed" {
  shorter = Private(ranch, spacer(5))
  expect not is_allowed("tom", technician, current => current.rings.put((ranch, 1), shorter))
  expect not is_allowed("tom", technician, current => current.rings.remove((ranch, 1)))
}

test "the store won't give a loaner to a second telescope" {
  expect sample_state().telescopes.has_conflict("redcat", with_pick("bo", loaner(1, spacer(10))))
}

fn with_fitting(owner: Str, piece: Piece) -> Private<Telescope> {
  fitting = Fitting { stack: stack_of(piece), technician: "Tom", at: Moment.epoch() }
  Private(owner, Telescope { nameplate: esprit, fitting })
}

test "only technicians fit a stack, and only the one that was picked" {
  (picked, other) =
    (with_fitting("ann", loaner(1, spacer(10))), with_fitting("ann", own(1, spacer(10))))
  expect is_allowed("tom", technician, current => current.telescopes.put("esprit", picked))
  expect not is_allowed("ann", current => current.telescopes.put("esprit", picked))
  expect not is_allowed("tom", technician, current => current.telescopes.put("esprit", other))
}

test "a telescope's history is never rewritten" {
  expect is_allowed("ann", current => current.events.put(("esprit", 1), picked_by("Ann")))
  expect not is_allowed(
    "tom",
    technician,
    current => current.events.put(("esprit", 0), picked_by("Tom")),
  )
  expect not is_allowed("tom", technician, current => current.events.remove(("esprit", 0)))
}

test "a telescope keeps its owner" {
  bos = Private("bo", Telescope { nameplate: esprit })
  expect not is_allowed("tom", technician, current => current.telescopes.put("esprit", bos))
}

test "a customer can't withdraw another's pick, or change her own telescope's listing" {
  bare = Private("ann", Telescope { nameplate: esprit })
  moved = Private("ann", Telescope { nameplate: Nameplate { ..esprit, pier: "Z-1" } })
  expect is_allowed("ann", current => current.telescopes.put("esprit", bare))
  expect not is_allowed("bo", current => current.telescopes.put("esprit", bare))
  expect not is_allowed("ann", current => current.telescopes.put("esprit", moved))
}
