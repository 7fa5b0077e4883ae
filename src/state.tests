// These tests break each rule in `State.rules` on purpose. The mutations never do, so nothing else
// would notice if a rule were weakened or removed.
import ./samples { spacer }
import ./telescopes { esprit }

// Returns whether the rules let `user_id` make this edit, starting from a State in which Ann has
// one ring and one telescope.
fn is_allowed(user_id: Str, role: Int = 0, make_edit: fn(edit State)) -> Bool {
  var before = State {}
  before.rings.insert(("ann", 1), Private("ann", spacer(10)))
  before.telescopes.insert("esprit", Private("ann", Telescope { nameplate: esprit }))
  var after = copy before, tx = saved_state.fake_tx(user_id, Moment.epoch(), role)
  make_edit(edit after)
  saved_state.run_rules(before, after, edit tx)
  tx.broken_rule is none  // It's an Error, whose text() is the rule's message, or else its name.
}

test "only staff can set someone else's name" {
  expect is_allowed("ann", current => current.names.put("ann", "Ann"))
  expect not is_allowed("bo", current => current.names.put("ann", "Ann"))
  expect is_allowed("bo", Role.technician.rank(), current => current.names.put("ann", "Ann"))
}

const technician = Role.technician.rank()

test "only technicians list, correct and remove rings" {
  (number, ring) = (each(1, 2), Private("ann", spacer(5)))
  expect is_allowed("tom", technician, current => current.rings.put(("ann", number), ring))
  expect not is_allowed("ann", current => current.rings.put(("ann", number), ring))
  expect not is_allowed("ann", current => current.rings.remove(("ann", 1)))
}

test "a ring is in its owner's drawer" {
  ring = Private("bo", spacer(5))
  expect not is_allowed("tom", technician, current => current.rings.put(("ann", 2), ring))
}

test "only technicians list and remove telescopes" {
  bos = Private("bo", Telescope { nameplate: esprit })
  expect is_allowed("tom", technician, current => current.telescopes.put("new", bos))
  expect not is_allowed("bo", current => current.telescopes.put(each("new", "esprit"), bos))
  expect not is_allowed("ann", current => current.telescopes.remove("esprit"))
}
