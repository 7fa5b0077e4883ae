// These tests break each rule in rules.stet on purpose. The mutations never do, so nothing else
// would notice if a rule were weakened or removed. Each names the rule that it expects to break,
// since a bad change often breaks several.
import ./samples { esprit, loaner, need_of, own, shim, spacer }

const technician = Role.technician.rank()

// Ann has a ring of her own, and has picked the only loaner for her telescope. Bo's has nothing.
fn sample_state() -> State {
  var sample = State {}
  for name in ["ann", "bo", "tom", "uma"] { sample.names.insert(name, name) }
  sample.rings.insert(("ann", 1), Private("ann", spacer(10)))
  sample.rings.insert((ranch, 1), Private(ranch, spacer(10)))
  for owner in ["ann", ranch] { sample.last_numbers.insert(owner, 1) }
  sample.telescopes.insert("esprit", with_pick("ann", loaner(1, spacer(10))))
  sample.telescopes.insert("redcat", bare("bo"))
  sample.events.insert(("esprit", 0), Private("ann", line(:picked, "ann")))
  sample
}

// The same, once this technician has started the job.
fn started_by(technician_id: Str) -> State {
  var started = sample_state()
  started.telescopes.put("esprit", held_by(technician_id))
  started
}

fn line(deed: Deed, person: Str, tags: Str = "L1") -> Event {
  Event { deed, person, at: Moment.epoch(), tags, length: 10, note: "" }
}

fn stack_of(piece: Piece) -> Stack { Stack { need: need_of(10), pieces: [piece] } }

fn bare(owner: Str) -> Private<Telescope> { Private(owner, Telescope { nameplate: esprit }) }

fn with_pick(owner: Str, piece: Piece) -> Private<Telescope> {
  pick = Pick { stack: stack_of(piece), note: "", at: Moment.epoch() }
  Private(owner, Telescope { nameplate: esprit, pick })
}

// Ann's telescope, once this technician holds the job of fitting her pick.
fn held_by(technician_id: Str) -> Private<Telescope> {
  job_holder = JobHolder { id: technician_id, name: technician_id, since: Moment.epoch() }
  Private("ann", Telescope { ..inside(with_pick("ann", loaner(1, spacer(10)))), job_holder })
}

fn with_fitting(owner: Str, piece: Piece) -> Private<Telescope> {
  fitting = Fitting { stack: stack_of(piece), technician: "tom", at: Moment.epoch() }
  Private(owner, Telescope { nameplate: esprit, fitting })
}

// Returns the first rule that this edit breaks, if any. Tom and Uma are the technicians.
fn broken_by(user_id: Str, before: State = sample_state(), make_edit: fn(edit State)) -> Text? {
  role = if user_id is "tom" | "uma" { technician } else { 0 }
  var after = copy before, tx = saved_state.fake_tx(user_id, Moment.epoch(), role)
  make_edit(edit after)
  saved_state.run_rules(before, after, edit tx)
  "{(try tx.broken_rule).text()}"
}

// Replaces Ann's telescope, and adds a line to its history.
fn State.record(edit self, telescope: Private<Telescope>, event: Event) {
  @telescopes.put("esprit", telescope)
  @events.put(("esprit", 1), Private("ann", event))
}

test "only staff can set someone else's name" {
  expect broken_by(each("ann", "tom"), db => db.names.put("ann", "Ann")) is none
  expect broken_by("bo", db => db.names.put("ann", "Ann"))
    == "only staff can set someone else's name"
}

const only_technicians = "only technicians change rings, telescopes and fittings"

test "only technicians list, correct and remove rings" {
  number = each(1, 2)
  expect broken_by("tom", db => db.list_ring(number)) is none
  expect broken_by("ann", db => db.list_ring(number)) == only_technicians
  expect broken_by("ann", db => db.rings.put(("ann", 1), Private("ann", spacer(5))))
    == only_technicians
  expect broken_by("ann", db => db.rings.remove(("ann", 1))) == only_technicians
  expect broken_by("ann", db => db.last_numbers.put("ann", 9)) == only_technicians
}

fn State.list_ring(edit self, number: Int) {
  @rings.put(("ann", number), Private("ann", spacer(5)))
  @last_numbers.put("ann", number)
}

test "a ring's number is never used again" {
  rule = "a ring's number is never used again"
  var emptied = sample_state()
  emptied.rings.remove(("ann", 1))
  expect broken_by("tom", emptied, db => db.list_ring(2)) is none
  expect broken_by("tom", emptied, db => db.list_ring(1)) == rule

  // Each of these would let a later change use a number again.
  covered = "a drawer's last number covers its rings, and never goes down"
  expect broken_by("tom", emptied, db => db.last_numbers.put("ann", 0)) == covered
  expect broken_by("tom", emptied, db => db.last_numbers.remove("ann")) == covered
  expect broken_by("tom", db => db.rings.put(("ann", 2), Private("ann", spacer(5)))) == covered
}

test "a ring never becomes a shim, or a shim a ring" {
  (was, now) = (each(spacer(0.5), shim(0.5)), each(spacer(0.4), shim(0.4)))
  var before = sample_state()
  before.rings.put(("ann", 1), Private("ann", was))
  expect broken_by("tom", before, db => db.rings.put(("ann", 1), Private("ann", now)))
    == if was.is_shim == now.is_shim {
      none
    } else {
      some("a ring never becomes a shim, or a shim a ring")
    }
}

test "a ring is in its owner's drawer" {
  ring = Private("bo", spacer(5))
  expect broken_by("tom", db => db.rings.put(("ann", 1), ring)) == "a ring is in its owner's drawer"
}

test "only technicians list and remove telescopes" {
  expect broken_by("tom", db => db.telescopes.put("new", bare("bo"))) is none
  expect broken_by("bo", db => db.telescopes.put(each("new", "esprit"), bare("bo")))
    == only_technicians
  expect broken_by("ann", db => db.telescopes.remove("esprit")) == only_technicians
}

test "a telescope that has a stack isn't removed" {
  var before = sample_state()
  if each(false, true) {
    before.telescopes.put("esprit", with_fitting("ann", loaner(1, spacer(10))))
  }

  expect broken_by("tom", before, db => db.telescopes.remove("redcat")) is none
  expect broken_by("tom", before, db => db.telescopes.remove("esprit"))
    == "a telescope that has a stack isn't removed"
}

const only_owner = "only a telescope's owner chooses its stack"

test "only its owner picks a stack for a telescope" {
  picked = with_pick("ann", own(1, spacer(10)))
  expect broken_by("ann", db => db.record(picked, line(:picked, "ann", "R1"))) is none
  expect broken_by("bo", db => db.record(picked, line(:picked, "bo", "R1"))) == only_technicians
  expect broken_by("tom", db => db.record(picked, line(:picked, "tom", "R1"))) == only_owner
}

test "a stack has only its owner's rings and loaners, as they're listed" {
  rule = "a stack has only its owner's rings and loaners, as listed"
  (anns_ring, wrong_length) = (own(1, spacer(10)), own(1, spacer(10.1)))
  bos_pick = broken_by("bo", db => {
    db.telescopes.put("redcat", with_pick("bo", anns_ring))
    db.events.put(("redcat", 0), Private("bo", line(:picked, "bo", "R1")))
  })

  anns_line = Event { ..line(:picked, "ann", "R1"), length: 10.1 }
  expect bos_pick == rule
  expect broken_by("ann", db => db.record(with_pick("ann", wrong_length), anns_line)) == rule
}

test "a ring that's in use isn't changed or removed" {
  rule = "a ring that's in use isn't changed or removed"
  expect broken_by("tom", db => db.rings.put((ranch, 1), Private(ranch, spacer(5)))) == rule
  expect broken_by("tom", db => db.rings.remove((ranch, 1))) == rule
}

test "the store won't give a loaner to a second telescope" {
  expect sample_state().telescopes.has_conflict("redcat", with_pick("bo", loaner(1, spacer(10))))
}

test "only technicians fit a stack, and only the one that was picked" {
  picked = with_fitting("ann", loaner(1, spacer(10)))
  other = with_fitting("ann", own(1, spacer(10)))
  before = started_by("tom")
  expect broken_by("tom", before, db => db.record(picked, line(:fitted, "tom"))) is none
  expect broken_by("ann", before, db => db.record(picked, line(:fitted, "ann"))) == only_technicians
  expect broken_by("tom", before, db => db.record(other, line(:fitted, "tom", "R1"))) == only_owner
}

test "a fitting isn't recorded before its job is started" {
  fitted = with_fitting("ann", loaner(1, spacer(10)))
  expect broken_by("tom", db => db.record(fitted, line(:fitted, "tom")))
    == "only a job's holder records its fitting"
}

test "a stack stays until its job's holder ends the job" {
  replaced = with_pick("ann", own(1, spacer(10)))
  job_holder = inside(held_by("tom")).job_holder
  (person, row, event) = each(
    ("ann", bare("ann"), line(:withdrawn, "ann")),
    ("ann", copy replaced, line(:picked, "ann", "R1")),
    (
      "ann",
      Private("ann", Telescope { ..inside(replaced), job_holder }),
      line(:picked, "ann", "R1"),
    ),
    ("uma", bare("ann"), line(:declined, "uma")),
    ("uma", with_pick("ann", loaner(1, spacer(10))), line(:handed_back, "uma")),
    ("uma", with_fitting("ann", loaner(1, spacer(10))), line(:fitted, "uma")),
  )

  expect broken_by(person, started_by("tom"), db => db.record(row, event))
    == "a stack stays until its job's holder ends the job"
}

test "a job is started only by a technician, for himself, and if nobody holds it" {
  expect broken_by("ann", db => db.record(held_by("ann"), line(:started, "ann"))) == true_lines
  expect broken_by("tom", db => db.record(held_by("uma"), line(:started, "tom"))) == true_lines
  expect broken_by("uma", started_by("tom"), db => db.record(held_by("uma"), line(:started, "uma")))
    == true_lines
}

test "a job is taken over only by another technician, for himself" {
  (person, holder) = each(("ann", "ann"), ("tom", "tom"), ("uma", "bo"))
  expect broken_by(
    person,
    started_by("tom"),
    db => db.record(held_by(holder), line(:taken_over, person)),
  ) == true_lines
}

test "a holder who has been demoted can't end his job, even on his own telescope" {
  deed = each(Deed.withdrawn, :declined)
  expect broken_by("ann", started_by("ann"), db => db.record(bare("ann"), line(deed, "ann")))
    == true_lines
}

test "a telescope keeps its owner" {
  expect broken_by("tom", db => db.telescopes.put("esprit", bare("bo")))
    == "a telescope keeps its owner"
}

test "a customer can't withdraw another's pick, or change her own telescope's listing" {
  moved = Private("ann", Telescope { nameplate: Nameplate { ..esprit, pier: "Z-1" } })
  expect broken_by("ann", db => db.record(bare("ann"), line(:withdrawn, "ann"))) is none
  expect broken_by("bo", db => db.record(bare("ann"), line(:withdrawn, "bo"))) == only_technicians
  expect broken_by("ann", db => db.record(moved, line(:withdrawn, "ann"))) == only_technicians
}

test "all but the loaners belong to someone who is listed" {
  rule = "all but the loaners belong to someone who is listed"
  expect broken_by("tom", db => db.names.remove("tom")) is none
  expect broken_by("tom", db => db.names.remove(each("ann", "bo"))) == rule
  expect broken_by("tom", db => db.telescopes.put("new", bare(each("nobody", ranch)))) == rule
}

// Ann picks at the epoch. Her telescope's history has one pick of this age, and 19 newer ones.
fn broken_by_pick_after(age: Duration) -> Text? {
  var before = sample_state()
  for number in 0..20 {
    at = Moment.epoch() - if number == 0 { age } else { 1h }
    before.events.put(("esprit", number), Private("ann", Event { ..line(:picked, "ann"), at }))
  }

  broken_by("ann", before, db => {
    db.telescopes.put("esprit", with_pick("ann", own(1, spacer(10))))
    db.events.put(("esprit", 20), Private("ann", line(:picked, "ann", "R1")))
  })
}

// A pick is dated in the future if the clock has been set back.
test "a pick stops counting exactly 24 hours after it was made" {
  expect broken_by_pick_after(each(24h, 25h)) is none
  expect broken_by_pick_after(each(24h - 1ms, 0s, 0s - 48h))
    == "a telescope takes at most 20 picks in any 24 hours"
}

// ## History

test "a telescope's history goes with it" {
  var before = sample_state()
  before.telescopes.put("esprit", bare("ann"))
  expect broken_by("tom", before, db => db.telescopes.remove("esprit"))
    == "a line of history has a telescope, and the same owner"
}

test "a telescope's history is never rewritten" {
  rule = "a telescope's history is never rewritten"
  expect broken_by("tom", db => db.events.put(("esprit", 0), Private("ann", line(:picked, "tom"))))
    == rule
  expect broken_by("tom", db => db.events.remove(("esprit", 0))) == rule
}

// A deed done properly to Ann's telescope: the state before, who does it, the row after and its
// line.
fn done_properly(deed: Deed) -> (State, Text, Private<Telescope>, Event) {
  var before = if deed is :fitted | :handed_back | :taken_over {
    started_by("tom")
  } else {
    sample_state()
  }

  fitted = with_fitting("ann", loaner(1, spacer(10)))
  if deed is :taken_off { before.telescopes.put("esprit", fitted) }
  match deed {
    :picked => (before, "ann", with_pick("ann", own(1, spacer(10))), line(deed, "ann", "R1"))
    :withdrawn => (before, "ann", bare("ann"), line(deed, "ann"))
    :declined | :taken_off => (before, "tom", bare("ann"), line(deed, "tom"))
    :fitted => (before, "tom", fitted, line(deed, "tom"))
    :started => (before, "tom", held_by("tom"), line(deed, "tom"))
    :taken_over => (before, "uma", held_by("uma"), line(deed, "uma"))
    :handed_back => (before, "tom", with_pick("ann", loaner(1, spacer(10))), line(deed, "tom"))
  }
}

test "each deed leaves its line" {
  (before, person, row, event) = done_properly(each(Deed.all))
  expect broken_by(person, before, db => db.record(row, event)) is none
  expect broken_by(person, before, db => db.telescopes.put("esprit", row))
    == "each change to a stack leaves a line of history"
}

const true_lines = "a new line of history says what was done, by whom and when"

test "a line can't get its deed, its person, its time or its stack wrong" {
  (before, person, row, event) = done_properly(each(Deed.all))
  other_deeds = Deed.all.filter(deed => deed != event.deed).map(deed => Event { ..event, deed })
  other_details = [
    Event { ..event, person: "bo" },
    Event { ..event, at: event.at + 1s },
    Event { ..event, tags: "L2" },
    Event { ..event, length: 11 },
  ]

  for untrue in other_deeds + other_details[..] {
    expect broken_by(person, before, db => db.record(row, untrue)) == true_lines
  }
}

test "a line can't be added for a deed that wasn't done" {
  (person, id) = (each("ann", "bo", "tom"), each("esprit", "redcat", "unlisted"))
  event = Private(each("ann", "bo"), line(each(Deed.all), person))

  // The one true line among these is Ann's picking the same stack again.
  is_true = (person, id, event.owner) == ("ann", "esprit", "ann") and inside(event).deed is :picked
  expect broken_by(person, db => db.events.insert(db.next_line(id), event))
    == if is_true { none } else { some(true_lines) }
}

test "a deed's line can't be another customer's, or be written twice" {
  (before, person, row, event) = done_properly(each(Deed.all))
  (number, owner) = each((1, "bo"), (2, "ann"))
  rule = broken_by(person, before, db => {
    db.record(row, event)
    db.events.put(("esprit", number), Private(owner, event))
  })

  expect rule == true_lines
}

// A scene can't give several lines one time. Their numbers here go past one digit and one byte.
test "one telescope's lines with the same time are filed in the order that they happened" {
  var filed = State {}
  for number in 0..300 {
    filed.events.insert(("esprit", number), Private("ann", line(:picked, "ann")))
  }

  for whose in ["ann", ranch] {
    expect filed.events.all_by(it => it.tags).under((whose, "L1")).reversed().keys()
      == filed.events.all().under("esprit").reversed().keys()
  }
}
