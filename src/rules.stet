// The rules that every change has to follow. state.tests breaks each of them on purpose.
part of state

pub State is saved_state.Stored {
  keeps_members = true
  keeps_jobs = true
  staff_role = Role.technician.rank()  // The lowest rank for an export that takes `Staff`.

  // This runs after every change, whichever mutation, job or sign-up made it. If a rule is broken,
  // nothing is saved. Each `proved require` shows that no mutation ever tries.
  fn rules(before: State, after: State, edit tx: saved_state.Tx) {
    // A new table won't compile until it's listed here. Give it a rule, or write `name: _`.
    State { names, rings, last_numbers, telescopes, events } = after
    is_technician = tx.role >= Role.technician.rank()

    only_own_name = names.all_changes(before.names, (member_id, _, _) => member_id == tx.user_id)
    tx.guard_rule("only staff can set someone else's name", only_own_name or is_technician)

    only_own_picks = rings.all_changes(before.rings, (_, _, _) => false)
      and last_numbers.all_changes(before.last_numbers, (_, _, _) => false)
      and telescopes.all_changes(
        before.telescopes,
        (_, was, now) => changes_only_own_pick(tx.user_id, was, now),
      )
    kept_roles = tx.keeps_rule(
      "only technicians change rings, telescopes and fittings",
      is_technician or only_own_picks,
    )
    proved require kept_roles

    as_chosen = telescopes.all_changes(
      before.telescopes,
      (_, was, now) => respects_owners_choice(tx.user_id, was, now),
    )
    kept_choice = tx.keeps_rule("only a telescope's owner chooses its stack", as_chosen)
    proved require kept_choice

    in_drawer =
      rings.all_changes(before.rings, (key, _, ring) => ring is none or ring?.owner == key.0)
    kept_drawers = tx.keeps_rule("a ring is in its owner's drawer", in_drawer)
    proved require kept_drawers

    same_owner = telescopes.all_changes(
      before.telescopes,
      (_, was, now) => was is none or now is none or was?.owner == now?.owner,
    )
    kept_owners = tx.keeps_rule("a telescope keeps its owner", same_owner)
    proved require kept_owners

    // A new ring's number is above its drawer's last, which then covers it and never goes down.
    are_fresh = rings.all_changes(before.rings, (key, was, _) => {
      was is not none or before.last_number(key.0) < key.1 <= after.last_number(key.0)
    })
      and last_numbers.all_changes(before.last_numbers, (owner, _, _) => {
        before.last_number(owner) <= after.last_number(owner)
      })

    kept_numbers = tx.keeps_rule("a ring's number is never used again", are_fresh)
    proved require kept_numbers

    left_bare = telescopes.all_changes(
      before.telescopes,
      (_, was, now) => now is not none or (pick_in(was) is none and fitting_in(was) is none),
    )
    kept_bare = tx.keeps_rule("a telescope that has a stack isn't removed", left_bare)
    proved require kept_bare

    are_listed =
      telescopes.all_changes(before.telescopes, (_, was, now) => after.lists_new_pick(was, now))
    kept_listed =
      tx.keeps_rule("a stack has only its owner's rings and loaners, as listed", are_listed)
    proved require kept_listed

    are_free =
      rings.all_changes(before.rings, (key, was, _) => was is none or after.holder_of(key) is none)
    kept_held = tx.keeps_rule("a ring that's in use isn't changed or removed", are_free)
    proved require kept_held

    only_added =
      events.all_changes(before.events, (key, was, _) => was is none or not telescopes.has(key.0))
    kept_history = tx.keeps_rule("a telescope's history is never rewritten", only_added)
    proved require kept_history

    is_recorded = telescopes.all_changes(before.telescopes, (id, was, now) => {
      (pick_in(now), fitting_in(now)) == (pick_in(was), fitting_in(was))
        or events.has(before.next_line(id))
    })

    kept_recorded = tx.keeps_rule("each change to a stack leaves a line of history", is_recorded)
    proved require kept_recorded

    are_true = events.all_changes(before.events, (key, was, now) => {
      (none, some(line)) = (was, now) else return true
      (some(old_row), some(new_row)) =
        (before.telescopes.get(key.0), telescopes.get(key.0)) else return false
      key == before.next_line(key.0)
        and line.owner == new_row.owner
        and before.is_signed(inside(line), tx)
        and may_do(inside(line).deed, new_row.owner, tx)
        and tells_of(inside(line), inside(old_row), inside(new_row))
    })

    kept_true =
      tx.keeps_rule("a new line of history says what was done, by whom and when", are_true)
    proved require kept_true

    // The unique index in TelescopeIndexes guards this one, in each change and at a start.
    if not tx.skips_proof {
      proved require if before.shares_no_ring() { after.shares_no_ring() }
    }
  }
}

// No ring is fitted to or reserved for two telescopes.
pub spec fn State.shares_no_ring(self) -> Bool {
  opaque
  every key: RingKey {
    every a: Text {
      every b: Text {
        if @holds(a, key) and @holds(b, key) { a == b }
      }
    }
  }
}

pub proof fn new_state_shares_no_ring() { claim State {}.shares_no_ring() }

pub spec fn State.holds(self, id: Text, key: RingKey) -> Bool {
  @telescopes.row(id) is some(stored) and has_ring(stored, key)
}

// A telescope may have a ring from its owner's drawer or the ranch's. Who is asking makes no
// difference.
pub spec fn State.may_use(self, id: Text, tag: Tag, ring: Ring) -> Bool {
  @telescopes.row(id) is some(stored) and @offers(id, ring_key(stored.owner, tag), ring)
}

pub spec fn State.gives_only_usable(self, id: Text, rings: [Piece]) -> Bool {
  every piece in rings { @may_use(id, piece.tag, piece.ring) }
}

// No telescope is the ranch's. If one were, a loaner would have two tags.
pub spec fn State.gives_all_usable(self, id: Text, rings: [Piece]) -> Bool {
  @telescopes.row(id)?.owner == ranch or every tag: Tag {
    every ring: Ring {
      if @may_use(id, tag, ring) { rings.has(Piece { tag, ring }) }
    }
  }
}

// The ring is listed just like this, and no other telescope has it.
pub spec fn State.offers(self, id: Text, key: RingKey, ring: Ring) -> Bool {
  opaque
  @ring_at(key) == ring and every other: Text { other == id or not @holds(other, key) }
}

pub spec fn State.ring_at(self, key: RingKey) -> Ring? { inside(try @rings.row(key)) }

spec fn has_ring(stored: Private<Telescope>, key: RingKey) -> Bool {
  (inside(stored).fitting is some(fitting) and includes(fitting.stack.pieces, stored.owner, key))
    or (inside(stored).pick is some(pick) and includes(pick.stack.pieces, stored.owner, key))
}

pub spec fn includes(pieces: [Piece], customer: Str, key: RingKey) -> Bool {
  any piece in pieces { ring_key(customer, piece.tag) == key }
}

// In these, a row is none before it's added, and after it's removed.

fn changes_only_own_pick(user_id: Str, was: Private<Telescope>?, now: Private<Telescope>?) -> Bool {
  (some(old_row), some(new_row)) = (was, now) else return false
  old_row.owner == user_id
    and new_row.owner == user_id
    and inside(new_row).nameplate == inside(old_row).nameplate
    and inside(new_row).fitting == inside(old_row).fitting
}

// Only the owner makes a new pick, and nothing is fitted but the stack that was picked.
fn respects_owners_choice(
  user_id: Str,
  was: Private<Telescope>?,
  now: Private<Telescope>?,
) -> Bool {
  (pick, fitting) = (pick_in(now), fitting_in(now))
  (pick is none or pick == pick_in(was) or now?.owner == user_id)
    and (fitting is none or fitting == fitting_in(was) or fitting?.stack == pick_in(was)?.stack)
}

// Only a new pick needs testing. Its rings can't change after that, and every fitting was a pick.
fn State.lists_new_pick(self, was: Private<Telescope>?, now: Private<Telescope>?) -> Bool {
  (some(stored), some(pick)) = (now, pick_in(now)) else return true
  pick_in(now) == pick_in(was) or pick.stack.pieces.all(piece => @is_listed(stored.owner, piece))
}

pub fn State.is_listed(self, customer: Str, piece: Piece) -> Bool {
  @rings.get(ring_key(customer, piece.tag)) is some(stored) and inside(stored) == piece.ring
}

fn State.last_number(self, owner: Str) -> Int { @last_numbers.get(owner) else 0 }

fn pick_in(row: Private<Telescope>?) -> Pick? { inside(try row).pick }
fn fitting_in(row: Private<Telescope>?) -> Fitting? { inside(try row).fitting }

// ## History

fn State.next_line(self, id: Str) -> (Text, Int) { (id, @events.count_under(id)) }

fn State.is_signed(self, event: Event, tx: saved_state.Tx) -> Bool {
  event.at == tx.now and event.person == (@names.get(tx.user_id) else "")
}

fn may_do(deed: Deed, owner: Str, tx: saved_state.Tx) -> Bool {
  match deed {
    :picked | :withdrawn => tx.user_id == owner
    :declined | :fitted | :taken_off => tx.role >= Role.technician.rank()
  }
}

// Whether a line names the right stack, and its deed is all that happened to the telescope.
fn tells_of(event: Event, was: Telescope, now: Telescope) -> Bool {
  stack = stack_for(event.deed, was, now) else return false
  expected = match event.deed {
    :picked => Telescope { ..was, pick: Pick { stack, note: event.note, at: event.at } }
    :withdrawn | :declined => Telescope { ..was, pick: none }
    :fitted => Telescope {
      ..was,
      pick: none,
      fitting: Fitting { stack, technician: event.person, at: event.at },
    }
    :taken_off => Telescope { ..was, fitting: none }
  }

  now == expected and event.tags == stack.tags() and event.length == stack.length()
}

fn stack_for(deed: Deed, was: Telescope, now: Telescope) -> Stack? {
  match deed {
    :picked => now.pick?.stack
    :withdrawn | :declined | :fitted => was.pick?.stack
    :taken_off => was.fitting?.stack
  }
}

// ## Private rows

// A claim in main.stet keeps anything but the rules from using this.
fn inside<T>(stored: Private<T>) -> read T {
  stored.read(private_rows.read_as(stored.owner)) else panic("an owner can read their own row")
}
