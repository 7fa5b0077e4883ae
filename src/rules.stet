// The rules that every change has to follow. state.tests breaks each of them on purpose.
part of state

pub State is saved_state.Stored {
  keeps_members = true
  keeps_jobs = true
  staff_role = Role.technician.rank()  // The lowest rank for an export that takes `Staff`.

  // This runs after every change, whichever mutation, job or sign-up made it. If a rule is broken,
  // nothing is saved. Each `proved require` shows that no mutation ever tries.
  fn rules(before: State, after: State, edit tx: saved_state.Tx) {
    // A new table won't compile until it's listed here. Give it a rule, or write `name: _`.
    State { names, rings, last_numbers, telescopes, events } = after
    is_technician = tx.role >= Role.technician.rank()

    only_own_name = names.all_changes(before.names, (member_id, _, _) => member_id == tx.user_id)
    tx.guard_rule("only staff can set someone else's name", only_own_name or is_technician)

    only_own_picks = rings.all_changes(before.rings, (_, _, _) => false)
      and last_numbers.all_changes(before.last_numbers, (_, _, _) => false)
      and telescopes.all_changes(
        before.telescopes,
        (_, was, now) => changes_only_own_pick(tx.user_id, was, now),
      )
    kept_roles = tx.keeps_rule(
      "only technicians change rings, telescopes and fittings",
      is_technician or only_own_picks,
    )
    proved require kept_roles

    as_chosen = telescopes.all_changes(
      before.telescopes,
      (_, was, now) => respects_owners_choice(tx.user_id, was, now),
    )
    kept_choice = tx.keeps_rule("only a telescope's owner chooses its stack", as_chosen)
    proved require kept_choice

    are_still =
      telescopes.all_changes(before.telescopes, (_, was, now) => respects_job(tx.user_id, was, now))
    kept_jobs = tx.keeps_rule("a stack stays until its job's holder ends the job", are_still)
    proved require kept_jobs

    by_holder = telescopes.all_changes(before.telescopes, (_, was, now) => {
      fitting_in(now) is none
        or fitting_in(now) == fitting_in(was)
        or job_holder_in(was)?.id == tx.user_id
    })

    kept_fitters = tx.keeps_rule("only a job's holder records its fitting", by_holder)
    proved require kept_fitters

    same_owner = telescopes.all_changes(
      before.telescopes,
      (_, was, now) => was is none or now is none or was?.owner == now?.owner,
    )
    kept_owners = tx.keeps_rule("a telescope keeps its owner", same_owner)
    proved require kept_owners

    // An invariant keeps each drawer's last number at or above any that it has had.
    are_fresh = rings.all_changes(
      before.rings,
      (key, was, _) => was is not none or key.1 > before.last_number(key.0),
    )
    kept_numbers = tx.keeps_rule("a ring's number is never used again", are_fresh)
    proved require kept_numbers

    same_kind = rings.all_changes(before.rings, (_, was, now) => {
      (some(old_row), some(new_row)) = (was, now) else return true
      inside(old_row).is_shim == inside(new_row).is_shim
    })

    kept_kinds = tx.keeps_rule("a ring never becomes a shim, or a shim a ring", same_kind)
    proved require kept_kinds

    left_bare = telescopes.all_changes(
      before.telescopes,
      (_, was, now) => now is not none or (pick_in(was) is none and fitting_in(was) is none),
    )
    kept_bare = tx.keeps_rule("a telescope that has a stack isn't removed", left_bare)
    proved require kept_bare

    only_added =
      events.all_changes(before.events, (key, was, _) => was is none or not telescopes.has(key.0))
    kept_history = tx.keeps_rule("a telescope's history is never rewritten", only_added)
    proved require kept_history

    is_recorded = telescopes.all_changes(before.telescopes, (id, was, now) => {
      (pick_in(now), fitting_in(now), job_holder_in(now))
          == (pick_in(was), fitting_in(was), job_holder_in(was))
        or events.has(before.next_line(id))
    })

    kept_recorded = tx.keeps_rule("each change to a stack leaves a line of history", is_recorded)
    proved require kept_recorded

    are_true = events.all_changes(before.events, (key, was, now) => {
      (none, some(line)) = (was, now) else return true
      (some(old_row), some(new_row)) =
        (before.telescopes.get(key.0), telescopes.get(key.0)) else return false
      key == before.next_line(key.0)
        and line.owner == new_row.owner
        and before.is_signed(inside(line), tx)
        and may_do(inside(line).deed, new_row.owner, tx)
        and tells_of(inside(line), tx.user_id, inside(old_row), inside(new_row))
    })

    kept_true =
      tx.keeps_rule("a new line of history says what was done, by whom and when", are_true)
    proved require kept_true

    // The last two rules give each pick one line, which has the time of its change.
    are_few = events.all_changes(before.events, (key, _, now) => {
      line = now else return true
      inside(line).deed is not :picked or before.has_room_for_pick(key.0, tx.now)
    })

    kept_limit = tx.keeps_rule("a telescope takes at most 20 picks in any 24 hours", are_few)
    proved require kept_limit

    // The unique index in TelescopeIndexes guards this one, in each change and at a start.
    if not tx.skips_proof {
      proved require if before.shares_no_ring() { after.shares_no_ring() }
    }

    // This is the harm that the rule about jobs is there to prevent.
    if not tx.skips_proof {
      proved require after.keeps_pieces_at_piers(before, tx.user_id)
    }
  }

  // These are true of the rows themselves. They run after `rules`, and also on every row at a
  // start, if another release may have saved it. `before` is then empty.
  fn invariants(before: State, after: State, edit checks: saved_state.Checks) {
    State { names, rings, last_numbers, telescopes, events } = after

    in_drawer =
      rings.all_changes(before.rings, (key, _, ring) => ring is none or ring?.owner == key.0)
    kept_drawers = checks.keeps_rule("a ring is in its owner's drawer", in_drawer)
    proved require kept_drawers

    are_counted = rings.all_changes(
      before.rings,
      (key, was, _) => was is not none or key.1 <= after.last_number(key.0),
    )
      and last_numbers.all_changes(before.last_numbers, (owner, _, _) => {
        before.last_number(owner) <= after.last_number(owner)
      })

    kept_counts =
      checks.keeps_rule("a drawer's last number covers its rings, and never goes down", are_counted)
    proved require kept_counts

    are_listed =
      telescopes.all_changes(before.telescopes, (_, was, now) => after.lists_new_stacks(was, now))
    kept_listed =
      checks.keeps_rule("a stack has only its owner's rings and loaners, as listed", are_listed)
    proved require kept_listed

    // This is the same at a start, in a form that the prover can follow to every row.
    checks.guard_rule(
      "a stack has only its owner's rings and loaners, as listed",
      before.telescopes.size() > 0 or after.lists_every_stack(),
    )

    are_free = rings.all_changes(
      before.rings,
      (key, was, _) => was is none or after.telescope_with(key) is none,
    )
    kept_in_use = checks.keeps_rule("a ring that's in use isn't changed or removed", are_free)
    proved require kept_in_use

    // Everyone could see a telescope that was the ranch's.
    have_owners = rings.all_changes(
      before.rings,
      (key, was, _) => was is not none or key.0 == ranch or names.has(key.0),
    )
      and telescopes.all_new_values(
        before.telescopes,
        row => row.owner,
        owner => owner != ranch and names.has(owner),
      )
      and names.all_changes(
        before.names,
        (id, _, name) => name is not none or not after.has_equipment(id),
      )
    kept_people =
      checks.keeps_rule("all but the loaners belong to someone who is listed", have_owners)
    proved require kept_people

    have_telescopes = events.all_changes(
      before.events,
      (key, _, line) => line is none or line?.owner == telescopes.get(key.0)?.owner,
    )
      and telescopes.all_changes(
        before.telescopes,
        (id, was, now) => was is none or was?.owner == now?.owner or events.count_under(id) == 0,
      )
    kept_lines =
      checks.keeps_rule("a line of history has a telescope, and the same owner", have_telescopes)
    proved require kept_lines

    // Those guards are enough to make these true of all the rows, after a start too.
    proved require if before.has_tidy_drawers() and checks.have_passed() {
      after.has_tidy_drawers()
    }

    // A start has `lists_every_stack` in place of this step.
    prove if before.telescopes.size() > 0 and checks.have_passed() {
      after.adds_only_listed(before)
    }

    proved require if before.has_no_foreign_ring() and checks.have_passed() {
      after.has_no_foreign_ring()
    }

    proved require if before.has_no_orphans() and checks.have_passed() { after.has_no_orphans() }
  }
}

// In these, a row is none before it's added, and after it's removed.

fn changes_only_own_pick(user_id: Str, was: Private<Telescope>?, now: Private<Telescope>?) -> Bool {
  (some(old_row), some(new_row)) = (was, now) else return false
  old_row.owner == user_id
    and new_row.owner == user_id
    and inside(new_row).nameplate == inside(old_row).nameplate
    and inside(new_row).fitting == inside(old_row).fitting
}

// Only the owner makes a new pick, and nothing is fitted but the stack that was picked.
fn respects_owners_choice(
  user_id: Str,
  was: Private<Telescope>?,
  now: Private<Telescope>?,
) -> Bool {
  (pick, fitting) = (pick_in(now), fitting_in(now))
  (pick is none or pick == pick_in(was) or now?.owner == user_id)
    and (fitting is none or fitting == fitting_in(was) or fitting?.stack == pick_in(was)?.stack)
}

// A held job keeps its stack, whoever comes to hold it. Only its holder can end it.
fn respects_job(user_id: Str, was: Private<Telescope>?, now: Private<Telescope>?) -> Bool {
  holder = job_holder_in(was) else return true
  is_same_pick = pick_in(now) == pick_in(was)
  if job_holder_in(now) is not none { return is_same_pick }
  holder.id == user_id and (is_same_pick or pick_in(now) is none)
}

// A stack that the telescope already had needs no testing, since its rings can't have changed.
fn State.lists_new_stacks(self, was: Private<Telescope>?, now: Private<Telescope>?) -> Bool {
  stored = now else return true
  @lists_if_new(was, stored.owner, pick_in(now)?.stack)
    and @lists_if_new(was, stored.owner, fitting_in(now)?.stack)
}

fn State.lists_if_new(self, was: Private<Telescope>?, owner: Str, stack: Stack?) -> Bool {
  found = stack else return true
  (was?.owner == owner and (stack == pick_in(was)?.stack or stack == fitting_in(was)?.stack))
    or found.pieces.all(piece => @is_listed(owner, piece))
}

fn State.lists_every_stack(self) -> Bool {
  claim if result { @has_no_foreign_ring() }

  for row in @telescopes.all() {
    invariant every id: Text {
      if @telescopes.row(id) is some(stored) {
        _rest.rows_left().get(id) is not none or @lists_all(stored)
      }
    }

    if not @lists_new_stacks(none, row.value()) { return false }
  }

  true
}

pub fn State.is_listed(self, customer: Str, piece: Piece) -> Bool {
  @rings.get(ring_key(customer, piece.tag)) is some(stored) and inside(stored) == piece.ring
}

fn State.last_number(self, owner: Str) -> Int { @last_numbers.get(owner) else 0 }

fn pick_in(row: Private<Telescope>?) -> Pick? { inside(try row).pick }
fn fitting_in(row: Private<Telescope>?) -> Fitting? { inside(try row).fitting }
fn job_holder_in(row: Private<Telescope>?) -> JobHolder? { inside(try row).job_holder }

// A claim in main.stet keeps anything but the rules and invariants from using this.
fn inside<T>(stored: Private<T>) -> read T {
  stored.read(private_rows.read_as(stored.owner)) else panic("an owner can read their own row")
}
