// The rules that every change has to follow. state.tests breaks each of them on purpose.
part of state

pub State is saved_state.Stored {
  keeps_members = true
  keeps_jobs = true
  staff_role = Role.technician.rank()  // The lowest rank for an export that takes `Staff`.

  // This runs after every change, whichever mutation, job or sign-up made it. If a rule is broken,
  // nothing is saved.
  fn rules(before: State, after: State, edit tx: saved_state.Tx) {
    // A new table won't compile until it's listed here. Give it a rule, or write `name: _`.
    State { names, rings, last_numbers: _, telescopes, events } = after

    only_own_name = names.all_changes(before.names, (member_id, _, _) => member_id == tx.user_id)
    tx.guard_rule(
      "only staff can set someone else's name",
      only_own_name or tx.role >= Role.technician.rank(),
    )

    is_technician = tx.role >= Role.technician.rank()
    only_technicians = rings.all_changes(before.rings, (_, _, _) => is_technician)
    tx.guard_rule("only technicians list, correct and remove rings", only_technicians)

    in_owners_drawer =
      rings.all_changes(before.rings, (key, _, ring) => { ring is none or ring?.owner == key.0 })
    tx.guard_rule("a ring is in its owner's drawer", in_owners_drawer)

    listed_by_technicians = telescopes.all_changes(before.telescopes, (_, old_row, new_row) => {
      is_technician or old_row?.owner == new_row?.owner
    })

    tx.guard_rule("only technicians list and remove telescopes", listed_by_technicians)

    picked_by_owners = telescopes.all_changes(before.telescopes, (_, old_row, new_row) => {
      pick_in(new_row) is none
        or pick_in(new_row) == pick_in(old_row)
        or new_row?.owner == tx.user_id
    })

    tx.guard_rule("only its owner picks a stack for a telescope", picked_by_owners)

    fitted_by_technicians = telescopes.all_changes(before.telescopes, (_, old_row, new_row) => {
      is_technician or fitting_in(new_row) == fitting_in(old_row)
    })

    tx.guard_rule("only technicians fit a stack or take one off", fitted_by_technicians)

    fitted_as_picked = telescopes.all_changes(before.telescopes, (_, old_row, new_row) => {
      fitting = fitting_in(new_row) else return true
      fitting == fitting_in(old_row) or fitting.stack == pick_in(old_row)?.stack
    })

    tx.guard_rule("nothing is fitted but the stack that was picked", fitted_as_picked)

    history_stays = events.all_changes(before.events, (key, old_event, _) => {
      old_event is none or not telescopes.has(key.0)
    })

    tx.guard_rule("a telescope's history is never rewritten", history_stays)
  }

  // These run after every change too, and on all the rows when a new release starts.
  fn invariants(before: State, after: State, edit checks: saved_state.Checks) {
    State { rings, telescopes, .. } = after

    are_listed = telescopes.all_changes(before.telescopes, (_, _, new_row) => {
      stored = new_row else return true
      inside(stored).held_pieces().all(piece => after.is_listed(stored.owner, piece))
    })

    checks.guard_rule(
      "a stack has only its owner's rings and loaners, as they're listed",
      are_listed,
    )

    held_rings_stay = rings.all_changes(before.rings, (key, old_ring, _) => {
      old_ring is none or after.holder_of(key) is none
    })

    checks.guard_rule("a ring that's in use isn't changed or removed", held_rings_stay)
  }
}

fn State.is_listed(self, customer: Str, piece: Piece) -> Bool {
  @rings.get(ring_key(customer, piece.tag)) is some(stored) and inside(stored) == piece.ring
}

fn pick_in(row: Private<Telescope>?) -> Pick? { inside(try row).pick }
fn fitting_in(row: Private<Telescope>?) -> Fitting? { inside(try row).fitting }

// A claim in main.stet keeps anything but the rules from using this.
fn inside<T>(stored: Private<T>) -> read T {
  stored.read(private_rows.read_as(stored.owner)) else panic("an owner can read their own row")
}
