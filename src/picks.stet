// A customer picks a stack, which reserves its pieces until a technician gets to it.
import calls { Seen }
import server/backend { Tx, User }
import server/private_rows { Private }
import ../share/stacks { Piece, Stack }
import ../share/telescope_records { Note, Pick }
import ./access
import ./history
import ./state { includes, max_picks, pick_window, ring_key, RingKey, State, Telescope }

// This takes the place of any stack that's waiting, which is `replaced`.
// allow(mass-assignment): the stack's pieces have to equal those that are listed.
export mutation pick(
  user: User,
  edit db: State,
  edit tx: Tx,
  id: Text,
  replaced: Seen<Pick?>,
  stack: Stack,
  note: Note,
) {
  telescope = access.own_telescope(db, user, id)
  check_nobody_is_fitting(telescope)
  check_limit(db, user, id, tx.now)
  replaced.check_unchanged(telescope.pick)
  if telescope.fitting is some(fitting) and fitting.stack.is_same_as(stack) {
    fail calls.invalid("That stack is already fitted.")
  }

  reserve(edit db, user, id, Pick { stack, note, at: tx.now })
  history.record(edit db, tx, id, :picked, stack, note)
}

fn reserve(edit db: State, user: User, id: Text, picked: Pick) {
  claim if old db.shares_no_ring() { db.shares_no_ring() }
  claim if succeeds { db.adds_only_listed(old db) }

  telescope = access.own_telescope(db, user, id)
  check_pieces(db, user, id, picked.stack)

  // No other telescope has any of these pieces.
  prove if db.shares_no_ring() {
    every key: RingKey {
      every other: Text {
        if includes(picked.stack.pieces, user.id, key) and db.telescope_has(other, key) {
          other == id
        }
      }
    }
  }

  spec before = db
  db.telescopes.put(id, Private(user.id, Telescope { ..telescope, pick: picked }))

  // They're the only pieces that any telescope has gained.
  prove every key: RingKey {
    if db.telescope_has(id, key) {
      before.telescope_has(id, key) or includes(picked.stack.pieces, user.id, key)
    }
  }

  prove every key: RingKey {
    every other: Text {
      other == id or db.telescope_has(other, key) == before.telescope_has(other, key)
    }
  }
}

// allow(mass-assignment): the pick that was seen is only compared.
export mutation withdraw(user: User, edit db: State, edit tx: Tx, id: Text, seen: Seen<Pick?>) {
  claim if old db.shares_no_ring() { db.shares_no_ring() }

  telescope = access.own_telescope(db, user, id)
  check_nobody_is_fitting(telescope)
  history.record(edit db, tx, id, :withdrawn, still_waiting(telescope, seen).stack)
  db.telescopes.put(id, Private(user.id, Telescope { ..telescope, pick: none }))

  // No telescope has gained a piece.
  prove every key: RingKey {
    every other: Text {
      if db.telescope_has(other, key) { (old db).telescope_has(other, key) }
    }
  }
}

// Returns the telescope's pick, if it's still the one that was on the screen.
pub fn still_waiting(telescope: Telescope, seen: Seen<Pick?>) -> Pick {
  claim succeeds == (telescope.pick is not none and telescope.pick == seen.value)
  claim if succeeds { telescope.pick == result }

  waiting = telescope.pick else fail calls.invalid(
    "That stack is no longer waiting. It has been fitted, declined or withdrawn."
  )
  seen.check_unchanged(
    waiting,
    message: "A different stack has been picked since. Look at that one first.",
  )
  waiting
}

pub fn check_nobody_is_fitting(telescope: Telescope) {
  claim succeeds == (telescope.job_holder is none)

  if telescope.job_holder is some(holder) {
    fail calls.invalid("{holder.name} is already fitting a stack to this telescope.")
  }
}

fn check_limit(db: State, user: User, id: Str, now: Moment) {
  oldest = copy db.latest_picks(id).get(max_picks - 1) else return
  again = access.event(db, user, oldest).at + pick_window
  if again <= now { return }

  // Only the page knows her time zone, so it rewrites the last word.
  why = "A telescope takes at most {max_picks} picks in 24 hours. You can pick again at {again}."
  fail calls.invalid(why).with_code("pick-limit")
}

// A stack comes from the browser, so it may be out of date or made up.
fn check_pieces(db: State, user: User, id: Str, stack: Stack) {
  claim if succeeds {
    every piece in stack.pieces {
      db.is_listed(user.id, piece) and db.is_free_for(id, ring_key(user.id, piece.tag))
    }
  }

  for piece in stack.pieces {
    listed = access.tagged_ring(db, user, piece.tag)
    if listed is none or not db.is_free_for(id, ring_key(user.id, piece.tag)) {
      fail calls.invalid("{piece.tag.label()} is no longer free. Pick another stack.")
    }

    if listed != piece.ring {
      fail calls.invalid("{piece.tag.label()} has been corrected since you searched. Pick again.")
    }
  }
}
