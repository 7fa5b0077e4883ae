// A customer picks a stack, which reserves its rings until a technician gets to it.
import calls { Seen }
import server/backend { Tx, User }
import server/private_rows { Private }
import ../share/stacks { Piece, Stack }
import ../share/telescope_records { Note, Pick }
import ./access
import ./history
import ./state { State, Telescope }

// This takes the place of any stack that's waiting, which is `replaced`.
// allow(mass-assignment): the stack's rings have to equal those that are listed.
export mutation pick(
  user: User,
  edit db: State,
  edit tx: Tx,
  id: Text,
  replaced: Seen<Pick?>,
  stack: Stack,
  note: Note,
) {
  telescope = access.own_telescope(db, user, id)
  replaced.check_unchanged(telescope.pick)
  if telescope.fitting?.stack.pieces == stack.pieces {
    fail calls.invalid("That stack is already fitted.")
  }

  check_usable(stack, access.usable_rings(db, user, id))
  db.telescopes.put(id, Private(user.id, Telescope {
    ..telescope,
    pick: Pick { stack, note, at: tx.now },
  }))

  history.record(edit db, tx, id, :picked, stack, note)
}

// allow(mass-assignment): the pick that was seen is only compared.
export mutation withdraw(user: User, edit db: State, edit tx: Tx, id: Text, seen: Seen<Pick>) {
  telescope = access.own_telescope(db, user, id)
  history.record(edit db, tx, id, :withdrawn, still_waiting(telescope, seen).stack)
  db.telescopes.put(id, Private(user.id, Telescope { ..telescope, pick: none }))
}

// Returns the telescope's pick, if it's still the one that was on the screen.
pub fn still_waiting(telescope: Telescope, seen: Seen<Pick>) -> Pick {
  waiting = telescope.pick else fail calls.invalid(
    "That stack is no longer waiting. It has been fitted, declined or withdrawn."
  )
  seen.check_unchanged(
    waiting,
    message: "A different stack has been picked since. Look at that one first.",
  )
  waiting
}

// A stack comes from the browser, so it may be out of date or made up.
fn check_usable(stack: Stack, usable: [Piece]) {
  claim succeeds == (every piece in stack.pieces {
    any free in usable { free.tag == piece.tag and free.ring == piece.ring }
  })

  for piece in stack.pieces {
    if usable.any(free => free.tag == piece.tag and free.ring == piece.ring) { continue }
    is_corrected = usable.any(free => free.tag == piece.tag)
    problem = if is_corrected {
      "has been corrected since you searched"
    } else {
      "is no longer free"
    }

    fail calls.invalid("{piece.tag.label()} {problem}. Pick another stack.")
  }
}
