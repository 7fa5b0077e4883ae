// Each telescope's log of what was picked and fitted.
import calls
import server/backend { Tx, User }
import server/private_rows { Private }
import ../share/stacks { Stack }
import ../share/telescope_records { Deed, Event, Note }
import ./access
import ./account
import ./state { State }

const shown_events = 50

// The newest come first.
export query recent(user: User, db: State, id: Text) -> List<Event> {
  access.recent_events(db, user, id, shown_events)
}

pub fn record(edit db: State, tx: Tx, id: Str, deed: Deed, stack: Stack, note: Note = "") {
  owner = db.telescopes.get(id)?.owner else fail calls.not_found()
  event = Event {
    deed,
    person: account.name_of(db, tx.user_id),
    at: tx.now,
    tags: stack.tags(),
    length: stack.length(),
    note,
  }

  db.events.insert((id, db.events.count_under(id)), Private(owner, event))
}

pub fn erase(edit db: State, id: Str) { _ = db.events.remove_range(:under(id)) }
