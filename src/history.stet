// Each telescope's history of what was picked and fitted, and each ring's or shim's, which is made
// of the telescopes' lines that name it.
import calls
import server/backend { Tx, User }
import server/private_rows { Private }
import ../share/rings { Ring }
import ../share/stacks { Stack }
import ../share/telescope_records { Deed, Event, Nameplate, Note }
import ./access
import ./account
import ./state { RingKey, State }

const shown_events = 50
const shown_ring_events = 20

// The newest come first.
export query recent(user: User, db: State, id: Text) -> List<Event> {
  access.recent_events(db, user, id, shown_events)
}

pub data RingLine { event: Event, telescope_id: Text, nameplate: Nameplate }

// `fittings` counts those that are older than the lines too.
pub data RingHistory { ring: Ring, fittings: Int, lines: List<RingLine> }

// With no `owner`, the ring or shim is in the user's own drawer. This is none once it's removed.
export query of_ring(user: User, db: State, owner: Text?, number: Int) -> RingHistory? {
  claim if succeeds and result is some(found) {
    every line in found.lines {
      any place: Int {
        db.names_ring((line.telescope_id, place), (owner else user.id, number))
          and db.event_at((line.telescope_id, place)) == line.event
      }
    }
  }

  ring_key: RingKey = (owner else user.id, number)
  ring = try access.listed_ring(db, user, ring_key)
  lines = access.ring_events(db, user, ring_key, shown_ring_events).map(((key, event)) => RingLine {
    event,
    telescope_id: key.0,
    nameplate: access.telescope(db, user, key.0).1.nameplate,
  })

  RingHistory { ring, fittings: access.ring_fittings(db, user, ring_key), lines }
}

pub fn record(edit db: State, tx: Tx, id: Str, deed: Deed, stack: Stack, note: Note = "") {
  owner = db.telescopes.get(id)?.owner else fail calls.not_found()
  event = Event {
    deed,
    person: account.name_of(db, tx.user_id),
    at: tx.now,
    tags: stack.tags(),
    length: stack.length(),
    note,
  }

  db.events.insert((id, db.events.count_under(id)), Private(owner, event))
}

pub fn erase(edit db: State, id: Str) { _ = db.events.remove_range(:under(id)) }
