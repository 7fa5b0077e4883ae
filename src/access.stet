// Who may see and do what. Queries and mutations get their rows from these functions, and don't
// test the user themselves. Those that are only for technicians take `Staff`.
import calls
import server/backend { Staff, Tx, User }
import server/private_rows { Private }
import ../share/rings { ranch, Ring, Tag }
import ../share/stacks { has_no_repeats, Piece }
import ../share/telescope_records { Event }
import ./roles { Role }
import ./state { ring_key, RingKey, State, tag_of, Telescope }

pub fn is_technician(user: User) -> Bool { user.role >= Role.technician.rank() }

// Looks inside a private row, or returns none if it's another customer's.
pub fn open<T>(user: User, stored: Private<T>) -> read T? {
  from stored

  claim (result is not none)
    == (stored.owner == user.id or stored.owner == ranch or user.role >= Role.technician.rank())

  if not may_see(user, stored.owner) { return none }
  stored.read(private_rows.read_as(stored.owner))
}

fn may_see(user: User, owner: Str) -> Bool {
  owner == user.id or owner == ranch or is_technician(user)
}

// The rings and shims of a customer or of the ranch, in the order of their numbers.
pub fn drawer(db: State, user: User, owner: Str) -> Map<Tag, Ring> {
  claim if succeeds {
    every tag, ring in result {
      tag.is_loaner == (owner == ranch) and db.ring_at((owner, tag.number)) == ring
    }
  }

  claim if succeeds {
    every number: Int {
      db.rings.row((owner, number)) is none or result.has(Tag { is_loaner: owner == ranch, number })
    }
  }

  if not may_see(user, owner) { fail calls.not_found() }
  var found = Map<Tag, Ring>()
  for row in db.rings.all().under(owner) {
    invariant every number: Int {
      db.rings.row((owner, number)) is none
        or _rest.rows_left().get((owner, number)) is not none
        or found.has(Tag { is_loaner: owner == ranch, number })
    }

    ring = open(user, row.value()) else fail calls.not_found()
    found[Tag { is_loaner: owner == ranch, number: row.key().1 }] = ring
  }

  found
}

// One of the user's own rings, or a loaner.
pub fn tagged_ring(db: State, user: User, tag: Tag) -> Ring? {
  stored = try db.rings.get(ring_key(user.id, tag))
  open(user, stored)
}

pub fn ring_to_change(db: State, staff: Staff, key: RingKey) -> Ring {
  stored = db.rings.get(key) else fail calls.not_found("That ring or shim is no longer listed.")
  ring = copy open(User.of_staff(staff), stored) else fail calls.not_found()
  if db.telescope_with(key) is not none {
    fail calls.invalid(
      "That {ring.noun()} is in use. Decline its stack or take it off the telescope first."
    )
  }

  ring
}

pub fn check_is_customer(db: State, id: Str) {
  if id == ranch or not db.names.has(id) { fail calls.not_found("There's no such customer.") }
}

// Returns its owner's id and a telescope. Another customer's looks like one that doesn't exist.
pub fn find_telescope(db: State, user: User, id: Str) -> (Text, Telescope)? {
  stored = try db.telescopes.get(id)
  (stored.owner, try open(user, stored))
}

pub fn telescope(db: State, user: User, id: Str) -> (Text, Telescope) {
  find_telescope(db, user, id) else fail calls.not_found("There's no such telescope.")
}

pub fn own_telescope(db: State, user: User, id: Str) -> Telescope {
  (owner, found) = telescope(db, user, id)
  if owner != user.id {
    fail calls.forbidden("Only its owner chooses a telescope's stack.")
  }

  found
}

pub fn holds_job(user: User, telescope: Telescope) -> Bool { telescope.job_holder?.id == user.id }

pub fn check_holds_job(tx: Tx, telescope: Telescope) {
  claim succeeds == (telescope.job_holder?.id == tx.user_id)

  holder = telescope.job_holder else fail calls.invalid("You haven't started this job.")
  if holder.id != tx.user_id { fail calls.invalid("{holder.name} holds this job.") }
}

pub fn check_may_take_over(tx: Tx, telescope: Telescope, named_id: Str) {
  claim succeeds == (telescope.job_holder?.id == named_id and named_id != tx.user_id)

  holder = telescope.job_holder else fail calls.invalid("That job has been handed back since.")
  if holder.id == tx.user_id { fail calls.invalid("You already hold this job.") }
  if holder.id != named_id {
    fail calls.invalid("{holder.name} has taken this job since.")
  }
}

pub fn event(db: State, user: User, key: (Text, Int)) -> Event {
  stored = db.events.get(key) else fail calls.not_found()
  open(user, stored) else fail calls.not_found()
}

// The newest come first.
pub fn recent_events(db: State, user: User, id: Str, count: Size) -> List<Event> {
  _ = telescope(db, user, id)
  db.events.all().under(id).reversed().limit(count).values().filter_map(it => copy open(user, it))
}

// This is none if the drawer has no such ring.
pub fn listed_ring(db: State, user: User, key: RingKey) -> Ring? {
  if not may_see(user, key.0) { fail calls.not_found() }
  open(user, try db.rings.get(key))
}

// The latest lines that name a ring, with their keys. The newest come first.
pub fn ring_events(
  db: State,
  user: User,
  ring: RingKey,
  count: Size,
) -> List<((Text, Int), Event)> {
  claim if succeeds {
    every (key, found) in result { db.names_ring(key, ring) and db.event_at(key) == found }
  }

  latest = db.events.all_by(it => it.tags).under(filed_under(user, ring)).reversed().limit(count)
  latest.to_list().map(((key, stored)) => {
    found = copy open(user, stored) else fail calls.not_found()
    if not found.labels().has(tag_of(ring).label())
        or ring_key(stored.owner, tag_of(ring)) != ring {
      panic("a line is only filed under the rings that it names")
    }

    (key, found)
  })
}

pub fn ring_fittings(db: State, user: User, ring: RingKey) -> Int {
  db.events.count_by(it => it.fitted_tags, filed_under(user, ring))
}

// Of a loaner's lines, a customer gets only those on her own telescopes.
fn filed_under(user: User, ring: RingKey) -> (Text, Text) {
  claim if succeeds and not is_technician(user) { result.0 == user.id }

  if not may_see(user, ring.0) { fail calls.not_found() }
  (if is_technician(user) { ring.0 } else { user.id }, tag_of(ring).label())
}

// The ids of the telescopes that wait for a stack to be fitted, with the longest wait first.
pub fn work_queue(db: State, _: Staff) -> List<Text> {
  db.telescopes.all_by(it => it.waiting_since).keys()
}

// The pieces that may go on a telescope, which are those of its owner's and of the loaners
// that no other telescope has. Those that are fitted to it come first, and then those that are
// reserved for it, so that none is swapped for its twin.
pub fn usable_pieces(db: State, user: User, id: Str) -> List<Piece> {
  claim if succeeds {
    db.gives_only_usable(id, result) and db.gives_all_usable(id, result)
  }

  claim if succeeds { has_no_repeats(result) }

  (customer, found) = telescope(db, user, id)
  if customer == ranch {
    panic("an invariant keeps the ranch from owning a telescope")
  }

  var usable = free_pieces(db, user, id, customer) + free_pieces(db, user, id, ranch)
  usable.sort_by(piece => {
    (not found.has_fitted(piece.tag), db.telescope_with(ring_key(customer, piece.tag)) is none)
  })

  usable
}

// The pieces in one drawer that no other telescope has.
fn free_pieces(db: State, user: User, id: Str, owner: Str) -> List<Piece> {
  claim if succeeds {
    every piece in result {
      piece.tag.is_loaner == (owner == ranch)
        and db.offers(id, (owner, piece.tag.number), piece.ring)
    }
  }

  claim if succeeds {
    every tag: Tag {
      every ring: Ring {
        if tag.is_loaner == (owner == ranch) and db.offers(id, (owner, tag.number), ring) {
          result.has(Piece { tag, ring })
        }
      }
    }
  }

  claim if succeeds { has_no_repeats(result) }

  var free = List<Piece>()
  listed = drawer(db, user, owner)
  for tag, ring in listed {
    invariant has_no_repeats(free) and every piece in free { not _rest.has(piece.tag) }

    if db.is_free_for(id, (owner, tag.number)) { free.push(Piece { tag, ring }) }
  }

  free
}
