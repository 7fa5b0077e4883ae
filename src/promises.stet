// What's proved of the saved rows, in definitions that never run. rules.stet and the search's
// claims use them.
part of state

// ## Of all the rows

// Each ring is in its owner's drawer, under a number that the drawer won't give out again.
spec fn State.has_tidy_drawers(self) -> Bool {
  every key: RingKey {
    if @rings.row(key) is some(ring) { ring.owner == key.0 and key.1 <= @last_number(key.0) }
  }
}

// Each ring on a telescope, or reserved for it, is listed as its owner's or the ranch's.
spec fn State.has_no_foreign_ring(self) -> Bool {
  every id: Text {
    if @telescopes.row(id) is some(stored) { @lists_all(stored) }
  }
}

spec fn State.lists_all(self, stored: Private<Telescope>) -> Bool {
  every piece: Piece {
    if has_piece(stored, piece) { @ring_at(ring_key(stored.owner, piece.tag)) == piece.ring }
  }
}

spec fn has_piece(stored: Private<Telescope>, piece: Piece) -> Bool {
  (inside(stored).fitting is some(fitting) and fitting.stack.pieces.has(piece))
    or (inside(stored).pick is some(pick) and pick.stack.pieces.has(piece))
}

// Each ring that a telescope has after a change is as listed, or else it had that ring before.
pub spec fn State.adds_only_listed(self, before: State) -> Bool {
  every id: Text {
    every piece: Piece {
      if @telescopes.row(id) is some(stored) and has_piece(stored, piece) {
        @is_listed(stored.owner, piece)
          or (before.telescopes.row(id) is some(was)
            and was.owner == stored.owner
            and has_piece(was, piece))
      }
    }
  }
}

// Each ring, telescope and line of history has someone or something that it belongs to.
spec fn State.has_no_orphans(self) -> Bool {
  (every key: RingKey {
    @rings.row(key) is none or key.0 == ranch or @names.row(key.0) is not none
  })
    and (every id: Text {
      if @telescopes.row(id) is some(stored) {
        stored.owner != ranch and @names.row(stored.owner) is not none
      }
    })
    and every key: (Text, Int) {
      if @events.row(key) is some(line) { @telescopes.row(key.0)?.owner == line.owner }
    }
}

pub proof fn new_state_is_valid() {
  claim State {}.has_tidy_drawers() and State {}.has_no_foreign_ring() and State {}.has_no_orphans()
}

// No ring is fitted to or reserved for two telescopes.
pub spec fn State.shares_no_ring(self) -> Bool {
  opaque
  every key: RingKey {
    every a: Text {
      every b: Text {
        if @telescope_has(a, key) and @telescope_has(b, key) { a == b }
      }
    }
  }
}

pub proof fn new_state_shares_no_ring() { claim State {}.shares_no_ring() }

// The ring is fitted to that telescope, or reserved for it.
pub spec fn State.telescope_has(self, id: Text, key: RingKey) -> Bool {
  @telescopes.row(id) is some(stored) and has_ring(stored, key)
}

spec fn has_ring(stored: Private<Telescope>, key: RingKey) -> Bool {
  (inside(stored).fitting is some(fitting) and includes(fitting.stack.pieces, stored.owner, key))
    or (inside(stored).pick is some(pick) and includes(pick.stack.pieces, stored.owner, key))
}

pub spec fn includes(pieces: [Piece], customer: Str, key: RingKey) -> Bool {
  any piece in pieces { ring_key(customer, piece.tag) == key }
}

// ## Of the limit on picks

// This is none unless the line is a pick for this telescope.
spec fn State.time_of_pick(self, id: Str, key: (Text, Int)) -> Moment? {
  line = try @events.row(key)
  if key.0 == id and inside(line).deed is :picked { inside(line).at } else { none }
}

// Each of the telescope's picks that isn't yet 24 hours old is one of 19 or fewer lines.
spec fn State.has_under_20_recent_picks(self, id: Str, now: Moment) -> Bool {
  lines = @latest_picks(id)
  every key: (Text, Int) {
    if @time_of_pick(id, key) is some(at) and now < at + 24h {
      any i in 0..min(lines.size, 19) { lines[i] == key }
    }
  }
}

// ## Of a ring's history

// One of this line's tags means that very ring, on its owner's telescope.
pub spec fn State.names_ring(self, key: (Text, Int), ring: RingKey) -> Bool {
  tag = Tag { is_loaner: ring.0 == ranch, number: ring.1 }
  @events.row(key) is some(line)
    and inside(line).labels().has(tag.label())
    and ring_key(line.owner, tag) == ring
}

pub spec fn State.event_at(self, key: (Text, Int)) -> Event? { inside(try @events.row(key)) }

// ## Of a change

// A technician may already have screwed on the pieces of a job that he holds. So its telescope
// still has each of them, unless he made the change himself.
spec fn State.keeps_pieces_at_piers(self, before: State, user_id: Str) -> Bool {
  every id: Text {
    every key: RingKey {
      if before.telescopes.row(id) is some(stored)
          and inside(stored).job_holder is some(holder)
          and holder.id != user_id
          and inside(stored).pick is some(pick)
          and includes(pick.stack.pieces, stored.owner, key) {
        @telescope_has(id, key)
      }
    }
  }
}

// ## Of the pieces that a search is given

// A telescope may have a ring from its owner's drawer or the ranch's. Who is asking makes no
// difference.
pub spec fn State.may_use(self, id: Text, tag: Tag, ring: Ring) -> Bool {
  @telescopes.row(id) is some(stored) and @offers(id, ring_key(stored.owner, tag), ring)
}

pub spec fn State.gives_only_usable(self, id: Text, pieces: [Piece]) -> Bool {
  every piece in pieces { @may_use(id, piece.tag, piece.ring) }
}

// No telescope is the ranch's. If one were, a loaner would have two tags.
pub spec fn State.gives_all_usable(self, id: Text, pieces: [Piece]) -> Bool {
  @telescopes.row(id)?.owner == ranch or every tag: Tag {
    every ring: Ring {
      if @may_use(id, tag, ring) { pieces.has(Piece { tag, ring }) }
    }
  }
}

// The ring is listed just like this, and no other telescope has it.
pub spec fn State.offers(self, id: Text, key: RingKey, ring: Ring) -> Bool {
  opaque
  @ring_at(key) == ring and every other: Text { other == id or not @telescope_has(other, key) }
}

pub spec fn State.fitted_to(self, id: Text) -> Stack? {
  inside(try @telescopes.row(id)).fitting?.stack
}

pub spec fn State.ring_at(self, key: RingKey) -> Ring? { inside(try @rings.row(key)) }
