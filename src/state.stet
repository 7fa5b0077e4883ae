// What the server saves. Rows are held in memory, and each change is synced to a log on disk before
// the reply is sent.
part history_rules
part promises
part rules

import server/members
import server/private_rows { Private }
import server/saved_state
import server/store
import ../share/rings { is_loaner_label, ranch, Ring, Tag }
import ../share/stacks { Piece, Stack }
import ../share/telescope_records { Deed, Event, Fitting, JobHolder, Nameplate, Pick }
import ./roles { Role }

// A form shows the message that follows each `where`.
pub type UserName = Text
  where not it.is_blank() and it.char_count() <= 100, "Enter a name of up to 100 characters."

// A ring's owner, and its number in their drawer.
pub type RingKey = (Text, Int)

// Which ring a tag means on one of this customer's telescopes.
pub fn ring_key(customer: Str, tag: Tag) -> RingKey {
  // The rules and the code both call this, so only these claims would notice a mistake in it.
  claim if tag.is_loaner { result.0 == ranch } else { result.0 == customer }
  claim result.1 == tag.number

  (if tag.is_loaner { ranch } else { customer }, tag.number)
}

// What's written on the ring that has this key.
pub fn tag_of(key: RingKey) -> Tag {
  claim ring_key(key.0, result) == key

  Tag { is_loaner: key.0 == ranch, number: key.1 }
}

pub data Telescope {
  nameplate: Nameplate,
  pick: Pick? = none,
  fitting: Fitting? = none,
  job_holder: JobHolder? = none,
} where job_holder is none or pick is not none

pub fn Telescope.has_fitted(self, tag: Tag) -> Bool {
  @fitting is some(fitting) and fitting.stack.has(tag)
}

pub data TelescopeIndexes {
  owner: store.Index<Text>,
  ring: store.Index<RingKey>,
  waiting_since: store.Index<Moment>,
}

pub TelescopeIndexes is store.Indexes<Text, Private<Telescope>> {
  fn add_keys(edit self, _id: Text, stored: Private<Telescope>) {
    claim every key: RingKey {
      @ring.has(key) == ((old @ring).has(key) or has_ring(stored, key))
    }

    telescope = copy stored.read_for_index(@ring)
    @owner.add(stored.owner)
    if telescope.pick is some(pick) { @waiting_since.add(pick.at) }

    // The store refuses any change that would give a ring to a second telescope.
    if telescope.fitting is some(fitting) {
      file_by_rings(edit @ring, stored.owner, fitting.stack.pieces)
    }

    if telescope.pick is some(pick) { file_by_rings(edit @ring, stored.owner, pick.stack.pieces) }
  }
}

fn file_by_rings(edit index: store.Index<RingKey>, customer: Str, pieces: [Piece]) {
  claim every key: RingKey {
    index.has(key) == ((old index).has(key) or includes(pieces, customer, key))
  }

  for at, piece in pieces {
    invariant every key: RingKey {
      index.has(key) == ((old index).has(key) or includes(pieces[..at], customer, key))
    }

    index.add_unique(ring_key(customer, piece.tag))
  }
}

// A telescope takes at most this many picks in any stretch of this length.
pub const max_picks = 20
pub const pick_window = 24h

pub data EventIndexes {
  picks: store.Index<(Text, Moment)>,  // By telescope, and then by time.
  take_offs: store.Index<Text>,        // By telescope.

  // These go by the line's owner and each tag that it names. A loaner's lines are under the ranch
  // too, which so has them from every telescope.
  tags: store.Index<(Text, Text, Moment)>,
  fitted_tags: store.Index<(Text, Text)>,
}

pub EventIndexes is store.Indexes<(Text, Int), Private<Event>> {
  fn add_keys(edit self, key: (Text, Int), stored: Private<Event>) {
    claim every found: (Text, Moment) {
      @picks.has(found)
        == ((old @picks).has(found)
          or (inside(stored).deed is :picked and found == (key.0, inside(stored).at)))
    }

    event = copy stored.read_for_index(@picks)
    if event.deed is :picked { @picks.add((key.0, event.at)) }
    if event.deed is :taken_off { @take_offs.add(key.0) }
    file_by_tags(edit @tags, edit @fitted_tags, stored.owner, event)
  }
}

// This loop is kept away from the index of picks, whose order no proof could then follow.
fn file_by_tags(
  edit tags: store.Index<(Text, Text, Moment)>,
  edit fitted_tags: store.Index<(Text, Text)>,
  owner: Str,
  event: Event,
) {
  for label in event.labels() {
    for whose in [owner, ranch] {
      if whose != owner and not is_loaner_label(label) { continue }
      tags.add((whose, label, event.at))
      if event.deed is :fitted { fitted_tags.add((whose, label)) }
    }
  }
}

// access.stet says who may look inside a private row.
pub type State {
  // By user id. A line of history names a person by this, and never by an email address.
  pub names: store.Table<Text, UserName> = store.Table(),
  pub rings: store.Table<RingKey, Private<Ring>> = store.Table(),  // Shims are here too.

  // By owner. A tag is written on its ring, so a removed ring's number is never used again.
  pub last_numbers: store.Table<Text, Int> = store.Table(),

  pub telescopes: store.Table<Text, Private<Telescope>, store.InMemory, TelescopeIndexes> =
    store.Table(),

  // By the telescope's id, and then in the order that they happened.
  pub events: store.Table<(Text, Int), Private<Event>, store.InMemory, EventIndexes> =
    store.Table(),
}

pub State is store.Tables

pub fn State.has_equipment(self, owner: Str) -> Bool {
  @rings.count_under(owner) > 0 or not @telescopes_of(owner).is_empty()
}

pub fn State.telescopes_of(self, owner: Str) -> List<Text> {
  @telescopes.all_with_key(it => it.owner, owner).keys()
}

// The id of the telescope that a ring is fitted to or reserved for.
pub fn State.telescope_with(self, key: RingKey) -> Text? {
  claim if result is some(id) {
    every other: Text { @telescope_has(other, key) == (other == id) }
  } else {
    every id: Text { not @telescope_has(id, key) }
  }

  @telescopes.find(it => it.ring, key).map(found => found.0)
}

pub fn State.is_free_for(self, telescope_id: Str, key: RingKey) -> Bool {
  claim result == every other: Text { other == telescope_id or not @telescope_has(other, key) }

  taken_by = @telescope_with(key)
  taken_by is none or taken_by == telescope_id
}

// How many times a stack has been taken off a telescope. Replacing one directly doesn't count.
pub fn State.take_offs(self, id: Str) -> Int { @events.count_by(it => it.take_offs, id) }

// The lines of history of a telescope's 20 latest picks, with the latest first. They go by their
// times, in case the clock has been set back.
pub fn State.latest_picks(self, id: Str) -> List<(Text, Int)> {
  claim every key in result { @time_of_pick(id, key) is not none }
  claim every key: (Text, Int) {
    if @time_of_pick(id, key) is some(at) and not result.has(key) {
      result.size == 20 and @time_of_pick(id, result[19]) is some(oldest) and at <= oldest
    }
  }

  latest = @events.all_by(it => it.picks).under(id).reversed().limit(max_picks).keys()
  prove if latest.size < 20 {
    every key: (Text, Int) { @time_of_pick(id, key) is none or latest.has(key) }
  }

  // The index has each pick under its time, so one that's left out is no later than those here.
  prove every i in 0..latest.size { @time_of_pick(id, latest[i]) is not none }
  prove every key: (Text, Int) {
    if @time_of_pick(id, key) is some(at) {
      @events.rows_with(it => it.picks, (id, at)).get(key) is not none
    }
  }

  prove every key: (Text, Int) {
    every found: (Text, Moment) {
      if @events.rows_with(it => it.picks, found).get(key) is not none {
        @time_of_pick(found.0, key) == found.1
      }
    }
  }

  prove every key: (Text, Int) {
    every at: Moment {
      if @events.rows_with(it => it.picks, (id, at)).get(key) is not none and not latest.has(key) {
        every i in 0..latest.size { @time_of_pick(id, latest[i]) is some(later) and at <= later }
      }
    }
  }

  latest
}

pub const database = saved_state.Database<State>.new()

// Users sign in with an email address that they've shown is theirs. Their session is in a cookie.
pub const store_options: saved_state.Options = saved_state.Options {
  members: members.Options {
    token_transport: :cookie,
    names: :confirmed_emails,
    // Any admin can demote or disable another, so that one who leaves can be removed.
    top_role: Role.admin.rank(),
  },
}
