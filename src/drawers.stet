// The drawers of rings and shims. Each customer has one, and the ranch has one for its loaners.
import calls { Edit, Seen }
import server/backend { Staff, User }
import server/private_rows { Private }
import ../share/rings { ranch, Ring, Shim, Tag }
import ../share/telescope_records { Nameplate }
import ./access
import ./state { State }

pub type Whereabouts =
  | in_drawer
  | reserved(Nameplate)
  | fitted(Nameplate)
  | in_use  // Another customer has it.

pub data ListedRing { tag: Tag, ring: Ring, whereabouts: Whereabouts }

export query loaners(user: User, db: State) -> List<ListedRing> { listed(db, user, ranch) }

export query mine(user: User, db: State) -> List<ListedRing> { listed(db, user, user.id) }

export query of_customer(staff: Staff, db: State, id: Text) -> List<ListedRing> {
  access.check_is_customer(db, id)
  listed(db, User.of_staff(staff), id)
}

fn listed(db: State, user: User, owner: Str) -> List<ListedRing> {
  access.drawer(db, user, owner).map((tag, ring) => {
    ListedRing { tag, ring, whereabouts: locate(db, user, owner, tag) }
  })
}

fn locate(db: State, user: User, owner: Str, tag: Tag) -> Whereabouts {
  id = db.telescope_with((owner, tag.number)) else return :in_drawer
  (_, telescope) = access.find_telescope(db, user, id) else return :in_use
  if telescope.has_fitted(tag) {
    :fitted(telescope.nameplate)
  } else {
    :reserved(telescope.nameplate)
  }
}

// allow(mass-assignment): a technician may set all of a ring's fields.
export mutation add(_: Staff, edit db: State, owner: Text, ring: Ring) -> Tag {
  if owner != ranch { access.check_is_customer(db, owner) }
  number = (db.last_numbers.get(owner) else 0) + 1
  db.last_numbers.put(owner, number)
  db.rings.insert((owner, number), Private(owner, ring))
  Tag { is_loaner: owner == ranch, number }
}

// allow(mass-assignment): a technician may set all of a ring's fields.
export mutation correct(
  staff: Staff,
  edit db: State,
  owner: Text,
  number: Int,
  change: Edit<Ring>,
) -> Ring {
  saved = access.ring_to_change(db, staff, (owner, number))
  ring = change.over(saved)
  if ring.is_shim != saved.is_shim { fail calls.invalid(other_kind) }
  db.rings.put((owner, number), Private(owner, ring))
  ring
}

// A shim's form has other fields than a ring's.
// allow(mass-assignment): a technician may set all of a shim's fields.
export mutation correct_shim(
  staff: Staff,
  edit db: State,
  owner: Text,
  number: Int,
  change: Edit<Shim>,
) -> Shim {
  saved =
    access.ring_to_change(db, staff, (owner, number)).as_shim() else fail calls.invalid(other_kind)
  shim = change.over(saved)
  db.rings.put((owner, number), Private(owner, shim.as_ring()))
  shim
}

const other_kind = "A correction can't turn a ring into a shim, or back."

// allow(mass-assignment): the ring that was seen is only compared.
export mutation remove(staff: Staff, edit db: State, owner: Text, number: Int, seen: Seen<Ring>) {
  seen.check_unchanged(access.ring_to_change(db, staff, (owner, number)))
  db.rings.remove((owner, number))
}
