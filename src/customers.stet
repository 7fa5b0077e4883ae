// The customers, as technicians see them.
import calls
import server/backend { Staff }
import server/members { Member }
import ./account
import ./roles
import ./state { database, State }

// Anyone can join under any name, so technicians tell customers apart by their confirmed addresses.
pub data Customer { key id: Text, name: Text, email: Text, telescope_count: Int, ring_count: Int }

// A technician is listed too if they keep equipment of their own at the ranch.
export query list(_: Staff) -> List<Customer> {
  db = database.state()
  database.members()
    .list().items
    .filter(member => roles.with_rank(member.role) is :customer or db.has_equipment(member.id))
    .map(member => described(db, member))
}

export query one(_: Staff, id: Text) -> Customer {
  member = database.members().get(id) else fail calls.not_found("There's no such customer.")
  described(database.state(), member)
}

fn described(db: State, member: Member) -> Customer {
  Customer {
    id: member.id,
    name: account.name_of(db, member.id),
    email: member.name,
    telescope_count: db.telescopes_of(member.id).size,
    ring_count: db.rings.count_under(member.id),
  }
}
