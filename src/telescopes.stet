// The customers' telescopes, which technicians list.
import calls { Edit, Seen }
import server/backend { Staff, Tx, User }
import server/private_rows { Private }
import ../share/telescope_records { Event, Fitting, JobHolder, Nameplate, Pick }
import ./access
import ./account
import ./history
import ./state { State, Telescope }

pub data ListedTelescope {
  key id: Text,
  owner_id: Text,
  owner_name: Text,
  is_mine: Bool,
  nameplate: Nameplate,
  pick: Pick?,
  job_holder: JobHolder?,
  is_my_job: Bool,
  fitting: Fitting?,
  take_offs: Int,    // How many times a stack has been taken off it.
  declined: Event?,  // This is there if a decline is the last thing that happened.
}

fn listed(db: State, user: User, id: Str) -> ListedTelescope {
  (owner_id, telescope) = access.telescope(db, user, id)
  latest = access.recent_events(db, user, id, 1)
  ListedTelescope {
    id,
    owner_id,
    owner_name: account.name_of(db, owner_id),
    is_mine: owner_id == user.id,
    nameplate: telescope.nameplate,
    pick: telescope.pick,
    job_holder: telescope.job_holder,
    is_my_job: access.holds_job(user, telescope),
    fitting: telescope.fitting,
    take_offs: db.take_offs(id),
    declined: latest.first_where(event => event.deed is :declined),
  }
}

export query one(user: User, db: State, id: Text) -> ListedTelescope { listed(db, user, id) }

export query mine(user: User, db: State) -> List<ListedTelescope> {
  db.telescopes_of(user.id).map(id => listed(db, user, id))
}

export query work_queue(staff: Staff, db: State) -> List<ListedTelescope> {
  access.work_queue(db, staff).map(id => listed(db, User.of_staff(staff), id))
}

export query of_customer(staff: Staff, db: State, id: Text) -> List<ListedTelescope> {
  access.check_is_customer(db, id)
  db.telescopes_of(id).map(it => listed(db, User.of_staff(staff), it))
}

export mutation add(
  _: Staff,
  edit db: State,
  edit tx: Tx,
  owner: Text,
  nameplate: Nameplate,
) -> Text {
  access.check_is_customer(db, owner)
  id = tx.new_id()
  db.telescopes.insert(id, Private(owner, Telescope { nameplate }))
  id
}

export mutation correct(
  staff: Staff,
  edit db: State,
  id: Text,
  change: Edit<Nameplate>,
) -> Nameplate {
  (owner, telescope) = access.telescope(db, User.of_staff(staff), id)
  nameplate = change.over(telescope.nameplate)
  db.telescopes.put(id, Private(owner, Telescope { ..telescope, nameplate }))
  nameplate
}

export mutation remove(staff: Staff, edit db: State, id: Text, seen: Seen<Nameplate>) {
  (_, telescope) = access.telescope(db, User.of_staff(staff), id)
  seen.check_unchanged(telescope.nameplate)
  if telescope.pick is not none or telescope.fitting is not none {
    fail calls.invalid("That telescope still has a stack. Decline it or take it off first.")
  }

  db.telescopes.remove(id)
  history.erase(edit db, id)
}
