// What technicians record at the pier.
import calls { Seen }
import server/backend { Staff, Tx, User }
import server/private_rows { Private }
import ../share/telescope_records { Fitting, JobHolder, Pick, Reason }
import ./access
import ./account
import ./history
import ./picks
import ./state { State, Telescope }

// A technician does this before he goes to the pier, and then holds the job.
// allow(mass-assignment): the pick that was seen is only compared.
export mutation start(staff: Staff, edit db: State, edit tx: Tx, id: Text, seen: Seen<Pick?>) {
  (owner, telescope) = access.telescope(db, User.of_staff(staff), id)
  picks.check_nobody_is_fitting(telescope)
  pick = picks.still_waiting(telescope, seen)
  db.telescopes.put(id, Private(owner, Telescope { ..telescope, job_holder: new_holder(db, tx) }))
  history.record(edit db, tx, id, :started, pick.stack)
}

// `named_id` is the holder whom the page's question named.
// allow(mass-assignment): the pick that was seen is only compared.
export mutation take_over(
  staff: Staff,
  edit db: State,
  edit tx: Tx,
  id: Text,
  seen: Seen<Pick?>,
  named_id: Text,
) {
  (owner, telescope) = access.telescope(db, User.of_staff(staff), id)
  pick = picks.still_waiting(telescope, seen)
  access.check_may_take_over(tx, telescope, named_id)
  db.telescopes.put(id, Private(owner, Telescope { ..telescope, job_holder: new_holder(db, tx) }))
  history.record(edit db, tx, id, :taken_over, pick.stack)
}

fn new_holder(db: State, tx: Tx) -> JobHolder {
  JobHolder { id: tx.user_id, name: account.name_of(db, tx.user_id), since: tx.now }
}

// The stack that was on the telescope comes off, which frees any of its pieces that aren't reused.
// allow(mass-assignment): the pick that was seen is only compared.
export mutation fit(
  staff: Staff,
  edit db: State,
  edit tx: Tx,
  id: Text,
  seen: Seen<Pick?>,
) -> Fitting {
  (owner, telescope) = access.telescope(db, User.of_staff(staff), id)
  pick = picks.still_waiting(telescope, seen)
  access.check_holds_job(tx, telescope)
  fitting = Fitting { stack: pick.stack, technician: account.name_of(db, tx.user_id), at: tx.now }
  db.telescopes.put(id, Private(owner, Telescope {
    ..telescope,
    pick: none,
    job_holder: none,
    fitting,
  }))

  history.record(edit db, tx, id, :fitted, pick.stack)
  fitting
}

// The stack goes on waiting, with its pieces reserved.
// allow(mass-assignment): the pick that was seen is only compared.
export mutation hand_back(staff: Staff, edit db: State, edit tx: Tx, id: Text, seen: Seen<Pick?>) {
  (owner, telescope) = access.telescope(db, User.of_staff(staff), id)
  pick = picks.still_waiting(telescope, seen)
  access.check_holds_job(tx, telescope)
  db.telescopes.put(id, Private(owner, Telescope { ..telescope, job_holder: none }))
  history.record(edit db, tx, id, :handed_back, pick.stack)
}

// A page that's behind may not know that he holds the job, so it says whether he has confirmed that
// the rings he added are off the telescope.
// allow(mass-assignment): the pick that was seen is only compared.
export mutation decline(
  staff: Staff,
  edit db: State,
  edit tx: Tx,
  id: Text,
  seen: Seen<Pick?>,
  reason: Reason,
  are_rings_off: Bool = false,
) {
  (owner, telescope) = access.telescope(db, User.of_staff(staff), id)
  pick = picks.still_waiting(telescope, seen)
  if telescope.job_holder is not none {
    access.check_holds_job(tx, telescope)
    if not are_rings_off {
      fail calls.invalid("You've started this job. Confirm that the rings you added are off first.")
    }
  }

  db.telescopes.put(id, Private(owner, Telescope { ..telescope, pick: none, job_holder: none }))
  history.record(edit db, tx, id, :declined, pick.stack, reason)
}

// allow(mass-assignment): the fitting that was seen is only compared.
export mutation take_off(
  staff: Staff,
  edit db: State,
  edit tx: Tx,
  id: Text,
  seen: Seen<Fitting?>,
) {
  (owner, telescope) = access.telescope(db, User.of_staff(staff), id)
  fitting = still_fitted(telescope, seen)
  db.telescopes.put(id, Private(owner, Telescope { ..telescope, fitting: none }))
  history.record(edit db, tx, id, :taken_off, fitting.stack)
}

// Returns the telescope's fitting, if it's still the one that was on the screen.
fn still_fitted(telescope: Telescope, seen: Seen<Fitting?>) -> Fitting {
  claim succeeds == (telescope.fitting is not none and telescope.fitting == seen.value)
  claim if succeeds { telescope.fitting == result }

  fitting = telescope.fitting else fail calls.invalid("That stack has already been taken off.")
  seen.check_unchanged(fitting, message: "A different stack has been fitted since.")
  fitting
}
