// What rules.stet asks of a new line of history.
part of state

fn State.next_line(self, id: Str) -> (Text, Int) { (id, @events.count_under(id)) }

fn State.is_signed(self, event: Event, tx: saved_state.Tx) -> Bool {
  event.at == tx.now and event.person == (@names.get(tx.user_id) else "")
}

fn may_do(deed: Deed, owner: Str, tx: saved_state.Tx) -> Bool {
  match deed {
    :picked | :withdrawn => tx.user_id == owner
    :declined | :fitted | :taken_off | :started | :handed_back | :taken_over =>
      tx.role >= Role.technician.rank()
  }
}

// Whether a line names the right stack, and its deed is all that happened to the telescope.
fn tells_of(event: Event, user_id: Str, was: Telescope, now: Telescope) -> Bool {
  stack = stack_for(event.deed, user_id, was, now) else return false
  doer = JobHolder { id: user_id, name: event.person, since: event.at }
  expected = match event.deed {
    :picked => Telescope { ..was, pick: Pick { stack, note: event.note, at: event.at } }
    :withdrawn | :declined => Telescope { ..was, pick: none, job_holder: none }
    :fitted => Telescope {
      ..was,
      pick: none,
      job_holder: none,
      fitting: Fitting { stack, technician: event.person, at: event.at },
    }
    :taken_off => Telescope { ..was, fitting: none }
    :started | :taken_over => Telescope { ..was, job_holder: doer }
    :handed_back => Telescope { ..was, job_holder: none }
  }

  now == expected and event.tags == stack.tags() and event.length == stack.length()
}

// This is none if the user couldn't have done that deed to the telescope as it was.
fn stack_for(deed: Deed, user_id: Str, was: Telescope, now: Telescope) -> Stack? {
  (is_held, is_his) = (was.job_holder is not none, was.job_holder?.id == user_id)
  match deed {
    :picked => now.pick?.stack
    :taken_off => was.fitting?.stack
    :withdrawn | :started if is_held => none
    :handed_back if not is_his => none
    :taken_over if is_his or not is_held => none
    else => was.pick?.stack
  }
}

fn State.has_room_for_pick(self, id: Str, now: Moment) -> Bool {
  claim if result { @has_under_20_recent_picks(id, now) }

  oldest = copy @latest_picks(id).get(max_picks - 1) else return true
  @events.get(oldest) is some(line) and inside(line).at + pick_window <= now
}
