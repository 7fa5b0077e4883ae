// A telescope takes at most 20 picks in any 24 hours.
import calls { Seen }
import time
import server/scenarios { checkpoint, kill, start, stored_rows, wait }
import ../share/stacks { Distance }
import ./main { play }
import ./picks
import ./sample_ranch { open_tiny_ranch, Owner }

with scenarios

// A scene starts on Monday, March 1.
fn wait_until(timestamp: Str) {
  moment = time.parse(timestamp) else panic("that's a timestamp")
  wait(Duration.from_ms(moment.ms() - checkpoint().at))
}

// Makes this many picks, of R1 and L1 by turns.
fn pick_by_turns(owner: Owner, count: Int) {
  for turn in 0..count {
    _ = owner.pick_for(if turn % 2 == 0 { Distance(21) } else { 10 })
  }
}

fn withdraw_pick(owner: Owner) {
  owner.client.send(Server.picks.withdraw(owner.telescope, Seen.of(owner.listing().pick)))
}

test "the 21st pick in a day is refused until the first is 24 hours old" {
  play(() => {
    (_, _, ann, bo) = open_tiny_ranch()
    wait_until("2027-03-01T10:00:00Z")
    _ = ann.pick_for(10)
    wait_until("2027-03-01T11:00:00Z")
    pick_by_turns(ann, 19)
    wait_until("2027-03-01T12:00:00Z")
    saved = stored_rows()
    expect ann.pick_for(10) fails e and e.message.contains("pick again at 2027-03-02T10:00:00")
    expect stored_rows() == saved
    expect ann.listing().pick?.stack.tags() == "R1" and ann.deeds().size == 20
    expect bo.pick_for(10).stack.tags() == "L1"
    withdraw_pick(ann)

    kill()
    start([])
    wait_until("2027-03-02T09:59:00Z")
    expect ann.pick_for(21) fails e and e.message.contains("pick again at 2027-03-02T10:00:00")
    wait_until("2027-03-02T10:00:01Z")
    expect ann.pick_for(21).stack.tags() == "R1"
    withdraw_pick(ann)
    wait_until("2027-03-02T10:59:59Z")
    expect ann.pick_for(21) fails e and e.message.contains("pick again at 2027-03-02T11:00:00")
    wait_until("2027-03-02T11:00:01Z")
    expect ann.pick_for(21).stack.tags() == "R1"
  })
}
