// A telescope takes at most 20 picks in any 24 hours.
import calls { Seen }
import tasks
import test_tabs { open_blank_tab }
import time
import server/scenarios {
  checkpoint, kill, move_clock, start, stored_rows, StoredRow, TestClient, wait,
}
import ../share/stacks { Distance }
import ./drawers
import ./fittings
import ./main { play }
import ./sample_ranch { open_ranch, Owner, picking, two_spacers }
import ./samples { esprit, spacer }
import ./telescopes

with scenarios

// A scene starts on Monday, March 1.
fn wait_until(timestamp: Str) {
  moment = time.parse(timestamp) else panic("that's a timestamp")
  wait(Duration.from_ms(moment.ms() - checkpoint().at))
}

// Makes this many picks, of R1 and L1 by turns.
fn pick_by_turns(owner: Owner, count: Int) {
  for turn in 0..count {
    _ = owner.pick_for(if turn % 2 == 0 { Distance(21) } else { 10 })
  }
}

// Stet's own tables have sessions, and each call's key for a day, even if it's refused.
fn ranch_rows() -> List<StoredRow> {
  stored_rows().filter(row => not row.table.starts_with("kit_"))
}

test "the 21st pick in a day is refused until the first is 24 hours old" {
  play(() => {
    (_, ann, bo) = open_ranch(two_spacers)
    wait_until("2027-03-01T10:00:00Z")
    _ = ann.pick_for(10)
    wait_until("2027-03-01T11:00:00Z")
    pick_by_turns(ann, 19)
    wait_until("2027-03-01T12:00:00Z")
    saved = ranch_rows()
    expect ann.pick_for(10) fails e and e.message.contains("pick again at 2027-03-02T10:00:00")
    expect ranch_rows() == saved
    expect ann.listing().pick?.stack.tags() == "R1" and ann.deeds().size == 20
    expect bo.pick_for(10).stack.tags() == "L1"
    ann.withdraw()

    kill()
    start([])
    wait_until("2027-03-02T09:59:00Z")
    expect ann.pick_for(21) fails e and e.message.contains("pick again at 2027-03-02T10:00:00")
    wait_until("2027-03-02T10:00:01Z")
    expect ann.pick_for(21).stack.tags() == "R1"
    ann.withdraw()
    wait_until("2027-03-02T10:59:59Z")
    expect ann.pick_for(21) fails e and e.message.contains("pick again at 2027-03-02T11:00:00")
    wait_until("2027-03-02T11:00:01Z")
    expect ann.pick_for(21).stack.tags() == "R1"
  })
}

test "her page says when she can pick again, by her own clock" with test_tabs {
  play(() => {
    (_, ann, _) = open_ranch(two_spacers)
    wait_until("2027-03-01T10:00:00Z")
    pick_by_turns(ann, 20)
    _ = ann.client.open_tab("/", browser: "hers")
    tab = open_blank_tab(browser: "hers")
    (zone, again) = each(
      ("UTC", "10:00:01 AM on Tuesday"),
      ("Pacific/Auckland", "11:00:01 PM on Tuesday"),
      ("Pacific/Pago_Pago", "11:00:01 PM on Monday"),
    )
    tab.set_time_zone(zone)
    tab.visit(ann.finder_address("21"))
    tab.click("Pick R1")
    tab.click("Reserve and send")
    expect tab.is_visible(
      "A telescope takes at most 20 picks in 24 hours. You can pick again at {again}."
    )
  })
}

test "of three picks that race for the last place, just one is taken" {
  set_time_limit(2m)
  play(() => {
    (_, ann, _) = open_ranch(two_spacers)
    pick_by_turns(ann, 19)
    ann.withdraw()
    pick = picking(ann.telescope, ann.stacks_for(10)[0])
    simulate(only: [], () => {
      replies = tasks.map_index(3, _ => ann.client.post_call(pick))
      expect replies.count(reply => reply.status() == 200) == 1
      expect replies.count(reply => reply.contains("You can pick again")) == 2
    })
  })
}

type Burst = Int where 1 <= it <= 22
type Hours = Int where 1 <= it <= 25
type Ending = withdrawn | declined | fitted

type Step =
  | tries(Burst)
  | tries_as_one_expires  // Her tries then straddle the moment when she can pick again.
  | last_pick_is(Ending)
  | hours_pass(Hours)
  | clock_goes_back(Hours)
  | crash

type Steps = List<Step> where it.size <= 8

test "a pick is taken just if its telescope has had fewer than 20 in 24 hours" (steps: Steps) {
  set_time_limit(5m)
  play(() => {
    (tom, ann, bo) = open_ranch(two_spacers)
    var taken = List<Moment>()
    for step in [Step.tries(15), :hours_pass(1)] + steps + [Step.tries(22)] {
      match step {
        :tries(count) => for _ in 0..count { try_to_pick(ann, edit taken) }
        :tries_as_one_expires => if twentieth_latest(taken) is some(at) and at + 23h > now() {
          wait(at + 24h - now() - 50ms)
          for _ in 0..10 { try_to_pick(ann, edit taken) }
        }
        :last_pick_is(ending) => if ann.listing().pick is not none { end_pick(ann, tom, ending) }
        :hours_pass(hours) => wait(1h * hours)
        :clock_goes_back(hours) => move_clock(0s - 1h * hours)
        :crash => {
          kill()
          start([])
        }
      }
    }

    for first in taken { expect taken.count(at => first <= at < first + 24h) <= 20 }

    // Her limit is nothing to another telescope, even one of her own.
    _ = tom.send(Server.drawers.add(ann.id, spacer(5)))
    _ = tom.send(Server.drawers.add(bo.id, spacer(5)))
    second = Owner { ..ann, telescope: tom.send(Server.telescopes.add(ann.id, esprit)) }
    for owner in [second, bo] { expect owner.pick_for(5).stack.length() == 5 }
  })
}

fn now() -> Moment { Moment.epoch() + Duration.from_ms(checkpoint().at) }

fn twentieth_latest(taken: [Moment]) -> Moment? { copy taken.sorted().reversed().get(19) }

// She picks whichever of R1 and L1 isn't fitted.
fn try_to_pick(ann: Owner, edit taken: List<Moment>) {
  (had, asked_at) = (ann.listing(), now())
  distance = if had.fitting?.stack.tags() == "R1" { Distance(10) } else { 21 }
  pick = ann.pick_for(distance) catch refusal {
    again = (twentieth_latest(taken) else panic("she was refused too soon")) + 24h
    expect asked_at < again and refusal.message.contains("pick again at {again}")
    expect ann.listing() == had
    return
  }

  expect taken.count(at => pick.at < at + 24h) < 20
  taken.push(pick.at)
}

fn end_pick(ann: Owner, tom: TestClient, ending: Ending) {
  match ending {
    :withdrawn => ann.withdraw()
    :declined =>
      tom.send(Server.fittings.decline(ann.telescope, Seen.of(ann.listing().pick), "No."))
    :fitted => ann.start_and_fit(tom)
  }
}
