import calls { Edit, Seen }
import server/access_test { Customer }
import server/scenarios { TestClient, anonymous }
import server/two_worlds
import ../share/rings { Ring }
import ../share/telescope_records { Nameplate }
import ./account { joined, signed_in }
import ./main { play }
import ./people { invited }
import ./sample_ranch { Owner }
import ./samples { spacer }
import ./drawers
import ./telescopes
import ./picks
import ./fittings

// This fails if a user can see or change what's another's, or use what's only for staff. It finds
// each export by itself, so keep it when you replace the example. If the app is meant to share
// something, list that here.
test "each route keeps users apart" with scenarios {
  set_time_limit(5m)
  access_test.run(play, set_up_users, [
    :shared("/_calls/account/join"),
    :shared("/_calls/reset/*"),
    :shared("/_calls/drawers/loaners"),
  ])
}

// The test above lets a `:shared` route send anything. This one plays a scene twice, changing only
// a secret, and fails if any route then sends an outsider something different. Copy it for each
// thing that your app hides, such as a private title or a bid.
test "only staff can tell what a member's email address is" with scenarios {
  set_time_limit(5m)
  two_worlds.run(play, worlds => {
    (admin, (bo, _)) = (signed_in("admin"), invited("bo"))
    _ = worlds.secretly_either(
      owner: admin,
      outsiders: [bo, anonymous()],
      () => admin.post_call(Server.people.invite("Ann", "ann@example.com", :customer)),
      () => admin.post_call(Server.people.invite("Ann", "amy@example.com", :customer)),
    )
  })
}

// List what a lower role may use after `except`, so that a route that's added later is refused too.
const only_for_admins = """
  /_calls/people/* except /_calls/people/list /_calls/people/invite /_calls/people/withdraw
  /_calls/people/set_disabled
  """

const only_for_staff: List<Text> = [
  "/_calls/people/*",
  "/_calls/customers/*",
  "/_calls/drawers/* except /_calls/drawers/mine /_calls/drawers/loaners",
  "/_calls/telescopes/* except /_calls/telescopes/mine /_calls/telescopes/one /_calls/telescopes/work_queue",
  "/_calls/fittings/*",
]

// This is called for each of two users, on one server. If the test can't make an export work, it
// prints a line to add here, and a release waits for that.
fn set_up_users(name: Str) -> Customer {
  ((user, id), signed_out, admin) = (invited(name), joined("old-{name}"), signed_in("admin"))
  expect signed_out.post("/_calls/sign_out", "").status() == 204
  ((clerk, _), (leaver, leaver_id)) =
    (invited("clerk-{name}", :technician), invited("left-{name}", :technician))
  order_stacks(Owner { client: copy user, id, telescope: equip(clerk, id, name) }, clerk)
  Customer {
    people: [user],
    staff: [copy admin, copy clerk],  // They may see every user's data.
    staff_only: only_for_staff,
    refused: [(signed_out, "/_calls/account/my_name"), (clerk, only_for_admins)],
    leavers: [(leaver, admin.new_call(Server.people.set_disabled(leaver_id, true)))],
  }
}

// These two make each call whose arguments the test couldn't guess. This returns a telescope's id.
fn equip(technician: TestClient, owner: Str, name: Str) -> Text {
  ring = Ring { ..spacer(10), name: "Ring of {name}" }
  for _ in 0..3 { _ = technician.send(Server.drawers.add(owner, ring)) }
  _ = technician.send(Server.drawers.correct(owner, 2, Edit.of(ring, Ring { ..ring, length: 5 })))

  technician.send(Server.drawers.remove(owner, 3, Seen.of(ring)))

  plate = Nameplate { name: "Telescope of {name}", pier: "1" }
  id = technician.send(Server.telescopes.add(owner, plate))
  _ = technician.send(Server.telescopes.correct(id, Edit.of(plate, Nameplate {
    ..plate,
    pier: "2",
  })))

  spare = technician.send(Server.telescopes.add(owner, plate))
  technician.send(Server.telescopes.remove(spare, Seen.of(plate)))
  id
}

fn order_stacks(owner: Owner, technician: TestClient) {
  technician.send(
    Server.fittings.take_off(owner.telescope, Seen.of(owner.fitted_for(15, technician)))
  )
  owner.client.send(Server.picks.withdraw(owner.telescope, Seen.of(owner.pick_for(5))))
  _ = owner.pick_for(10)
}
