import calls { Edit, Seen }
import server/access_test { Customer }
import server/scenarios { TestClient, anonymous }
import server/two_worlds
import ../share/rings { Ring, Shim }
import ../share/stacks { Stack }
import ../share/telescope_records { Fitting, Nameplate, Pick }
import ../share/threads { ThreadSize }
import ./drawers
import ./finder
import ./fittings
import ./history
import ./main { play }
import ./people
import ./picks
import ./sample_people { invited, joined, signed_in }
import ./sample_ranch { hosted, open_ranch, Owner, picking, with_adapter }
import ./samples { female, male, need_of, own, shim, spacer, washer }
import ./telescopes

// This fails if a user can see or change what's another's, or use what's only for staff. It finds
// each export by itself.
test "each route keeps users apart" with scenarios {
  set_time_limit(5m)
  access_test.run(play, set_up_users, [
    :shared("/_calls/account/join"),
    :shared("/_calls/reset/*"),
    :shared("/_calls/drawers/loaners"),
  ])
}

// These play a scene twice, changing only a secret, and fail if any route then sends an outsider
// something different.
test "a customer can't tell what rings another has, or which she has picked" with scenarios {
  set_time_limit(5m)
  two_worlds.run(play, worlds => {
    (tom, ann, bo) = open_ranch(with_adapter)
    _ = worlds.secretly(owner: ann.client, outsiders: [copy bo.client, anonymous()], () => {
      _ = tom.send(Server.drawers.add(ann.id, spacer(5)))
      ann.client.post_call(picking(ann.telescope, ann.stacks_for(5)[0]))
    })

    _ = bo.stacks_for(5)
    try_stacks(bo.client, [ann.telescope, bo.telescope])
  })
}

test "a customer can't tell who has a loaner, or whether it's fitted yet" with scenarios {
  set_time_limit(5m)
  is_fitted = each(true, false)
  two_worlds.run(play, worlds => {
    (tom, ann, bo) = open_ranch(with_adapter)
    cy = hosted(tom, "cy", Nameplate { name: "EdgeHD", pier: "C-7" })
    _ = worlds.secretly_either(
      owner: tom,
      outsiders: [copy bo.client, anonymous()],
      () => ann.client.post_call(picking(ann.telescope, ann.stacks_for(10)[0])),
      () => {
        seen = Seen.of(some(cy.pick_for(10)))
        started = tom.post_call(Server.fittings.start(cy.telescope, seen))
        if is_fitted { tom.post_call(Server.fittings.fit(cy.telescope, seen)) } else { started }
      },
    )
    try_stacks(bo.client, [ann.telescope, bo.telescope, cy.telescope])
  })
}

test "another customer's telescope gets the same refusal as one that doesn't exist" with scenarios {
  play(() => {
    (tom, ann, bo) = open_ranch(with_adapter)
    (fitting, pick) = (ann.fitted_for(10, tom), ann.pick_for(11))
    [for_anns, for_none] = [copy ann.telescope, "0".repeat(ann.telescope.size)].map(id => {
      replies = [
        bo.client.post_call(Server.telescopes.one(id)),
        bo.client.post_call(Server.history.recent(id)),
        bo.client.post_call(Server.finder.propose(id, need_of(21), :closest)),
        bo.client.post_call(Server.finder.propose_shims(id, 10, 0.5, :closest)),
        bo.client.post_call(Server.picks.pick(id, Seen.of(pick), bo.stacks_for(30)[0], "")),
        bo.client.post_call(Server.picks.withdraw(id, Seen.of(pick))),
        bo.client.post_call(Server.fittings.start(id, Seen.of(pick))),
        bo.client.post_call(Server.fittings.hand_back(id, Seen.of(pick))),
        bo.client.post_call(Server.fittings.take_over(id, Seen.of(pick), "tom")),
        bo.client.post_call(Server.fittings.fit(id, Seen.of(pick))),
        bo.client.post_call(Server.fittings.decline(id, Seen.of(pick), "No.")),
        bo.client.post_call(Server.fittings.take_off(id, Seen.of(fitting))),
      ]

      replies.map(reply => (reply.status(), reply.text_at("message")))
    }) else never

    expect for_anns == for_none
    expect for_anns.map(it => it.0) == [404, 404, 404, 404, 404, 404, 403, 403, 403, 403, 403, 403]
  })
}

// Sends each call that takes a ring or a stack, since two_worlds can't make those up. The stack has
// the ring that's Ann's secret above.
fn try_stacks(outsider: TestClient, telescope_ids: [Text]) {
  stack = Stack { need: need_of(5), pieces: [own(3, spacer(5))] }
  pick = Seen.of(some(Pick { stack, note: "", at: Moment.epoch() }))
  fitting = Seen.of(some(Fitting { stack, technician: "tom", at: Moment.epoch() }))
  for client in [copy outsider, anonymous()] {
    for number in 1..=3 {
      _ = client.post_call(Server.history.of_ring("ranch", number))
      _ = client.post_call(Server.history.of_ring(none, number))
    }

    _ = client.post_call(Server.drawers.add("ranch", shim(0.2)))
    _ = client.post_call(Server.drawers.correct_shim("ranch", 1, Edit.of(washer(0.2), washer(0.2))))
    _ = client.post_call(Server.drawers.correct("ranch", 1, Edit.of(spacer(10), spacer(5))))
    _ = client.post_call(Server.drawers.remove("ranch", 1, Seen.of(spacer(10))))
    for id in telescope_ids {
      _ = client.post_call(picking(id, stack))
      _ = client.post_call(Server.picks.withdraw(id, pick))
      _ = client.post_call(Server.fittings.start(id, pick))
      _ = client.post_call(Server.fittings.hand_back(id, pick))
      _ = client.post_call(Server.fittings.take_over(id, pick, "tom"))
      _ = client.post_call(Server.fittings.fit(id, pick))
      _ = client.post_call(Server.fittings.decline(id, pick, "No."))
      _ = client.post_call(Server.fittings.take_off(id, fitting))
    }
  }
}

test "only staff can tell what a member's email address is" with scenarios {
  set_time_limit(5m)
  two_worlds.run(play, worlds => {
    (admin, (bo, _)) = (signed_in("admin"), invited("bo"))
    _ = worlds.secretly_either(
      owner: admin,
      outsiders: [bo, anonymous()],
      () => admin.post_call(Server.people.invite("Ann", "ann@example.com", :customer)),
      () => admin.post_call(Server.people.invite("Ann", "amy@example.com", :customer)),
    )
    try_stacks(bo, ["none"])
  })
}

// What a lower role may use comes after `except`, so a route that's added later is refused too.
const only_for_admins = """
  /_calls/people/* except /_calls/people/list /_calls/people/invite /_calls/people/withdraw
  /_calls/people/set_disabled
  """

const only_for_staff: List<Text> = [
  "/_calls/people/*",
  "/_calls/customers/*",
  "/_calls/drawers/* except /_calls/drawers/mine /_calls/drawers/loaners",
  "/_calls/telescopes/* except /_calls/telescopes/mine /_calls/telescopes/one",
  "/_calls/fittings/*",
]

// This is called for each of two users, on one server. If the test can't make an export work, it
// prints a line to add here, and a release waits for that.
fn set_up_users(name: Str) -> Customer {
  ((user, id), signed_out, admin) = (invited(name), joined("old-{name}"), signed_in("admin"))
  expect signed_out.post("/_calls/sign_out", "").status() == 204
  ((clerk, _), (leaver, leaver_id)) =
    (invited("clerk-{name}", :technician), invited("left-{name}", :technician))
  equip(user, id, name, clerk, (leaver, leaver_id))
  Customer {
    people: [user],
    staff: [copy admin, copy clerk],  // They may see every user's data.
    staff_only: only_for_staff,
    refused: [(signed_out, "/_calls/account/my_name"), (clerk, only_for_admins)],
    leavers: [(leaver, admin.new_call(Server.people.set_disabled(leaver_id, true)))],
  }
}

// Makes each call whose arguments the test couldn't guess. The other customer is only made to try
// those that follow the last read, so the technician's come last. That leaves a stack waiting, and
// one fitted for the test to take off.
fn equip(
  customer: TestClient,
  id: Str,
  name: Str,
  technician: TestClient,
  colleague: (TestClient, Text),
) {
  ring = Ring { ..spacer(10), name: "Ring of {name}" }
  plate = Nameplate { name: "Telescope of {name}", pier: "1" }
  for _ in 0..5 { _ = technician.send(Server.drawers.add(id, ring)) }
  ids = List.filled_by(4, _ => technician.send(Server.telescopes.add(id, plate)))

  // The test sends this again once that telescope's stack is fitted.
  _ = customer.send(Server.finder.propose_shims(ids[2], 10, 0.5, :closest))
  seen = ids.map(telescope => Seen.of(some(Owner { client: customer, id, telescope }.pick_for(10))))
  _ = customer.send(Server.history.of_ring(id, 3))
  customer.send(Server.picks.withdraw(ids[0], seen[0]))

  technician.send(Server.fittings.start(ids[1], seen[1]))
  technician.send(Server.fittings.hand_back(ids[1], seen[1]))
  technician.send(Server.fittings.decline(ids[1], seen[1], "Not for {name}."))
  colleague.0.send(Server.fittings.start(ids[2], seen[2]))
  technician.send(Server.fittings.take_over(ids[2], seen[2], colleague.1))
  _ = technician.send(Server.fittings.fit(ids[2], seen[2]))
  technician.send(Server.telescopes.remove(ids[0], Seen.of(plate)))
  var listed = copy ring, thin = Shim { name: "Shim of {name}", size: :m42, thickness: 0.2 }
  number = technician.send(Server.drawers.add(id, thin.as_ring())).number
  for size in ThreadSize.all {
    resizing = Edit.of(thin, Shim { ..thin, size })
    thin = technician.send(Server.drawers.correct_shim(id, number, resizing))
    for end in [male(size), female(size)] {
      corrected = Ring { ..ring, length: 5, end_a: end, end_b: end }
      listed = technician.send(Server.drawers.correct(id, 1, Edit.of(listed, corrected)))
    }
  }

  technician.send(Server.drawers.remove(id, 5, Seen.of(ring)))
}
