import test_tabs { css }
import server/scenarios { wait }
import ../share/rings { ranch }
import ./drawers
import ./main { play }
import ./page_steps { type_reason, type_ring }
import ./people
import ./sample_people { invited, joined, signed_in, technician_named }
import ./sample_ranch { open_ranch, with_shims }
import ./samples { esprit, spacer }
import ./telescopes

with scenarios

test "a technician fills a customer's drawer, and no other customer sees it" with test_tabs {
  play(() => {
    ((ann, ann_id), bo) = (invited("ann"), joined("bo"))
    bench = technician_named("tom").open_tab("/customers")
    bench.click("ann")
    bench.click("Add rings")
    type_ring(bench, "Step-down", "16.5")
    bench.click("Add ring")

    expect ann.open_tab("/rings").texts(css("td"))[..2] == ["R1 Step-down", "16.50 mm"]
    expect bo.open_tab("/rings").is_visible("No rings are listed yet.")
    expect bo.send(Server.drawers.loaners()).is_empty()
    expect bo.send(Server.drawers.of_customer(ann_id)) fails e and e.kind is :forbidden
    expect ann.send(Server.drawers.add(ann_id, spacer(5))) fails e and e.kind is :forbidden
  })
}

test "the list counts what each customer has, and leaves out the staff" with test_tabs {
  play(() => {
    (admin, _, (_, ann_id)) = (signed_in("admin"), joined("bo"), invited("ann"))
    for owner in [copy ann_id, copy ann_id, ranch] {
      _ = admin.send(Server.drawers.add(owner, spacer(5)))
    }

    _ = admin.send(Server.telescopes.add(ann_id, esprit))
    expect admin.open_tab("/customers").texts(css("td"))
      == ["ann", "ann@example.com", "1", "2", "bo", "bo@example.com", "0", "0"]
  })
}

test "a ring can't be listed for nobody, or left behind by deleting an invitation" {
  play(() => {
    admin = signed_in("admin")
    expect admin.send(Server.drawers.add("nobody", spacer(5))) fails e and e.kind is :not_found

    admin.send(Server.people.invite("ann", "ann@example.com", :customer))
    id = copy admin.send(Server.customers.list())[0].id
    _ = admin.send(Server.drawers.add(id, spacer(5)))
    expect admin.send(Server.people.withdraw(id)) fails e and e.message.contains("equipment")
  })
}

test "someone who is invited again, after their link has expired, keeps their rings" {
  play(() => {
    admin = signed_in("admin")
    admin.send(Server.people.invite("ann", "ann@example.com", :customer))
    _ = admin.send(Server.drawers.add(admin.send(Server.customers.list())[0].id, spacer(5)))
    wait(200h)
    expect invited("ann").0.send(Server.drawers.mine()).size == 1
  })
}

test "a disabled customer's stack stays reserved until a technician declines it" with test_tabs {
  play(() => {
    (tom, ann, bo) = open_ranch(with_shims)
    _ = ann.pick_for(10, 0)
    bench = tom.open_tab("/people")
    bench.click("Disable ann@example.com")
    expect ann.listing() fails e and e.kind is :signed_out
    bench.click("Loaners")
    expect bench.texts(css("td .status"))[0] == "Reserved for Esprit, B-12"
    expect bo.stacks_for(10, 0).is_empty()

    bench.click("To fit")
    type_reason(bench, "She has left.")
    bench.click("Decline it")
    expect bo.stacks_for(10, 0).map(it => it.tags()) == ["L1"]
  })
}
