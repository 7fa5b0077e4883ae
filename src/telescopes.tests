import test_tabs { css }
import server/scenarios
import ./main { play }
import ./sample_people { invited, joined, signed_in, technician_named }
import ./samples { esprit }

with scenarios

test "a technician lists a telescope, moves it and removes it" with test_tabs {
  play(() => {
    (ann, ann_id) = invited("ann")
    bench = technician_named("tom").open_tab("/customers/{ann_id}")
    bench.click("Add a telescope")
    bench.type("Name", "Esprit")
    bench.type("Pier", "B-12")
    bench.click("Add")
    bench.click("Esprit")
    bench.click("Edit")
    bench.type("Pier", "C-3")
    bench.click("Save")

    home = ann.open_tab("/")
    expect home.texts(css("h3")) == ["Esprit"] and home.is_visible("Pier C-3")
    home.click("Esprit")
    expect not home.is_visible("Edit")

    bench.click("Edit")
    bench.click("Remove telescope")
    bench.click("Remove")
    expect bench.address() == "/customers/{ann_id}"
    expect ann.send(Server.telescopes.mine()).is_empty()
  })
}

test "another customer can't find a telescope, and its owner can't change its listing" {
  play(() => {
    ((ann, ann_id), bo) = (invited("ann"), joined("bo"))
    id = signed_in("admin").send(Server.telescopes.add(ann_id, esprit))
    expect bo.send(Server.telescopes.mine()).is_empty()
    expect bo.send(Server.telescopes.one(id)) fails e and e.kind is :not_found
    expect bo.send(Server.telescopes.of_customer(ann_id)) fails e and e.kind is :forbidden

    expect ann.send(Server.telescopes.add(ann_id, esprit)) fails e and e.kind is :forbidden
    expect ann.send(Server.telescopes.correct(id, Edit.of(esprit, esprit))) fails e
      and e.kind is :forbidden
    expect ann.send(Server.telescopes.remove(id, Seen.of(esprit))) fails e and e.kind is :forbidden
  })
}

test "a telescope can't be the ranch's, which would show it to everyone" {
  play(() => {
    expect signed_in("admin").send(Server.telescopes.add("ranch", esprit)) fails e
      and e.kind is :not_found
  })
}
