import test_tabs { css }
import server/scenarios { anonymous, wait }
import ../share/rings
import ./main { play }
import ./page_steps { type_ring, type_shim }
import ./sample_people { joined, signed_in, technician_named }
import ./sample_ranch { open_ranch, two_spacers, with_shims, with_two_shim_sizes }
import ./samples { shim, spacer, washer }

with scenarios

test "a new ranch has no loaners, and a visitor can't look" with test_tabs {
  play(() => {
    expect joined("ann").open_tab("/loaners").is_visible("No rings are listed yet.")
    expect anonymous().send(Server.drawers.loaners()) fails e and e.kind is :signed_out
  })
}

test "a technician lists a loaner, corrects it and removes it" with test_tabs {
  play(() => {
    tab = technician_named("tom").open_tab("/loaners")
    tab.click("Add rings")
    type_ring(tab, "Step-down", "16.5")
    tab.click("Add ring")
    expect tab.is_visible("Listed as L1. Write that on the ring.")
    tab.click("Done")
    expect tab.texts(css("td"))[..4]
      == ["L1 Step-down", "16.50 mm", "M48×0.75 female", "M42×0.75 male"]

    tab.click("Edit L1")
    tab.type("Length in mm", "16.45")
    tab.click("Save")
    expect tab.is_visible("16.45 mm")

    tab.click("Edit L1")
    tab.click("Remove ring")
    tab.click("Remove")
    expect tab.is_visible("No rings are listed yet.")
  })
}

test "a length that can't be right is explained, and nothing is listed" with test_tabs {
  play(() => {
    admin = signed_in("admin")
    tab = admin.open_tab("/loaners")
    tab.click("Add rings")
    type_ring(tab, "Step-down", each("-1", "500.01"))
    tab.click("Add ring")
    expect tab.is_visible("Enter a length from 0 to 500 mm.")
    expect admin.send(Server.drawers.loaners()).is_empty()
  })
}

test "a ring is listed once, whatever the network does" with test_tabs {
  play(() => {
    admin = signed_in("admin")
    tab = admin.open_tab("/loaners")
    tab.click("Add rings")
    type_ring(tab, "Step-down", "16.5")
    tab.set_network(each(:lost_request(1), :lost_reply(1), :repeat(5s)))
    tab.click("Add ring")
    wait(45s)
    expect admin.send(Server.drawers.loaners()).size == 1
  })
}

test "a customer sees the loaners, but can't change them" with test_tabs {
  play(() => {
    _ = signed_in("admin").send(Server.drawers.add(ranch, spacer(10)))
    ann = joined("ann")
    tab = ann.open_tab("/loaners")
    expect tab.is_visible("10.00 mm")
    expect not tab.is_visible("Add rings") and not tab.is_visible("Edit L1")

    change = Edit.of(spacer(10), spacer(5))
    expect ann.send(Server.drawers.add(ranch, spacer(5))) fails e and e.kind is :forbidden
    expect ann.send(Server.drawers.correct(ranch, 1, change)) fails e and e.kind is :forbidden
    expect ann.send(Server.drawers.remove(ranch, 1, Seen.of(spacer(10)))) fails e
      and e.kind is :forbidden
  })
}

test "a removed ring's number isn't given out again" {
  play(() => {
    admin = signed_in("admin")
    _ = admin.send(Server.drawers.add(ranch, spacer(10)))
    admin.send(Server.drawers.remove(ranch, 1, Seen.of(spacer(10))))
    expect admin.send(Server.drawers.add(ranch, spacer(10))).label() == "L2"
  })
}

test "a screen that's behind can't undo a correction" {
  play(() => {
    admin = signed_in("admin")
    _ = admin.send(Server.drawers.add(ranch, spacer(10)))
    _ = admin.send(Server.drawers.correct(ranch, 1, Edit.of(spacer(10), spacer(11))))
    expect admin.send(Server.drawers.correct(ranch, 1, Edit.of(spacer(10), spacer(9)))) fails e
      and e.code == "changed_elsewhere"
    expect admin.send(Server.drawers.remove(ranch, 1, Seen.of(spacer(10)))) fails e
      and e.code == "changed_elsewhere"
    expect admin.send(Server.drawers.loaners())[0].ring == spacer(11)
  })
}

// ## Shims

test "a shim takes its drawer's next number, and only a technician lists or corrects it" {
  play(() => {
    (tom, ann, _) = open_ranch(with_two_shim_sizes)
    expect tom.send(Server.drawers.add(ranch, shim(0.05))).label() == "L5"
    expect tom.send(Server.drawers.add(ranch, shim(1))).label() == "L6"
    tom.send(Server.drawers.remove(ranch, 6, Seen.of(shim(1))))
    expect tom.send(Server.drawers.add(ranch, spacer(5))).label() == "L7"

    correcting = Server.drawers.correct_shim(ranch, 5, Edit.of(washer(0.05), washer(0.1)))
    expect ann.client.send(correcting) fails e and e.kind is :forbidden
    expect ann.client.send(Server.drawers.add(ann.id, shim(0.1))) fails e and e.kind is :forbidden
    _ = tom.send(correcting)
    expect tom.send(Server.drawers.loaners())[4].ring == shim(0.1)
  })
}

test "a correction can't turn a ring into a shim, or back" {
  play(() => {
    (tom, _, _) = open_ranch(with_two_shim_sizes)
    before = tom.send(Server.drawers.loaners())
    replies = [
      tom.post_call(Server.drawers.correct(ranch, 2, Edit.of(shim(0.2), spacer(0.2)))),
      tom.post_call(Server.drawers.correct(ranch, 1, Edit.of(spacer(10), shim(0.2)))),
      tom.post_call(Server.drawers.correct_shim(ranch, 1, Edit.of(washer(0.1), washer(0.2)))),
    ]

    expect replies.all(reply => reply.status() == 400 and reply.contains("can't turn a ring into"))
    expect tom.send(Server.drawers.loaners()) == before
  })
}

test "a forged shim is refused if it's too thin or too thick, or has two sizes" {
  play(() => {
    (tom, _, _) = open_ranch(with_two_shim_sizes)
    sound = Server.drawers.add(ranch, shim(0.25)).body
    (part, forged) =
      each(("0.25", "0.04"), ("0.25", "1.01"), (`"m42","gender":"male"`, `"m48","gender":"male"`))

    expect tom.post("/_calls/drawers/add", sound.replace(part, forged)).contains("A shim has one")
    expect tom.send(Server.drawers.loaners()).size == 4
  })
}

test "a technician lists a shim in any drawer, corrects it and removes it" with test_tabs {
  play(() => {
    (tom, ann, _) = open_ranch(two_spacers)
    (drawer, hers, tag) =
      each((Text("/loaners"), "/loaners", "L2"), (Text("/customers/{ann.id}"), "/rings", "R2"))
    tab = tom.open_tab(drawer)
    tab.click("Add shims")
    type_shim(tab, "0.05")
    tab.click("Add shim")
    expect tab.is_visible("Listed as {tag}. Write that on the shim.")
    tab.click("Done")

    tab.click("Edit {tag}")
    tab.type("Thickness in mm", "0.1")
    tab.type("Thread size", "m54")
    tab.click("Save")
    list = ann.client.open_tab(hers)
    expect list.texts(css("td"))[6..]
      == ["{tag} Washer Shim", "0.10 mm", "Fits M54×0.75", "No thread", "In the drawer", "History"]
    expect list.count(css("td .badge")) == 1 and not list.is_visible("Add shims")

    tab.click("Edit {tag}")
    tab.click("Remove shim")
    tab.click("Remove")
    expect not tab.is_visible("Edit {tag}")
  })
}

test "the dialog is ready for the next shim, and a search finds the shims" with test_tabs {
  play(() => {
    tab = open_ranch(with_shims).0.open_tab("/loaners")
    tab.click("Add shims")
    type_shim(tab, "0.3", name: "Brass", size: :m42)
    tab.click("Add shim")
    expect tab.is_visible("Listed as L4. Write that on the shim.")
    expect ["Description", "Thickness in mm", "Thread size"].all(field => tab.value(field) == "")
    expect tab.is_focused("Description")

    tab.click("Done")
    tab.type(css("input[type=search]"), "shim")
    wait(1s)
    expect tab.texts(css("td .tag")) == ["L2", "L3", "L4"]
    tab.type(css("input[type=search]"), "L3")
    wait(1s)
    expect tab.texts(css("td .tag")) == ["L3"]
  })
}

test "a thickness that can't be right is explained, and nothing is listed" with test_tabs {
  play(() => {
    admin = signed_in("admin")
    tab = admin.open_tab("/loaners")
    tab.click("Add shims")
    type_shim(tab, each("0.04", "1.01"))
    tab.click("Add shim")
    expect tab.is_visible("Enter a thickness from 0.05 to 1 mm.")
    expect admin.send(Server.drawers.loaners()).is_empty()
  })
}

test "a shim is listed once, whatever the network does" with test_tabs {
  play(() => {
    admin = signed_in("admin")
    tab = admin.open_tab("/loaners")
    tab.click("Add shims")
    type_shim(tab, "1")
    tab.set_network(each(:lost_request(1), :lost_reply(1), :repeat(5s)))
    tab.click("Add shim")
    wait(45s)
    expect admin.send(Server.drawers.loaners()).map(it => copy it.ring) == [shim(1, :m48)]
  })
}
