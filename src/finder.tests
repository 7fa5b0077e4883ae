import test_tabs { css }
import server/scenarios
import ../share/stacks { Distance }
import ./drawers
import ./main { play }
import ./page_steps { summaries }
import ./sample_people { invited }
import ./sample_ranch { open_ranch, with_adapter }
import ./samples { esprit, need_of, spacer }
import ./telescopes

with scenarios

test "a customer is shown each stack's length, and its rings in order" with test_tabs {
  play(() => {
    tab = open_ranch(with_adapter).1.open_finder("37.5")
    expect summaries(tab)
      == ["37.50 mm | exact | 2 rings", "37.70 mm | 0.20 mm too long | 3 rings, 2 on loan"]
    expect tab.texts(css(".piece .tag")) == ["R1", "R2", "R1", "L2", "L1"]
    expect tab.texts(css(".piece .number"))[2..] == ["16.50 mm", "11.20 mm", "10.00 mm"]
    expect tab.texts(css(".pieces > .muted"))[..2]
      == ["Telescope: M48×0.75 male", "Camera: M42×0.75 female"]

    // R1 is listed with its M42 end first, so it has been turned round.
    expect tab.texts(css(".piece small"))[..2]
      == ["M48×0.75 female → M42×0.75 male", "M42×0.75 female → M42×0.75 male"]

    tab.reload()
    expect summaries(tab).size == 2
  })
}

test "the picture has the rings in order and in proportion" with test_tabs {
  play(() => {
    tab = open_ranch(with_adapter).1.open_finder("26.3")
    expect tab.texts(css(".drawing > text")) == ["26.50 mm"]
    expect tab.texts(css(".ring text")) == ["R1", "L1"]

    // At 5 units to a millimeter they're 82.5 and 50 wide, and the first narrows from M48 to M42.
    expect tab.attribute(css(".ring:not(.loaner) polygon"), "points")
      == "173.75,60 256.25,63 256.25,113 173.75,116"
    expect tab.attribute(css(".ring.loaner polygon"), "points")
      == "256.25,63 306.25,63 306.25,113 256.25,113"
  })
}

test "she can have the closest first, in place of the one with the fewest rings" with test_tabs {
  play(() => {
    tab = open_ranch(with_adapter).1.open_finder("37.8")
    expect tab.texts(css("[role=tab]")) == ["Fewest pieces", "Fewest loaners", "Closest"]
    expect tab.texts(css(".summary .badge")) == ["0.30 mm too short", "0.10 mm too short"]
    tab.click("Closest")
    expect tab.texts(css(".summary .badge")) == ["0.10 mm too short", "0.30 mm too short"]
  })
}

test "a near miss isn't proposed until she widens the tolerance" with test_tabs {
  play(() => {
    tab = open_ranch(with_adapter).1.open_finder("38.5")
    expect summaries(tab).is_empty() and tab.is_visible("The closest is 0.80 mm too short.")
    tab.click("Allow ±0.80 mm")
    expect summaries(tab) == ["37.70 mm | 0.80 mm too short | 3 rings, 2 on loan"]

    tab.type("Camera's thread: gender", "male")
    expect summaries(tab).is_empty() and tab.has_text(css(".empty"), "Check which is male")
  })
}

test "a distance or a tolerance that can't be right is explained" with test_tabs {
  play(() => {
    tab = open_ranch(with_adapter).1.open_finder("37.5")
    tab.type("Tolerance, ± mm", "-1")
    expect summaries(tab).is_empty() and tab.has_text(css(".alert"), "Enter a tolerance from 0")
    tab.type("Distance in mm", "far")
    expect tab.has_text(css(".alert"), "Enter a distance from 0")
    tab.type("Distance in mm", "37,5")
    tab.type("Tolerance, ± mm", ".1")
    expect summaries(tab).size == 1
  })
}

test "nobody is offered another customer's ring, or can search for another's telescope" {
  play(() => {
    (tom, ann, bo) = open_ranch(with_adapter)
    expect bo.stacks_for(30).map(it => it.tags()) == ["R1"]
    expect ann.stacks_for(30).is_empty()
    expect tom.send(Server.finder.propose(ann.telescope, need_of(30), :closest)).stacks.is_empty()
    expect ann.client.send(Server.finder.propose(bo.telescope, need_of(30), :closest)) fails e
      and e.kind is :not_found
  })
}

test "a technician's search has the customer's free rings, and not his own or anyone else's" {
  play(() => {
    (tom, ann, bo) = open_ranch(with_adapter)
    (tia, tia_id) = invited("tia", :technician)
    _ = tom.send(Server.drawers.add(tia_id, spacer(40)))
    second = tom.send(Server.telescopes.add(ann.id, esprit))
    _ = bo.fitted_for(10, tom)
    _ = ann.pick_for(21)

    // Bo's telescope has L1, and Ann's first has her R2. That leaves her second with only L2.
    distance: Distance = each(10, 21, 30, 40)
    found = tia.send(Server.finder.propose(second, need_of(distance), :closest))
    expect found.stacks.is_empty()
    expect found.nearest_miss == if distance <= 21 { some(11.2 - distance) } else { none }

    for_first = tia.send(Server.finder.propose(ann.telescope, need_of(32), :closest))
    expect for_first.stacks.map(it => it.tags()) == ["R2 + L2"]
  })
}
