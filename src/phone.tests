// Technicians carry the page to the pier. This runs in Chromium, since it needs a layout.
import calls { Seen }
import test_tabs { css }
import server/scenarios
import ../share/rings { Ring }
import ../share/telescope_records { Nameplate }
import ./drawers
import ./fittings
import ./main { play }
import ./picks
import ./sample_people { invited }
import ./sample_ranch { hosted, open_ranch, Stock, with_adapter }
import ./samples { shim, spacer }

with scenarios

test "no screen is wider than a phone, even if each name and note is one long word" with test_tabs {
  set_time_limit(3m)
  play(() => {
    (tom, _, _) = open_ranch(with_adapter)
    (name, note) = ("w".repeat(60), "w".repeat(500))
    cy = hosted(tom, name, Nameplate { name, pier: "w".repeat(20) })
    _ = tom.send(Server.drawers.add(cy.id, Ring { ..spacer(7), name }))
    _ = tom.send(Server.drawers.add(cy.id, Ring { ..shim(0.75), name }))
    _ = cy.fitted_for(7.75, tom)
    cy.client.send(
      Server.picks.pick(cy.telescope, Seen.of(cy.listing().pick), cy.stacks_for(17.75)[0], note)
    )

    seen = Seen.of(cy.listing().pick)
    (colleague, colleague_id) = invited("m".repeat(60), :technician)
    is_held = each(false, true)
    if is_held { cy.start_job(colleague) }

    tab = tom.open_tab("/")
    tab.resize(390, 800)
    addresses: List<Text> = [
      "/",
      cy.address(),
      cy.finder_address("17.75"),
      cy.finder_address("7", from: :m48, keeps_rings: true),
      "/customers",
      "/loaners",
      "/customers/{cy.id}",
      "/people",
    ]

    var too_wide = List<Text>()
    for address in addresses {
      tab.visit(address)
      if tab.overflows_horizontally(css("html")) { too_wide.push(address) }
    }

    expect too_wide.is_empty()

    // Only the owner is told why her buttons are disabled.
    hers = cy.client.open_tab("/")
    hers.resize(390, 800)
    for address in [cy.address(), cy.finder_address("21")] {
      hers.visit(address)
      expect (hers.count(css(".held-reason")) > 0) == is_held
      expect not hers.overflows_horizontally(css("html"))
    }

    if is_held {
      tom.send(Server.fittings.take_over(cy.telescope, seen, colleague_id))
      tab.visit("/")
      expect tab.is_visible("Record fitting") and not tab.overflows_horizontally(css("html"))
    }

    tom.send(Server.fittings.decline(cy.telescope, seen, note, are_rings_off: is_held))
    tab.visit(cy.address())
    expect tab.count(css(".alert")) == 1 and not tab.overflows_horizontally(css("html"))

    hers.visit("/rings")
    tab.visit("/customers/{cy.id}")
    for phone in [hers, tab] {
      phone.click("History of R1")
      expect phone.is_visible("Fittings: 1") and phone.count(css("dialog blockquote")) == 2
      expect not phone.overflows_horizontally(css("dialog"))
    }
  })
}

test "the dialog for declining a stack is in the middle of the window" with test_tabs {
  set_time_limit(3m)
  play(() => {
    (tom, ann, _) = open_ranch(with_adapter)
    _ = ann.pick_for(10)
    tab = tom.open_tab(each("/", ann.address()))
    tab.resize(1000, 800)
    tab.click("Decline the stack for B-12")
    scenarios.wait(1s)
    box = tab.bounding_box(css("dialog"))
    expect (box.y + box.height / 2.0 - 400.0).abs() < 2.0
    expect (box.x + box.width / 2.0 - 500.0).abs() < 10.0
  })
}

test "the tags of seven pieces fit on a telescope's card" with test_tabs {
  set_time_limit(3m)
  play(() => {
    loaners = List.filled(10, spacer(400)) + List.filled(3, spacer(10)) + List.filled(3, shim(0.1))
    (_, ann, _) = open_ranch(Stock { loaners })
    expect ann.pick_for(51.3, 0).stack.pieces.size == 7
    tab = ann.client.open_tab("/")
    tab.resize(390, 800)
    expect not tab.overflows_horizontally(css(".cards > li"))
    expect not tab.overflows_horizontally(css("html"))
  })
}
