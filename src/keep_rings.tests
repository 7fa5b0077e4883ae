// After a test photograph, she keeps the fitted rings and changes only the shims.
import test_tabs { BrowserTab, css }
import server/scenarios { TestClient, wait }
import ../share/rings { ranch }
import ../share/stacks { Distance, Need, Piece, rings_of, Stack, Tolerance }
import ./drawers
import ./finder
import ./main { play }
import ./page_steps { listed_tags, stack_lengths, summaries }
import ./sample_ranch { in_brief, open_ranch, Owner, with_shims, with_two_shim_sizes }
import ./samples { female, loaner, male, need_of, own, shim, spacer }

with scenarios

fn kept(owner: Owner, distance: Distance, tolerance: Tolerance) -> List<Text> {
  in_brief(
    owner.client.send(
      Server.finder.propose_shims(owner.telescope, distance, tolerance, :fewest_pieces)
    )
  )
}

test "only the shims change, and the nearest miss keeps the rings too" {
  play(() => {
    (tom, ann, _) = open_ranch(with_two_shim_sizes)
    _ = tom.send(Server.drawers.add(ranch, spacer(31.6)))
    expect kept(ann, 31, 0).is_empty()
    expect ann.fitted_for(31.2, tom, 0).stack.tags() == "L2 + R1 + L1"

    expect ann.finds(need_of(31.6, 0.1)) == ["L5: 31.60", "L3 + R1 + L1: 31.50"]
    expect kept(ann, 31.6, 0.1) == ["L3 + R1 + L1: 31.50", "L2 + L3 + R1 + L1: 31.70"]
    expect kept(ann, 31, 0) == ["R1 + L1: 31.00"]
    expect kept(ann, 32, 0.1) == ["missed by -0.30"]
    expect kept(ann, 21, 0) == ["missed by 10.00"] and kept(ann, 20.99, 0).is_empty()
  })
}

// The finder would have put the longer ring first, and the shim at the telescope.
test "the rings keep their order and their way round, and a fitted shim keeps its joint" {
  play(() => {
    (tom, ann, _) = open_ranch(with_two_shim_sizes)
    need = Need { ..need_of(31.2, 0), telescope: female(:m42), camera: male(:m42) }
    pieces = [loaner(1, spacer(10)), own(1, spacer(21)), loaner(2, shim(0.2))].map(piece => Piece {
      ..piece,
      is_reversed: true,
    })

    ann.gets_fitted(Stack { need, pieces }, tom)

    [stack] = ann.client.send(Server.finder.propose_shims(ann.telescope, 31.7, 0, :closest)).stacks
      else panic("there's one choice")
    expect stack.need == Need { ..need, distance: 31.7 }
    expect stack.pieces[0].tag.label() == "L3" and stack.pieces[1..] == pieces
  })
}

test "she's offered her own shims and the free loaners, whoever searches" {
  play(() => {
    (tom, ann, bo) = open_ranch(with_two_shim_sizes)
    _ = tom.send(Server.drawers.add(ann.id, shim(0.4)))
    _ = tom.send(Server.drawers.add(bo.id, shim(0.1)))
    _ = ann.fitted_for(21, tom, 0)
    _ = bo.pick_for(10.5, 0)
    searcher = Owner { ..ann, client: each(copy ann.client, tom) }
    expect kept(searcher, 21, 2)
      == ["R1: 21.00", "R2 + R1: 21.40", "L2 + R1: 21.20", "R2 + L2 + R1: 21.60"]
    expect kept(Owner { ..ann, client: bo.client }, 21, 2) fails e and e.kind is :not_found
  })
}

// ## The switch

const keep = "Keep the fitted rings"

test "the switch is offered once a stack is fitted, and is off at first" with test_tabs {
  play(() => {
    (tom, ann, _) = open_ranch(with_two_shim_sizes)
    _ = tom.send(Server.drawers.add(ranch, spacer(31.6)))
    expect not ann.open_finder("31.6", "0.1").is_visible(keep)
    _ = ann.fitted_for(31.2, tom, 0)
    tab = ann.open_finder("31.6", "0.1")
    expect not tab.is_checked(keep) and stack_lengths(tab) == ["31.60 mm", "31.50 mm"]

    tab.click(keep)
    expect summaries(tab) == [
      "31.50 mm | 0.10 mm too short | 2 rings, 1 shim, 2 on loan",
      "31.70 mm | 0.10 mm too long | 2 rings, 2 shims, 3 on loan",
    ]

    tab.type("Distance in mm", "32")
    expect tab.is_visible("The closest is 0.30 mm too short.")
    tab.type("Distance in mm", "50")
    expect tab.has_text(css(".empty"), "No shims bring the fitted rings near")
    tab.type("Distance in mm", "31.3")
    expect tab.is_visible("Fitted now")

    tab.type("Distance in mm", "31.6")
    tab.reload()
    expect tab.is_checked(keep)
    tab.click("Pick L3 + R1 + L1")
    tab.click("Reserve and send")
    expect tab.is_visible("L2 comes off. L3 goes on.")
  })
}

test "while it's on, the threads are the fitted stack's" with test_tabs {
  play(() => {
    (tom, ann, _) = open_ranch(with_two_shim_sizes)
    _ = ann.fitted_for(31.2, tom, 0)
    tab = ann.open_finder("31", "0")
    (size, gender) = ("Telescope's thread: size", "Camera's thread: gender")
    tab.type(size, "m68")
    tab.type(gender, "male")
    expect summaries(tab).is_empty()

    tab.click(keep)
    expect tab.value(size) == "m42" and tab.value(gender) == "female"
    expect tab.is_disabled(size) and tab.is_disabled(gender)
    expect summaries(tab) == ["31.00 mm | exact | 2 rings, 1 on loan"]

    tab.click(keep)
    expect tab.value(size) == "m68" and tab.value(gender) == "male" and summaries(tab).is_empty()
  })
}

test "the finder starts from the waiting stack, but the switch keeps the fitted one's rings"
    with test_tabs {
  play(() => {
    (tom, ann, _) = open_ranch(with_shims)
    expect ann.fitted_for(21.2, tom, 0).stack.tags() == "L2 + R1"
    expect ann.pick_for(31.5, 0.1).stack.tags() == "L3 + R1 + L1"
    tab = ann.client.open_tab(ann.address())
    tab.click("Find a stack")
    expect tab.value("Distance in mm") == "31.50" and tab.value("Tolerance, ± mm") == "0.10"
    expect stack_lengths(tab) == ["31.50 mm"] and tab.is_visible("Waiting to be fitted")

    tab.click(keep)
    expect tab.is_visible("No stack fits") and tab.is_visible("The closest is 9.80 mm too short.")
  })
}

test "once the stack is taken off, nothing is proposed until she switches it off" with test_tabs {
  play(() => {
    (tom, ann, _) = open_ranch(with_two_shim_sizes)
    _ = ann.fitted_for(31.2, tom, 0)
    tab = ann.open_finder("21.5", "10")
    tab.click(keep)
    tab.click("Pick R1 + L1")
    ann.take_off(tom)
    wait(20s)

    is_refitted = each(false, true)
    if is_refitted { _ = ann.fitted_for(21, tom, 0) }
    wait(20s)
    expect tab.has_text(css(".alert"), "The fitted stack has been taken off.")
    expect summaries(tab).is_empty() and not tab.is_visible("Reserve and send")

    tab.click(keep)
    expect stack_lengths(tab) == ["21.00 mm", "31.00 mm"]
    expect tab.count(css(".alert")) == 0 and tab.is_visible(keep) == is_refitted
    if is_refitted {
      tab.click(keep)
      expect stack_lengths(tab) == ["21.00 mm", "21.50 mm", "21.20 mm", "21.70 mm"]
    }
  })
}

// Ann has L2 + R1 + L1 fitted, and keeps its rings in a search for 31.5 ± 10.
fn open_kept_finder() -> (TestClient, Owner, BrowserTab) {
  (tom, ann, _) = open_ranch(with_two_shim_sizes)
  _ = ann.fitted_for(31.2, tom, 0)
  tab = ann.open_finder("31.5", "10")
  tab.click(keep)
  (tom, ann, tab)
}

fn says_taken_off(tab: BrowserTab) -> Bool {
  tab.has_text(css("main"), "The fitted stack has been taken off")
}

test "a tab that was hidden or offline notices that the stack was taken off, and doesn't forget"
    with test_tabs {
  play(() => {
    (tom, ann, tab) = open_kept_finder()
    (is_hidden, is_taken_off) = (each(true, false), each(true, false))
    if is_hidden { tab.hide() } else { tab.set_network(:offline) }
    wait(1m)
    if is_taken_off { ann.take_off(tom) }

    wait(5m)
    _ = ann.fitted_for(21, tom, 0)
    if is_hidden { tab.show() } else { tab.set_network(:ok) }
    wait(20s)

    if is_taken_off {
      expect says_taken_off(tab) and stack_lengths(tab).is_empty()
      tab.reload()
      expect says_taken_off(tab) and stack_lengths(tab).is_empty()
      tab.click("My rings")
      tab.back()
      expect says_taken_off(tab) and stack_lengths(tab).is_empty()
      tab.click(keep)
      tab.click(keep)
    }

    expect not says_taken_off(tab) and stack_lengths(tab) == ["21.50 mm", "21.70 mm"]
  })
}

// ## Whatever happens, and whatever the tab sees of it

type AtPier = takes_off | fits_another
type Absence = in_view | hidden | offline | on_my_rings | reloads_after
type Episode = happens(List<AtPier>, Absence) | switches
type Episodes = List<Episode> where it.size <= 5

test "the warning shows exactly if a stack has come off since she switched it on" (
  episodes: Episodes,
) with test_tabs {
  set_time_limit(5m)
  play(() => {
    (tom, ann, tab) = open_kept_finder()
    var is_on = true, has_come_off = false
    for episode in episodes {
      match episode {
        :switches => if tab.is_visible(keep) {
          tab.click(keep)
          is_on = not is_on
          has_come_off = false
        }
        :happens(deeds, absence) => {
          leave(tab, absence)
          for deed in deeds[..min(deeds.size, 3)] {
            if deed is :takes_off and is_on { has_come_off = true }
            carry_out(deed, ann, tom)
          }

          come_back(tab, absence)
        }
      }

      expect says_taken_off(tab) == has_come_off and stack_lengths(tab).is_empty() == has_come_off
      if is_on and not has_come_off {
        fitted = ann.listing().fitting?.stack else panic("nothing has come off")
        expect Set.of(tab.texts(css(".ring text"))).keys()
          == rings_of(fitted.pieces).map(it => it.tag.label())
      }
    }
  })
}

fn carry_out(deed: AtPier, ann: Owner, tom: TestClient) {
  fitting = ann.listing().fitting
  if deed is :fits_another {
    _ = ann.fitted_for(if fitting?.stack.tags() == "R1" { Distance(31) } else { 21 }, tom, 0)
  } else if fitting is not none {
    ann.take_off(tom)
  }
}

fn leave(tab: BrowserTab, absence: Absence) {
  match absence {
    :hidden => tab.hide()
    :offline => tab.set_network(:offline)
    :on_my_rings => tab.click("My rings")
    :in_view | :reloads_after => {}
  }

  wait(30s)
}

fn come_back(tab: BrowserTab, absence: Absence) {
  match absence {
    :hidden => tab.show()
    :offline => tab.set_network(:ok)
    :on_my_rings => tab.back()
    :reloads_after => tab.reload()
    :in_view => {}
  }

  wait(20s)
}

test "a search that's answered before the page has caught up proposes nothing either"
    with test_tabs {
  play(() => {
    (tom, ann, tab) = open_kept_finder()

    // Some other change ends the page's wait for news, and its next request for any is slow.
    tab.set_network(:late_request(10s), only: "/_calls/live")
    _ = tom.send(Server.drawers.add(ranch, spacer(100)))
    wait(2s)
    for deed in [AtPier.takes_off, :fits_another] { carry_out(deed, ann, tom) }
    tab.type("Distance in mm", "21.5")
    expect says_taken_off(tab) and stack_lengths(tab).is_empty()
    wait(20s)
    expect says_taken_off(tab) and stack_lengths(tab).is_empty()
  })
}

test "an address that has the switch on keeps the rings that are fitted when it's first opened"
    with test_tabs {
  play(() => {
    (tom, ann, _) = open_ranch(with_two_shim_sizes)
    deeds: List<AtPier> = each(
      [],
      [:fits_another],
      [:fits_another, :takes_off],
      [:fits_another, :takes_off, :fits_another],
    )
    for deed in deeds { carry_out(deed, ann, tom) }
    is_bare = ann.listing().fitting is none
    tab = ann.client.open_tab(ann.finder_address("21", from: :m48, keeps_rings: true))
    expect says_taken_off(tab) == is_bare

    carry_out(:fits_another, ann, tom)
    tab.reload()
    expect says_taken_off(tab) == is_bare
  })
}

// This spells the address out, since people have it in their bookmarks.
test "an address that has a count of take-offs proposes nothing after the next one" with test_tabs {
  play(() => {
    (tom, ann, _) = open_ranch(with_shims)
    _ = ann.fitted_for(21.2, tom, 0)
    address: Text = "{ann.address()}/find?from_size=m42&from_gender=male&to_size=m42&to_gender=female&distance=21.5&tolerance=0.00&keeps_rings=true&take_offs=0"
    expect listed_tags(ann.client.open_tab(address)) == "L3 + R1"

    ann.take_off(tom)
    _ = ann.fitted_for(10, tom, 0)
    tab = ann.client.open_tab(address)
    expect says_taken_off(tab) and stack_lengths(tab).is_empty()
  })
}
