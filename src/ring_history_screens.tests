// The "History" button, and what it shows.
import calls { Edit, Seen }
import test_tabs { BrowserTab, css }
import server/scenarios { wait }
import ../share/rings { ranch }
import ../share/telescope_records { Nameplate }
import ./drawers
import ./main { play }
import ./page_steps { type_reason }
import ./sample_ranch { open_ranch, with_shims }
import ./samples { esprit, spacer }
import ./telescopes

with scenarios

fn lines(tab: BrowserTab) -> List<Text> { tab.texts(css("dialog .history p")) }
fn links(tab: BrowserTab) -> List<Text> { tab.texts(css("dialog .history a")) }

test "a ring or a shim that was never picked has nothing to show" with test_tabs {
  play(() => {
    (_, ann, _) = open_ranch(with_shims)
    (address, tag, name) = each(("/rings", "R1", "Spacer"), ("/loaners", "L2", "Washer"))
    tab = ann.client.open_tab(address)
    tab.click("History of {tag}")
    expect tab.texts(css("dialog hgroup > *")) == [Text("History of {tag}"), name]
    expect tab.is_visible("Fittings: 0") and tab.is_visible("Nothing to show yet.")
    tab.click("Close")
    expect tab.count(css("dialog")) == 0
  })
}

test "each line reads as on its telescope's screen, and links there" with test_tabs {
  play(() => {
    (tom, ann, _) = open_ranch(with_shims)
    _ = ann.fitted_for(31.2, tom, 0)
    _ = ann.fitted_for(31.5, tom, 0)
    tab = ann.client.open_tab("/loaners")
    tab.click("History of L2")
    expect tab.is_visible("Fittings: 1") and lines(tab).size == 3

    tab.visit("/rings")
    tab.click("History of R1")
    (shown, times) = (lines(tab), tab.texts(css("dialog .history small")))
    expect tab.is_visible("Fittings: 2") and not tab.is_visible("Nothing to show yet.")
    expect shown[0] == "tom fitted L3 + R1 + L1 (31.50 mm)"
    expect links(tab) == List.filled(6, Text("Esprit, B-12"))

    tab.click(css("dialog li:first-child a"))
    expect tab.address() == ann.address() and tab.count(css("dialog")) == 0
    expect tab.texts(css(".history p")) == shown
    expect tab.texts(css(".history small")).map(it => Text("{it} · Esprit, B-12")) == times
  })
}

test "each list opens its own drawer's history, and a customer sees only her part" with test_tabs {
  play(() => {
    (tom, ann, bo) = open_ranch(with_shims)
    ann.fitted_and_taken_off(31, tom)
    _ = bo.pick_for(40, 0)
    bo.withdraw()
    (hers, his) = (List.filled(4, Text("Esprit, B-12")), List.filled(2, Text("RedCat, A-4")))
    (person, address, tag, fittings, expected) = each(
      (copy tom, Text("/loaners"), "L1", 1, his + hers),
      (copy tom, Text("/customers/{ann.id}"), "R1", 1, copy hers),
      (copy tom, Text("/customers/{bo.id}"), "R1", 0, copy his),
      (copy bo.client, Text("/loaners"), "L1", 0, copy his),
    )

    tab = person.open_tab(address)
    tab.click("History of {tag}")
    expect tab.is_visible("Fittings: {fittings}") and links(tab) == expected
    expect tab.is_visible("This covers only your own telescopes.")
      == (tag == "L1" and fittings == 0)
  })
}

test "an open history follows new lines and piers, and says when its ring goes" with test_tabs {
  play(() => {
    (tom, ann, _) = open_ranch(with_shims)
    tab = tom.open_tab("/loaners")
    tab.click("History of L1")
    _ = ann.pick_for(31, 0)
    wait(3s)
    expect lines(tab) == ["ann picked R1 + L1 (31.00 mm)"]

    bench = tom.open_tab("/")
    type_reason(bench, "L1's thread is damaged")
    bench.click("Decline it")
    moved = Nameplate { name: "Esprit 100", pier: "C-1" }
    _ = tom.send(Server.telescopes.correct(ann.telescope, Edit.of(esprit, moved)))
    wait(3s)
    expect lines(tab) == ["tom declined R1 + L1 (31.00 mm)", "ann picked R1 + L1 (31.00 mm)"]
    expect tab.texts(css("dialog li:first-child blockquote")) == ["L1's thread is damaged"]
    expect links(tab) == List.filled(2, Text("Esprit 100, C-1"))

    tom.send(Server.drawers.remove(ranch, 1, Seen.of(spacer(10))))
    wait(3s)
    expect tab.is_visible("L1 has been removed.") and lines(tab).is_empty()
  })
}

test "a history says so when the last ring in its drawer is removed" with test_tabs {
  play(() => {
    (tom, ann, _) = open_ranch(with_shims)
    tab = ann.client.open_tab("/rings")
    tab.click("History of R1")
    tom.send(Server.drawers.remove(ann.id, 1, Seen.of(spacer(21))))
    wait(3s)
    expect tab.is_visible("R1 has been removed.")
  })
}
