// Getting from one screen to another.
import test_tabs { css }
import server/scenarios
import ./main { play }
import ./sample_people { signed_in }
import ./sample_ranch { open_ranch, with_adapter }

with scenarios

test "the menu leads back to the first screen" with test_tabs {
  play(() => {
    (tom, ann, _) = open_ranch(with_adapter)
    (person, label) = each((tom, "To fit"), (copy ann.client, "My telescopes"))
    tab = person.open_tab("/loaners")
    tab.click(label)
    expect tab.address() == "/" and tab.texts(css("h1")) == [label]
  })
}

// A link's address is only tested when it's pressed, so this finds every screen and presses them
// all.
test "every link that a person can reach leads to a screen that they may see" with test_tabs {
  set_time_limit(2m)
  play(() => {
    (tom, ann, _) = open_ranch(with_adapter)
    _ = ann.fitted_for(10, tom)
    _ = ann.pick_for(21)

    // Ann has four screens in her menu, her telescope's and its finder. Staff have five in theirs,
    // two for each telescope, and the drawers of all four people.
    (person, screens) = each((copy ann.client, 6), (tom, 13), (signed_in("admin"), 13))
    tab = person.open_tab("/")
    var found: List<Text> = ["/"], done = 0
    while done < found.size {
      address = copy found[done]
      done += 1
      tab.visit(address)
      for label in tab.texts(css("a")) {
        tab.click(css("a", text: label))
        expect tab.count(css("h1")) == 1 and not tab.is_visible("Go to the first page")
        if not found.has(tab.address()) { found.push(tab.address()) }
        if tab.address() != address { tab.back() }
      }
    }

    expect found.size == screens
  })
}
