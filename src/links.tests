// Getting from one screen to another.
import test_tabs { css }
import server/scenarios
import ./main { play }
import ./sample_ranch { open_ranch }

with scenarios

test "the menu leads back to the first screen" with test_tabs {
  play(() => {
    (tom, ann, _) = open_ranch()
    (person, label) = each((tom, "To fit"), (copy ann.client, "My telescopes"))
    tab = person.open_tab("/loaners")
    tab.click(label)
    expect tab.address() == "/" and tab.texts(css("h1")) == [label]
  })
}
