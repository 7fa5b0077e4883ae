// What the page shows of a stack's shims.
import test_tabs { css }
import server/scenarios
import ../share/rings { Ring }
import ../share/stacks { Stack }
import ./main { play }
import ./page_steps { summaries }
import ./sample_ranch { open_ranch, Stock }
import ./samples { loaner, need_of, own, shim, spacer }

with scenarios

test "each shim is listed at its joint, wherever its stack is drawn" with test_tabs {
  play(() => {
    (tom, ann, _) = open_ranch(Stock { loaners: [spacer(10), shim(0.6), shim(0.7), shim(0.8)] })
    tab = ann.client.open_tab(ann.finder_address("33.1", "0"))
    expect summaries(tab) == ["33.10 mm | exact | 2 rings, 3 shims, 4 on loan"]
    in_full: List<Text> = [
      "M42×0.75 shim, between the telescope and R1",
      "M42×0.75 female → M42×0.75 male",
      "M42×0.75 shim, between R1 and L1",
      "M42×0.75 female → M42×0.75 male",
      "M42×0.75 shim, between L1 and the camera",
    ]

    in_brief: List<Text> = [
      "L2 0.60 mm shim, between the telescope and R1",
      "L3 0.70 mm shim, between R1 and L1",
      "L4 0.80 mm shim, between L1 and the camera",
    ]

    expect tab.texts(css(".piece small")) == in_full
    tab.click("Pick L2 + R1 + L3 + L1 + L4")
    expect tab.texts(css("dialog .shim-list li")) == in_brief
    tab.click("Reserve and send")
    for screen in [copy tab, tom.open_tab("/")] {
      expect screen.texts(css(".piece .tag")) == ["L2", "R1", "L3", "L1", "L4"]
      expect screen.texts(css(".piece .number"))
        == ["0.60 mm", "21.00 mm", "0.70 mm", "10.00 mm", "0.80 mm"]
      expect screen.texts(css(".piece small")) == in_full
    }

    for cards in [ann.client.open_tab("/"), tom.open_tab("/customers/{ann.id}")] {
      expect cards.texts(css(".shim text")) == ["L2", "L3", "L4"]
      expect cards.texts(css(".shim-list li")) == in_brief
    }
  })
}

test "the thinnest shims can be seen and told apart, even beside long rings and a flush one"
    with test_tabs {
  set_time_limit(3m)
  play(() => {
    rings: List<Ring> = [shim(0.05), shim(0.05), spacer(0), shim(0.05), spacer(500)]
    (tom, ann, _) = open_ranch(Stock { anns: [spacer(500)], loaners: rings })
    pieces = [own(1, spacer(500))] + List.filled_by(rings.size, i => loaner(i + 1, rings[i]))
    ann.gets_fitted(Stack { need: need_of(1_000.15, 0), pieces }, tom)
    tab = ann.client.open_tab("/")
    tab.resize(390, 800)

    shims = tab.bounding_boxes(css(".shim rect"))
    shapes = shims + tab.bounding_boxes(css(".ring polygon"))
    expect shims.size == 3 and shims.all(box => box.width >= 2.0)
    expect shims.all(box => shapes.count(other => other.overlaps(box)) == 1)
  })
}
