import calls { Seen }
import test_tabs { css }
import server/scenarios
import ./main { play }
import ./sample_ranch { open_ranch, with_adapter, with_shims }
import ./samples { esprit }
import ./telescopes

with scenarios

test "the history says who did what, newest first, and goes with its telescope" with test_tabs {
  play(() => {
    (tom, ann, bo) = open_ranch(with_adapter)
    _ = bo.pick_for(30)
    _ = ann.pick_for(11)
    ann.withdraw()
    _ = ann.fitted_for(31, tom)
    ann.take_off(tom)
    expect ann.client.open_tab(ann.address()).texts(css(".history p")) == [
      "tom took off R2 + L1 (31.00 mm)",
      "tom fitted R2 + L1 (31.00 mm)",
      "tom started fitting R2 + L1 (31.00 mm)",
      "ann picked R2 + L1 (31.00 mm)",
      "ann withdrew L2 (11.20 mm)",
      "ann picked L2 (11.20 mm)",
    ]
    expect bo.client.send(Server.history.recent(ann.telescope)) fails e and e.kind is :not_found

    tom.send(Server.telescopes.remove(ann.telescope, Seen.of(esprit)))
    expect tom.send(Server.history.recent(ann.telescope)) fails e and e.kind is :not_found
    expect tom.send(Server.history.recent(bo.telescope)).size == 1
  })
}

test "a telescope's screen shows its last 50 lines" with test_tabs {
  play(() => {
    (tom, ann, _) = open_ranch(with_shims)
    for _ in 0..13 { ann.fitted_and_taken_off(21, tom) }
    lines = ann.client.open_tab(ann.address()).texts(css(".history p"))
    expect lines.size == 50
    expect lines[0] == "tom took off R1 (21.00 mm)" and lines[49] == "tom fitted R1 (21.00 mm)"
  })
}
