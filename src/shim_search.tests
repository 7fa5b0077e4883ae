// The finder adds shims by itself.
import server/scenarios
import ../share/rings { ranch }
import ../share/stacks { loaners_in, Need }
import ./drawers
import ./main { play }
import ./sample_ranch { open_ranch, Stock, with_two_shim_sizes }
import ./samples { adapter, female, male, need_of, shim, spacer }

with scenarios

test "shims make up the last few tenths, and count toward the nearest miss" {
  play(() => {
    (_, ann, _) = open_ranch(with_two_shim_sizes)
    expect ann.finds(need_of(21.7, 0)) == ["L2 + L3 + R1: 21.70"]
    expect loaners_in(ann.stacks_for(21.7, 0)[0].pieces) == 2

    // L4 fits no joint, and a shim alone is no stack.
    expect ann.finds(need_of(21.3, 0)) == ["missed by -0.10"]
    expect ann.finds(need_of(0.5, 0)) == ["missed by 9.50"]
  })
}

test "shims that are too thick to share a joint get one each" {
  play(() => {
    (_, ann, _) = open_ranch(Stock { loaners: [spacer(10), shim(0.6), shim(0.6), shim(0.6)] })
    expect ann.finds(need_of(22.2, 0)) == ["L2 + R1 + L3: 22.20"]
    expect ann.finds(need_of(22.8, 0)) == ["missed by -0.60"]
    expect ann.finds(need_of(32.8, 0)) == ["L2 + R1 + L3 + L1 + L4: 32.80"]
  })
}

test "a stack has at most three shims" {
  play(() => {
    (_, ann, _) = open_ranch(Stock { loaners: [spacer(10)] + List.filled(4, shim(0.1)) })
    expect ann.finds(need_of(21.3, 0)) == ["L2 + L3 + L4 + R1: 21.30"]
    expect ann.finds(need_of(21.4, 0)) == ["missed by -0.10"]
  })
}

test "each shim goes on a joint of its own size, which takes exactly 1 mm" {
  play(() => {
    (_, ann, _) = open_ranch(Stock {
      anns: [adapter(16.5, female(:m48), male(:m42))],
      loaners: [shim(0.8, :m48), shim(0.2, :m48), shim(0.3, :m48), shim(0.2)],
    })

    need = Need { ..need_of(17.7, 0), telescope: male(:m48) }
    expect ann.finds(need) == ["L1 + L2 + R1 + L4: 17.70"]
    expect ann.finds(Need { ..need, distance: 17.6 })[0].starts_with("missed")
  })
}

test "each order gives each choice of rings the shims that rank it best" {
  play(() => {
    (tom, ann, _) = open_ranch(with_two_shim_sizes)
    _ = tom.send(Server.drawers.add(ann.id, shim(0.4)))
    for ring in [spacer(11.35), spacer(21.68)] { _ = tom.send(Server.drawers.add(ranch, ring)) }
    need = need_of(21.5, 0.2)
    expect ann.finds(need, :fewest_pieces) == ["L6: 21.68", "L5 + L1: 21.35", "R2 + R1: 21.40"]
    expect ann.finds(need, :fewest_loaners) == ["R2 + R1: 21.40", "L6: 21.68", "L5 + L1: 21.35"]
    expect ann.finds(need, :closest) == ["L3 + R1: 21.50", "L2 + L5 + L1: 21.55", "L6: 21.68"]
  })
}
