import ../share/rings { Millimeters }
import ../share/stacks { Distance, Tolerance }
import ../share/threads { Gender }
import ./samples { adapter, loaner, need_of, own, shim, spacer }
import ./slow_finder { every_shimming, parts_list, score, skips_a_twin, small_shims, SmallShims }

fn found(distance: Distance, shims: [Piece], fitted: [Piece] = []) -> List<Text> {
  best_shimmings(need_of(distance, 0), [own(1, spacer(21))], ShimBox(shims), :closest, fitted)
    .map(stack => stack.tags())
}

test "three shims share two joints only if two of them fit on one" {
  (thick, thin) = (loaner(1, shim(1)), loaner(2, shim(0.4)))
  expect found(23, [copy thin, copy thick, loaner(3, shim(0.6))]) == ["L2 + L3 + R1 + L1"]
  expect found(23.01, [thin, thick, loaner(3, shim(0.61))]).is_empty()
}

test "a fitted shim stays on its joint, unless the others then have no room" {
  (ring, first, second) = (own(1, spacer(21)), loaner(1, shim(0.5)), loaner(2, shim(0.4)))
  shims = [copy first, copy second, loaner(3, shim(0.7))]
  expect found(22.2, shims, [copy ring, copy first]) == ["L3 + R1 + L1"]
  expect found(22.6, shims, [copy ring, copy first, copy second]) == ["L3 + R1 + L1 + L2"]
  expect found(22.6, shims, [first, ring, second]) == ["L1 + L2 + R1 + L3"]
}

// ## Against a slow model

data Joint { is_wide: Bool, gender: Gender }
type Chain = List<Joint> where 2 <= it.size <= 5
type Tenths = Int where 0 <= it <= 32

test "the shortlist is the best of all the choices of shims, with none repeated" (
  joints: Chain,
  drawn: SmallShims,
  extra: Tenths,
  tolerance: Tenths,
  preference: Preference,
) {
  threads =
    joints.map(it => Thread { size: if it.is_wide { :m48 } else { :m42 }, gender: it.gender })
  rings =
    List.filled_by(threads.size - 1, i => own(i, adapter(5, threads[i].mate(), threads[i + 1])))
  need = Need {
    telescope: threads[0],
    camera: threads[rings.size].mate(),
    distance: Distance(length_of(rings) + Millimeters.units(extra * 10 - 10)),
    tolerance: Tolerance(Millimeters.units(tolerance * 5)),
  }

  shims = small_shims(drawn)
  scores =
    Map.of(every_shimming(need, rings, shims), it => (parts_list(it), score(need, preference, it)))
  var expected = scores.values().sorted()
  expected.truncate(8)

  stacks = best_shimmings(need, rings, ShimBox(shims), preference)
  expect stacks.map(it => score(need, preference, it.pieces)) == expected
  expect Set.of(stacks.map(it => parts_list(it.pieces))).size == stacks.size
  for stack in stacks {
    expect stack.pieces.filter(it => not it.ring.is_shim) == rings
    expect scores.has(parts_list(stack.pieces)) and not skips_a_twin(stack.pieces, shims)
  }
}
