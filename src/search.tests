import ../share/rings
import ../share/threads { Gender, Thread }
import ./samples { adapter, female, loaner, male, need_of, own, shim, spacer }
import ./slow_finder { every_shimming, parts_list, score, skips_a_twin, small_shims, SmallShim }

fn found(need: Need, usable: [Piece], preference: Preference = :fewest_pieces) -> List<Text> {
  best_stacks(need, usable, preference)
    .map(stack => stack.pieces.map(it => it.tag.label()).join(" "))
}

test "no rings make no stack, even for no distance" { expect found(need_of(0), []).is_empty() }

test "a shim alone is no stack, and isn't the twin of a ring that's as thin" {
  expect found(need_of(0.5), [own(1, shim(0.5))]).is_empty()
  expect found(need_of(0.5, 0), [own(1, shim(0.5)), own(2, spacer(0.5))]) == ["R2"]
}

test "a ring isn't used twice, and a fifth isn't used at all" {
  rings = List.filled_by(5, i => own(i + 1, spacer(5)))
  expect found(need_of(10), rings[..1]).is_empty()
  expect found(need_of(20), rings) == ["R1 R2 R3 R4"]
  expect found(need_of(25), rings).is_empty()
}

test "rings are turned round and put in order to bridge two sizes" {
  need = Need { ..need_of(25), telescope: male(:m48) }
  rings = [
    own(1, spacer(10)),
    own(2, adapter(0, male(:m42), female(:m48))),
    loaner(1, spacer(15, :m48)),
  ]
  expect found(need, rings) == ["L1 R2 R1"]
  expect best_stacks(need, rings, :closest)[0].pieces.map(it => it.is_reversed)
    == [false, true, false]
}

test "each preference puts a different stack first" {
  rings = [loaner(1, spacer(20.2)), own(1, spacer(12)), own(2, spacer(8.4)), loaner(2, spacer(8))]
  expect found(need_of(20), rings, :fewest_pieces) == ["L1", "R1 R2", "R1 L2"]
  expect found(need_of(20), rings, :fewest_loaners) == ["R1 R2", "L1", "R1 L2"]
  expect found(need_of(20), rings, :closest) == ["R1 L2", "L1", "R1 R2"]
}

// ## Against a slow model
// Rings are drawn from two sizes and a few lengths, so that twins, ties and stacks are common.

type Small = Int where 0 <= it <= 4
data SmallThread { is_wide: Bool, gender: Gender }
data SmallRing { is_loaner: Bool, length: Small, end_a: SmallThread, end_b: SmallThread? }
type SmallRings = List<SmallRing> where it.size <= 8

fn SmallThread.thread(self) -> Thread {
  Thread { size: if @is_wide { :m48 } else { :m42 }, gender: @gender }
}

// Without an `end_b`, it's a spacer.
fn SmallRing.piece(self, number: Int) -> Piece {
  end_a = @end_a.thread()
  ring = adapter(mm(@length), end_a, @end_b?.thread() else end_a.mate())
  if @is_loaner { loaner(number, ring) } else { own(number, ring) }
}

fn mm(whole: Int) -> Millimeters { Millimeters.units(whole * 100) }

// Tries every sequence of up to four rings, with each ring both ways round.
fn every_chain(need: Need, rings: [Piece], chain: [Piece]) -> List<List<Piece>> {
  var chains = List<List<Piece>>()
  if chain.last()?.camera_side() == need.camera.mate() { chains.push(chain) }
  if chain.size == 4 { return chains }
  for ring in rings {
    if chain.any(it => it.tag == ring.tag) { continue }
    for is_reversed in [false, true] {
      next = Piece { ..ring, is_reversed }
      if next.telescope_side().screws_onto(chain.last()?.camera_side() else need.telescope) {
        chains.append(every_chain(need, rings, chain + [next]))
      }
    }
  }

  chains
}

test "the shortlist is the best of all the stacks there are, with none repeated" (
  drawn: SmallRings,
  shims: FewShims,
  ends: (SmallThread, SmallThread),
  distance: (Small, Small),
  tolerance: Small,
  preference: Preference,
) {
  rings = List.filled_by(drawn.size, i => drawn[i].piece(i))
  need = Need {
    telescope: ends.0.thread(),
    camera: ends.1.thread(),
    distance: mm(distance.0 + 2 * distance.1),
    tolerance: mm(tolerance),
  }

  compare_with_model(need, rings, preference)
  compare_with_model(need, rings, preference, small_shims(shims))
}

// Seven spacers of one thread make far more stacks than the shortlist has room for.
test "a full shortlist still gives way to a better stack" (
  drawn: [(Small, Bool); 7],
  distance: Small,
  preference: Preference,
) {
  rings = List.filled_by(7, i => {
    ring = spacer(mm(drawn[i].0 + i % 3))
    if drawn[i].1 { loaner(i, ring) } else { own(i, ring) }
  })

  compare_with_model(need_of(mm(distance + 5), 3), rings, preference)
}

type FewShims = List<SmallShim> where it.size <= 5
type Tenths = Int where 0 <= it <= 15

// A ring's length and its threads matter less here, so that most draws have many stacks.
test "each choice of rings is shown once, with the shims that rank it best" (
  drawn: [(Small, Bool, Bool, Bool); 6],
  shims: FewShims,
  is_turned: Bool,
  distance: (Small, Tenths),
  tolerance: Small,
  preference: Preference,
) {
  set_time_limit(2m)
  rings = List.filled_by(6, i => {
    (length, is_loaner, is_wide_a, is_wide_b) = drawn[i]
    end_a = SmallThread { is_wide: is_wide_a and i > 1, gender: :female }
    end_b = SmallThread { is_wide: is_wide_b and i > 1, gender: :male }
    SmallRing { is_loaner, length, end_a, end_b }.piece(i)
  })

  need = Need {
    telescope: if is_turned { female(:m42) } else { male(:m42) },
    camera: if is_turned { male(:m42) } else { female(:m42) },
    distance: mm(distance.0 * 2) + Millimeters.units(distance.1 * 10),
    tolerance: Millimeters.units(tolerance * tolerance * 10),
  }

  compare_with_model(need, rings, preference, small_shims(shims))
}

fn compare_with_model(need: Need, rings: [Piece], preference: Preference, shims: [Piece] = []) {
  var scores = Map<List<Text>, List<Int>>()
  for chain in every_chain(need, rings, []) {
    best =
      every_shimming(need, chain, shims).map(it => score(need, preference, it)).min() else continue
    edit known = scores.get_or_insert(parts_list(chain), best)
    if best < known { known = best }
  }

  var expected = scores.values().sorted()
  expected.truncate(8)

  stacks = best_stacks(need, shims + rings, preference)
  expect stacks.map(it => score(need, preference, it.pieces)) == expected
  choices = stacks.map(stack => parts_list(stack.pieces.filter(it => not it.ring.is_shim)))
  expect Set.of(choices).size == stacks.size
  expect not stacks.any(it => skips_a_twin(it.pieces, shims + rings))
}

// Every ring fits every other, and no stack is exact, so there's little that the search can skip.
test "three hundred spacers of one thread, in sixty lengths, can be searched" {
  rings = List.filled_by(300, i => loaner(i, spacer(Millimeters.units(50 + i % 60 * 50))))
  stacks = best_stacks(need_of(77.77, 10), rings, each(Preference.all))
  expect stacks.size == 8 and stacks.all(it => it.excess() == 0.23 and it.pieces.size == 3)
}

// Every chain that begins with R1 would do best to end with R1 too.
test "a search isn't slowed by endings that need a ring twice" {
  rings = [own(1, spacer(26)), own(2, spacer(19))]
    + List.filled_by(500, i => loaner(i, spacer(Millimeters.units(2_000 + i))))
  expect found(need_of(99, 10), rings)[0] == "R1 L499 L498 R2"
}
