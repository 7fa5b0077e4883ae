// A slow, plain model of the finder's rules about shims, for its tests to compare with.
import ../share/rings { Millimeters, Thickness }
import ../share/stacks { Need, Piece, Preference }
import ./samples { loaner, own, shim }

// Few thicknesses and sizes make twins, ties and full joints common.
type Fifths = Int where 1 <= it <= 5
pub data SmallShim { is_loaner: Bool, is_wide: Bool, fifths: Fifths }
pub type SmallShims = List<SmallShim> where it.size <= 8

// They're numbered from 100.
pub fn small_shims(drawn: [SmallShim]) -> List<Piece> {
  List.filled_by(drawn.size, i => {
    ring = shim(
      Thickness(Millimeters.units(drawn[i].fifths * 20)),
      if drawn[i].is_wide { :m48 } else { :m42 },
    )
    if drawn[i].is_loaner { loaner(100 + i, ring) } else { own(100 + i, ring) }
  })
}

// Leaves each shim out, or puts it on each joint in turn. Returns the pieces of each stack that's
// within the tolerance, with the rings first.
pub fn every_shimming(need: Need, rings: [Piece], shims: [Piece]) -> List<List<Piece>> {
  sizes = rings.map(it => it.telescope_side().size) + [need.camera.size]
  var ways: List<List<(Int, Piece)>> = [[]]
  for piece in shims {
    for way in copy ways {
      for joint, size in sizes {
        carried = way.filter(it => it.0 == joint).sum(it => it.1.ring.length.units)
        if way.size < 3
            and size == piece.ring.end_a.size
            and carried + piece.ring.length.units <= 100 {
          ways.push(way + [(joint, copy piece)])
        }
      }
    }
  }

  ways
    .map(way => rings + way.map(it => copy it.1))
    .filter(pieces => error_of(need, pieces) <= need.tolerance.units)
}

fn error_of(need: Need, pieces: [Piece]) -> Int {
  (pieces.sum(it => it.ring.length.units) - need.distance.units).abs()
}

// Lower is better.
pub fn score(need: Need, preference: Preference, pieces: [Piece]) -> List<Int> {
  shims = pieces.filter(it => it.ring.is_shim).size
  borrowed = pieces.filter(it => it.tag.is_loaner).size
  match preference {
    :fewest_pieces => [pieces.size, shims, borrowed, error_of(need, pieces)]
    :fewest_loaners => [borrowed, pieces.size, shims, error_of(need, pieces)]
    :closest => [error_of(need, pieces), pieces.size, shims, borrowed]
  }
}

// This is the same for two stacks that differ only in their order, or in which twin they use.
pub fn parts_list(pieces: [Piece]) -> List<Text> {
  pieces
    .map(it => {
      ends = [it.ring.end_a.label(), it.ring.end_b.label()].sorted().join(" ")
      "{it.tag.is_loaner} {it.ring.is_shim} {it.ring.length} {ends}"
    })
    .sorted()
}

// Whether a stack has one of `given`, but not an identical one that comes before it.
pub fn skips_a_twin(pieces: [Piece], given: [Piece]) -> Bool {
  are_used = given.map(piece => pieces.any(it => it.tag == piece.tag))
  for later in 0..given.size {
    for earlier in 0..later {
      if are_used[later]
          and not are_used[earlier]
          and parts_list(given[later..=later]) == parts_list(given[earlier..=earlier]) {
        return true
      }
    }
  }

  false
}
