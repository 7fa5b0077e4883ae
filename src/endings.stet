// The lengths that the last one or two rings of a stack can add up to. With them, the search can
// tell halfway through a stack whether it's worth finishing.
import ../share/rings { Millimeters }
import ../share/stacks { Piece }
import ../share/threads { Thread, ThreadSize }
import ./ranks { Rank, unranked }
import ./shim_ranks { ShimRanks, ShimTable }

pub const longest_ending = 2

// Rings that lead to the camera from a thread that's open. `middle` is the size of the joint
// between two of them, if there are shims of that size.
pub data Ending { open_thread: Thread, rings: Int, loaners: Int, middle: ThreadSize? = none }

// Those of all the rings that make such an ending. They're sorted.
pub type Lengths { pub readonly ending: Ending, sums: List<Millimeters> }

pub type Endings { by_thread: Map<Thread, List<Lengths>> }

// `pieces` has each ring both ways round.
pub fn Endings.new(pieces: [Piece], camera: Thread, shims: ShimRanks) -> Endings {
  var found = Map<Ending, Set<Millimeters>>()
  for last in pieces {
    if not last.camera_side().screws_onto(camera) { continue }
    alone = Ending { open_thread: last.telescope_side().mate(), rings: 1, loaners: borrowed(last) }
    found.get_or_insert(alone, Set()).add(last.ring.length)
    middle = if shims.has_size(alone.open_thread.size) { some(alone.open_thread.size) } else { none }
    for before in pieces {
      if before.camera_side() != alone.open_thread or before.tag == last.tag { continue }
      pair = Ending {
        open_thread: before.telescope_side().mate(),
        rings: 2,
        loaners: borrowed(before) + borrowed(last),
        middle,
      }

      found.get_or_insert(pair, Set()).add(before.ring.length + last.ring.length)
    }
  }

  var by_thread = Map<Thread, List<Lengths>>()
  for ending, sums in found {
    by_thread.get_or_insert(ending.open_thread, []).push(Lengths { ending, sums: sums.keys().sorted() })
  }

  Endings { by_thread }
}

fn borrowed(piece: Piece) -> Int {
  if piece.tag.is_loaner { 1 } else { 0 }
}

pub fn Endings.after(self, open_thread: Thread) -> [Lengths] {
  @by_thread.get(open_thread) else return []
}

// The least that shims and being off add to a stack's rank, if such an ending is to fill `gap`. A
// stack may do worse, since it may have used those rings already.
pub fn Lengths.best_rank(self, gap: Millimeters, shims: ShimTable) -> Rank {
  // Of the lengths that shims can't make exact, only the nearest on each side can be the best.
  first = max(@sums.partition_point(sum => sum < gap - shims.thickest) - 1, 0)
  var best = unranked
  for sum in @sums[first..] {
    best = min(best, shims.rank_for(gap - sum))
    if sum >= gap { break }
  }

  best
}
