// The lengths that the last one or two rings of a stack can add up to. With them, the search can
// tell halfway through a stack whether it's worth finishing.
import ../share/rings { Millimeters, Tag }
import ../share/stacks { Piece }
import ../share/threads { Thread, ThreadSize }
import ./ranks { Rank, unranked }
import ./shim_ranks { ShimRanks, ShimTable }

pub const longest_ending = 2

// Rings that lead to the camera from a thread that's open. `middle` is the size of the joint
// between two of them, if there are shims of that size.
pub data Ending { open_thread: Thread, rings: Int, loaners: Int, middle: ThreadSize? = none }

// A length that an ending can have. `needs` has any rings that it can't be made without.
data Sum { length: Millimeters, needs: [Tag?; 2] }

// Those of all the rings that make such an ending, from the shortest to the longest.
pub type Lengths { pub readonly ending: Ending, sums: List<Sum> }

pub type Endings { by_thread: Map<Thread, List<Lengths>> }

// `pieces` has each ring both ways round.
pub fn Endings.new(pieces: [Piece], camera: Thread, shims: ShimRanks) -> Endings {
  var found = Map<Ending, Map<Millimeters, Sum>>()
  for last in pieces {
    if not last.camera_side().screws_onto(camera) { continue }
    alone = Ending { open_thread: last.telescope_side().mate(), rings: 1, loaners: borrowed(last) }
    add(edit found.get_or_insert(alone, Map()), Sum {
      length: last.ring.length,
      needs: [last.tag, none],
    })

    middle = if shims.has_size(alone.open_thread.size) {
      some(alone.open_thread.size)
    } else {
      none
    }

    for before in pieces {
      if before.camera_side() != alone.open_thread or before.tag == last.tag { continue }
      pair = Ending {
        open_thread: before.telescope_side().mate(),
        rings: 2,
        loaners: borrowed(before) + borrowed(last),
        middle,
      }

      sum = Sum { length: before.ring.length + last.ring.length, needs: [before.tag, last.tag] }
      add(edit found.get_or_insert(pair, Map()), sum)
    }
  }

  var by_thread = Map<Thread, List<Lengths>>()
  for ending, sums in found {
    by_thread.get_or_insert(ending.open_thread, [])
      .push(Lengths { ending, sums: sums.values().sorted_by(sum => sum.length) })
  }

  Endings { by_thread }
}

fn add(edit sums: Map<Millimeters, Sum>, new: Sum) {
  for edit tag in sums.get_or_insert(new.length, new).needs {
    if not new.needs.has(tag) { tag = none }
  }
}

fn borrowed(piece: Piece) -> Int {
  if piece.tag.is_loaner { 1 } else { 0 }
}

pub fn Endings.after(self, open_thread: Thread) -> [Lengths] {
  @by_thread.get(open_thread) else return []
}

// The least that shims and being off add to a stack's rank, if such an ending is to fill the `gap`
// after `chain`. A stack may do worse, if the chain has a ring from each way to make a length.
pub fn Lengths.best_rank(self, chain: [Piece], gap: Millimeters, shims: ShimTable) -> Rank {
  // Of the lengths that shims can't make exact, only the nearest on each side can be the best.
  first_long = @sums.partition_point(sum => sum.length < gap)
  var best = unranked
  for sum in @sums[first_long..] {
    if not sum.is_left_by(chain) { continue }
    best = shims.rank_for(gap - sum.length)
    break
  }

  for _, sum in reverse @sums[..first_long] {
    shortfall = gap - sum.length
    with_shims = shims.rank_for(shortfall)
    if with_shims < best and not sum.is_left_by(chain) { continue }
    best = min(best, with_shims)
    if shortfall >= shims.thickest { break }
  }

  best
}

fn Sum.is_left_by(self, chain: [Piece]) -> Bool { not chain.any(piece => @needs.has(piece.tag)) }
