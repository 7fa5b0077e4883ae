// The lengths that the last one or two rings of a stack can add up to. With them, the search can
// tell halfway through a stack whether it's worth finishing.
import ../share/rings { Millimeters }
import ../share/stacks { Piece }
import ../share/threads { Thread }

pub const longest_ending = 2

// Rings that lead to the camera from a thread that's open.
pub data Ending { open_thread: Thread, rings: Int, loaners: Int }

// Each list is sorted.
pub type Endings { lengths: Map<Ending, List<Millimeters>> }

// `pieces` has each ring both ways round.
pub fn Endings.new(pieces: [Piece], camera: Thread) -> Endings {
  var found = Map<Ending, Set<Millimeters>>()
  for last in pieces {
    if not last.camera_side().screws_onto(camera) { continue }
    alone = Ending { open_thread: last.telescope_side().mate(), rings: 1, loaners: borrowed(last) }
    found.get_or_insert(alone, Set()).add(last.ring.length)
    for before in pieces {
      if before.camera_side() != alone.open_thread or before.tag == last.tag { continue }
      pair = Ending {
        open_thread: before.telescope_side().mate(),
        rings: 2,
        loaners: borrowed(before) + borrowed(last),
      }

      found.get_or_insert(pair, Set()).add(before.ring.length + last.ring.length)
    }
  }

  var lengths = Map<Ending, List<Millimeters>>()
  for ending, sums in found { lengths[ending] = sums.keys().sorted() }
  Endings { lengths }
}

fn borrowed(piece: Piece) -> Int {
  if piece.tag.is_loaner { 1 } else { 0 }
}

// How close such an ending can come to filling `gap`, or none if there isn't one. A stack may do
// worse, since it may have used those rings already.
pub fn Endings.least_error(self, ending: Ending, gap: Millimeters) -> Millimeters? {
  lengths = try @lengths.get(ending)
  above = lengths.partition_point(length => length < gap)
  neighbors = lengths[max(above - 1, 0)..min(above + 1, lengths.size)]
  (try neighbors.min_by(length => (length - gap).abs()) - gap).abs()
}
