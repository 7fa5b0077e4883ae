// What a customer needs, and what it takes for a stack of rings and shims to meet that need.
import ./rings { Millimeters, Ring, Tag }
import ./threads { Thread }

pub const max_rings = 4
pub const max_shims = 3
pub const max_tolerance: Millimeters = 10

// With more shims than this on one joint, too little thread holds the camera.
pub const max_on_joint: Millimeters = 1

pub type Distance = Millimeters where 0 <= it <= 2_000, "Enter a distance from 0 to 2000 mm."

pub type Tolerance = Millimeters
  where 0 <= it <= max_tolerance, "Enter a tolerance from 0 to 10 mm."

// The threads are those on the telescope and the camera themselves.
pub data Need { telescope: Thread, camera: Thread, distance: Distance, tolerance: Tolerance }

// Which of the stacks that meet a need come first.
pub table Preference | label: Str {
  fewest_pieces      | "Fewest pieces"
  fewest_loaners     | "Fewest loaners"
  closest            | "Closest"
}

// A ring or a shim in a stack. Unless it's reversed, its `end_a` faces the telescope.
pub data Piece { tag: Tag, ring: Ring, is_reversed: Bool = false }

pub fn Piece.telescope_side(self) -> Thread {
  if @is_reversed { @ring.end_b } else { @ring.end_a }
}

pub fn Piece.camera_side(self) -> Thread {
  // Whichever way round a ring is, its two sides are its two ends.
  claim (@telescope_side(), result) == (@ring.end_a, @ring.end_b)
    or (@telescope_side(), result) == (@ring.end_b, @ring.end_a)

  if @is_reversed { @ring.end_a } else { @ring.end_b }
}

// Whether two rings, or two shims, are from one drawer and have the same length and ends.
pub fn are_twins(a: Piece, b: Piece) -> Bool {
  ends = (a.ring.end_a, a.ring.end_b)
  a.tag.is_loaner == b.tag.is_loaner
    and a.ring.is_shim == b.ring.is_shim
    and a.ring.length == b.ring.length
    and (ends == (b.ring.end_a, b.ring.end_b) or ends == (b.ring.end_b, b.ring.end_a))
}

// The pieces run from the telescope to the camera, so shims that are next to each other share a
// joint. A stack that doesn't meet its need can't be made, sent by a browser or saved.
pub data Stack { need: Need, pieces: List<Piece> }
  where meets(need, pieces), "Those rings don't join the two threads at that distance."

pub fn Stack.length(self) -> Millimeters { length_of(@pieces) }

// This is negative if the stack is too short.
pub fn Stack.excess(self) -> Millimeters { @length() - @need.distance }

// Lines of history are saved with this, and `Event.labels` reads it back.
pub fn Stack.tags(self) -> Text { @pieces.map(piece => piece.tag.label()).join(" + ") }

pub fn Stack.has(self, tag: Tag) -> Bool { @pieces.any(piece => piece.tag == tag) }

// Whether the same rings and shims join the same two threads, in any order.
pub fn Stack.is_same_as(self, other: Stack) -> Bool {
  (@need.telescope, @need.camera) == (other.need.telescope, other.need.camera)
    and @pieces.size == other.pieces.size
    and @pieces.all(piece => other.has(piece.tag))
}

pub fn loaners_in(pieces: [Piece]) -> Int { pieces.count(piece => piece.tag.is_loaner) }

pub fn shims_in(pieces: [Piece]) -> Int { pieces.count(piece => piece.ring.is_shim) }

pub fn rings_of(pieces: [Piece]) -> List<Piece> { pieces.filter(piece => not piece.ring.is_shim) }

pub fn length_of(pieces: [Piece]) -> Millimeters { pieces.sum(piece => piece.ring.length) }

// The rings on the two sides of a joint. None stands for the telescope, or for the camera.
pub data Sides { telescope: Tag?, camera: Tag? }

// The joint of each shim, from the telescope to the camera.
pub fn shim_joints(pieces: [Piece]) -> Map<Tag, Sides> {
  var joints = Map<Tag, Sides>()
  for at, piece in pieces {
    if not piece.ring.is_shim { continue }
    joints[piece.tag] = Sides {
      telescope: pieces[..at].last_where(it => not it.ring.is_shim)?.tag,
      camera: pieces[at..].first_where(it => not it.ring.is_shim)?.tag,
    }
  }

  joints
}

pub fn meets(need: Need, pieces: [Piece]) -> Bool {
  claim result == is_as_promised(need, pieces)

  shims = shims_in(pieces)
  if not (1 <= pieces.size - shims <= max_rings) or shims > max_shims { return false }
  if not leaves_enough_thread(pieces) { return false }
  var open_thread = need.telescope
  for i, piece in pieces {
    invariant is_chain(need.telescope, pieces[..i])
    invariant open_thread == if i == 0 { need.telescope } else { pieces[i - 1].camera_side() }

    if not piece.telescope_side().screws_onto(open_thread) { return false }
    if pieces[..i].any(earlier => earlier.tag == piece.tag) { return false }
    open_thread = piece.camera_side()
  }

  open_thread.screws_onto(need.camera)
    and (length_of(pieces) - need.distance).abs() <= need.tolerance
}

fn leaves_enough_thread(pieces: [Piece]) -> Bool {
  claim result == has_no_crowded_joint(pieces)

  for first in 0..pieces.size {
    for end in first + 1..=pieces.size {
      run = pieces[first..end]
      if run.all(piece => piece.ring.is_shim) and length_of(run) > max_on_joint { return false }
    }
  }

  true
}

// What NOTES.md promises of every stack.
pub spec fn is_as_promised(need: Need, pieces: [Piece]) -> Bool {
  total = pieces.sum(piece => piece.ring.length)
  1 <= pieces.count(piece => not piece.ring.is_shim) <= 4
    and pieces.count(piece => piece.ring.is_shim) <= 3
    and is_chain(need.telescope, pieces)
    and has_no_crowded_joint(pieces)
    and pieces[pieces.size - 1].camera_side().screws_onto(need.camera)
    and need.distance - need.tolerance <= total <= need.distance + need.tolerance
}

// No shims that are next to each other add up to more than 1 mm.
pub spec fn has_no_crowded_joint(pieces: [Piece]) -> Bool {
  every first in 0..pieces.size {
    every end in first + 1..=pieces.size {
      if every piece in pieces[first..end] { piece.ring.is_shim } {
        pieces[first..end].sum(piece => piece.ring.length) <= 1
      }
    }
  }
}

// Each piece goes onto what's before it, and none is used twice.
pub spec fn is_chain(telescope: Thread, pieces: [Piece]) -> Bool {
  (pieces.is_empty() or pieces[0].telescope_side().screws_onto(telescope))
    and every i in 1..pieces.size {
      pieces[i].telescope_side().screws_onto(pieces[i - 1].camera_side())
    }
    and every i in 0..pieces.size {
      every j in 0..i { pieces[i].tag != pieces[j].tag }
    }
}

pub spec fn has_no_repeats(pieces: [Piece]) -> Bool {
  every i in 0..pieces.size {
    every j in 0..i { pieces[i].tag != pieces[j].tag }
  }
}

// A shim has no threads, so it mustn't pass for an adapter. What's on the two sides of some shims,
// whether a ring, the telescope or the camera, screws together by itself, and is of their size.
pub proof fn shims_only_sit_on_true_joints(stack: Stack, first: Int, end: Int) {
  require 0 <= first <= end <= stack.pieces.size
  require every i in first..end { stack.pieces[i].ring.is_shim }

  spec before = if first == 0 {
    stack.need.telescope
  } else {
    stack.pieces[first - 1].camera_side()
  }

  spec after = if end == stack.pieces.size {
    stack.need.camera
  } else {
    stack.pieces[end].telescope_side()
  }

  claim before.size == after.size and before.gender != after.gender
  claim every i in first..end { stack.pieces[i].ring.end_a.size == before.size }

  if first < end { shims_only_sit_on_true_joints(stack, first, end - 1) }
}
