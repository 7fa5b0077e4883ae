// Threads and rings for the other tests to use.
import ../share/rings { Ring, RingLength, Shim, Tag, Thickness }
import ../share/stacks { Distance, Need, Piece, Tolerance }
import ../share/threads { Thread, ThreadSize }

pub fn male(size: ThreadSize) -> Thread { Thread { size, gender: :male } }
pub fn female(size: ThreadSize) -> Thread { Thread { size, gender: :female } }

pub fn spacer(length: RingLength, size: ThreadSize = :m42) -> Ring {
  Ring { name: "Spacer", length, end_a: female(size), end_b: male(size) }
}

pub fn adapter(length: RingLength, end_a: Thread, end_b: Thread) -> Ring {
  Ring { name: "Adapter", length, end_a, end_b }
}

pub fn shim(thickness: Thickness, size: ThreadSize = :m42) -> Ring {
  Shim { name: "Washer", size, thickness }.as_ring()
}

pub fn own(number: Int, ring: Ring) -> Piece {
  Piece { tag: Tag { is_loaner: false, number }, ring }
}

pub fn loaner(number: Int, ring: Ring) -> Piece {
  Piece { tag: Tag { is_loaner: true, number }, ring }
}

// A need that plain M42 spacers can meet.
pub fn need_of(distance: Distance, tolerance: Tolerance = 0.5) -> Need {
  Need { telescope: male(:m42), camera: female(:m42), distance, tolerance }
}
