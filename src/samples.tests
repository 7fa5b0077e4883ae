// Threads, rings and telescopes for the other tests to use.
import ../share/rings { Ring, RingLength, Shim, Tag, Thickness }
import ../share/stacks { Distance, Need, Piece, Tolerance }
import ../share/telescope_records { Nameplate }
import ../share/threads { Thread, ThreadSize }

pub const esprit = Nameplate { name: "Esprit", pier: "B-12" }
pub const redcat = Nameplate { name: "RedCat", pier: "A-4" }

pub fn male(size: ThreadSize) -> Thread { Thread { size, gender: :male } }
pub fn female(size: ThreadSize) -> Thread { Thread { size, gender: :female } }

pub fn spacer(length: RingLength, size: ThreadSize = :m42) -> Ring {
  Ring { name: "Spacer", length, end_a: female(size), end_b: male(size) }
}

pub fn adapter(length: RingLength, end_a: Thread, end_b: Thread) -> Ring {
  Ring { name: "Adapter", length, end_a, end_b }
}

// A shim as a technician describes it, and then as it's listed.
pub fn washer(thickness: Thickness, size: ThreadSize = :m42) -> Shim {
  Shim { name: "Washer", size, thickness }
}

pub fn shim(thickness: Thickness, size: ThreadSize = :m42) -> Ring {
  washer(thickness, size).as_ring()
}

pub fn own(number: Int, ring: Ring) -> Piece {
  Piece { tag: Tag { is_loaner: false, number }, ring }
}

pub fn loaner(number: Int, ring: Ring) -> Piece {
  Piece { tag: Tag { is_loaner: true, number }, ring }
}

// A need that plain M42 spacers can meet.
pub fn need_of(distance: Distance, tolerance: Tolerance = 0.5) -> Need {
  Need { telescope: male(:m42), camera: female(:m42), distance, tolerance }
}
