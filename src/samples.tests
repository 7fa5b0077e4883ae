// Threads and rings for the other tests to use.
import ../share/rings { Ring, RingLength }
import ../share/threads { Thread, ThreadSize }

pub fn male(size: ThreadSize) -> Thread { Thread { size, gender: :male } }
pub fn female(size: ThreadSize) -> Thread { Thread { size, gender: :female } }

pub fn spacer(length: RingLength, size: ThreadSize = :m42) -> Ring {
  Ring { name: "Spacer", length, end_a: female(size), end_b: male(size) }
}

pub fn adapter(length: RingLength, end_a: Thread, end_b: Thread) -> Ring {
  Ring { name: "Adapter", length, end_a, end_b }
}
