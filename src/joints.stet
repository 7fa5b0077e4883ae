// How many joints of each thread size a stack has, which is all that decides what shims it can
// take.
import ../share/threads { ThreadSize }

// The search looks these up millions of times, so each size has two bits of one number. A count
// stops at three, which is a joint for each shim.
pub type Joints { counts: Int = 0 }
  claim 0 <= @counts < 1 << (2 * ThreadSize.all.size)

pub fn Joints.new(sizes: [ThreadSize]) -> Joints {
  claim every size: ThreadSize { result.count(size) == min(sizes.count(it => it == size), 3) }

  var joints = Joints {}
  for at, size in sizes {
    invariant every other: ThreadSize {
      joints.count(other) == min(sizes[..at].count(it => it == other), 3)
    }

    joints = joints.plus(size)
  }

  joints
}

pub fn Joints.count(self, size: ThreadSize) -> Int { (@counts >> (2 * Int(size))) & 3 }

pub fn Joints.plus(self, size: ThreadSize) -> Joints {
  claim every other: ThreadSize {
    result.count(other) == min(@count(other) + Int(other == size), 3)
  }

  if @count(size) == 3 { return self }
  Joints { counts: @counts + (1 << (2 * Int(size))) }
}

test "each size is counted by itself, up to three" (sizes: List<ThreadSize>) {
  joints = Joints(sizes)
  expect ThreadSize.all.all(size => joints.count(size) == min(sizes.count(it => it == size), 3))
}
