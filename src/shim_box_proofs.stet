// What it takes to be a choice of shims, in definitions that never run.
part of shim_box

// Up to three of the box's shims, in its order and with no twin passed over, that have room.
pub spec fn ShimBox.is_choice(self, members: [Int], joints: Joints) -> Bool {
  members.size <= 3
    and (every j in 0..members.size {
      every i in 0..j { members[i] < members[j] }
    })
    and (every a in members { 0 <= a < @shims.size })
    and (every a in members {
      if @twins[a] is some(twin) { members.has(twin) }
    })
    and @have_room(members, joints)
}

// Each has a joint of its size, and those that have to share one add up to 1 mm or less.
spec fn ShimBox.have_room(self, members: [Int], joints: Joints) -> Bool {
  (every a in members { joints.count(@size_of(a)) >= 1 })
    and (every a in members {
      every b in members {
        if a < b and @size_of(a) == @size_of(b) and joints.count(@size_of(a)) == 1 {
          @length(a) + @length(b) <= 1
        }
      }
    })
    and every a in members {
      every b in members {
        every c in members {
          if a < b < c and @size_of(a) == @size_of(b) and @size_of(b) == @size_of(c) {
            three_fit(@length(a), @length(b), @length(c), joints.count(@size_of(a)))
          }
        }
      }
    }
}

spec fn three_fit(a: Millimeters, b: Millimeters, c: Millimeters, joints: Int) -> Bool {
  joints >= 3 or a + b + c <= 1 or (joints == 2 and (a + b <= 1 or a + c <= 1 or b + c <= 1))
}

pub spec fn ShimBox.size_of(self, member: Int) -> ThreadSize { @shims[member].ring.end_a.size }
pub spec fn ShimBox.length(self, member: Int) -> Millimeters { @shims[member].ring.length }

pub spec fn ShimBox.thickness(self, members: [Int]) -> Millimeters {
  members.sum(it => @length(it))
}

// It's a choice, and its totals are right.
pub spec fn ShimBox.offers(self, choice: Choice, joints: Joints) -> Bool {
  @is_choice(choice.members, joints)
    and choice.thickness == @thickness(choice.members)
    and choice.loaners == choice.members.count(it => @shims[it].tag.is_loaner)
}

pub proof fn ShimBox.more_joints_have_room(self, members: [Int], fewer: Joints, more: Joints) {
  require @is_choice(members, fewer)
  require every size: ThreadSize { fewer.count(size) <= more.count(size) }
  claim @is_choice(members, more)
}

// ## The order of the choices

pub spec fn turn(members: [Int]) -> (Int, Int, Int) {
  (members.get(0) else -1, members.get(1) else -1, members.get(2) else -1)
}

// No choice comes after `start`, and yet before `members` with `next` added.
spec fn ShimBox.skips_none(self, joints: Joints, start: [Int], members: [Int], next: Int) -> Bool {
  every other: List<Int> {
    if @is_choice(other, joints) and turn(start) < turn(other) {
      if members.size == 3 {
        turn(members) < turn(other)
      } else {
        turn(members + [next]) <= turn(other)
      }
    }
  }
}

// ## What some choice adds up to, in hundredths

pub spec fn ShimBox.can_fill(self, joints: Joints, shortfall: Int, tolerance: Int) -> Bool {
  any members: List<Int> {
    @is_choice(members, joints) and (@thickness(members).units - shortfall).abs() <= tolerance
  }
}

pub spec fn ShimBox.can_make(self, joints: Joints, sizes: Int, shims: Int, thickness: Int) -> Bool {
  any members: List<Int> { @makes(members, joints, sizes, shims, thickness) }
}

pub spec fn ShimBox.makes(
  self,
  members: [Int],
  joints: Joints,
  sizes: Int,
  shims: Int,
  thickness: Int,
) -> Bool {
  @is_choice(members, joints)
    and @has_first_sizes(members, sizes)
    and members.size == shims
    and @thickness(members).units == thickness
}

pub spec fn ShimBox.has_first_sizes(self, members: [Int], sizes: Int) -> Bool {
  every a in members { Int(@size_of(a)) < sizes }
}

// Shims of different sizes never want the same joint.
pub proof fn ShimBox.choices_merge(
  self,
  joints: Joints,
  size: ThreadSize,
  alike: Joints,
  a: [Int],
  b: [Int],
) {
  require every other: ThreadSize {
    alike.count(other) == if other == size { joints.count(size) } else { 0 }
  }

  require @is_choice(a, joints) and @has_first_sizes(a, Int(size)) and @is_choice(b, alike)
  require a.size + b.size <= 3
  claim @can_make(joints, Int(size) + 1, a.size + b.size, (@thickness(a) + @thickness(b)).units)

  spec both = (a + b).sorted()
  prove every member in b { @size_of(member) == size }
  prove every member in both { a.has(member) or b.has(member) }
  prove every member in a { both.has(member) and not b.has(member) }
  prove every member in b { both.has(member) }
  prove @have_room(both, joints)
  prove @is_choice(both, joints)
  prove @makes(both, joints, Int(size) + 1, a.size + b.size, (@thickness(a) + @thickness(b)).units)
}
