// Why a table ranks only the shortfalls that some choice of shims really fills.
part of shim_ranks

pub spec fn ShimTable.is_true_of(
  self,
  box: ShimBox,
  joints: Joints,
  tolerance: Millimeters,
) -> Bool {
  @tolerance == tolerance and every at in 0..@ranks.size {
    @ranks[at] == unranked or box.can_fill(joints, at - tolerance.units, tolerance.units)
  }
}

// Each total is that of a choice whose shims are of the first so many sizes.
spec fn Totals.can_be_made(self, box: ShimBox, joints: Joints, sizes: Int) -> Bool {
  every shims: Int {
    every thickness: Int {
      if @has(shims, thickness) { box.can_make(joints, sizes, shims, thickness) }
    }
  }
}

spec fn Totals.has(self, shims: Int, thickness: Int) -> Bool {
  any group in @groups { group.shims == shims and group.thicknesses.has(thickness) }
}

spec fn Marks.has(self, shims: Int, thickness: Int) -> Bool {
  0 <= shims < counts
    and 0 <= thickness < thicknesses_in_group
    and any loaners in 0..counts { @flags[shims][loaners][thickness] }
}

spec fn Marks.has_only_sums(self, a: Totals, b: Totals) -> Bool {
  every shims: Int {
    every thickness: Int {
      if @has(shims, thickness) { a.adds_up_to(b, shims, thickness) }
    }
  }
}

spec fn Totals.adds_up_to(self, other: Totals, shims: Int, thickness: Int) -> Bool {
  shims <= 3 and any mine in @groups {
    any theirs in other.groups {
      any a in mine.thicknesses {
        any b in theirs.thicknesses { shims == mine.shims + theirs.shims and thickness == a + b }
      }
    }
  }
}

spec fn Totals.comes_near(self, shortfall: Int, tolerance: Int) -> Bool {
  any group in @groups {
    any thickness in group.thicknesses { (thickness - shortfall).abs() <= tolerance }
  }
}

// Adding the totals of the next size gives only totals that can be made.
proof fn sizes_add_up(
  box: ShimBox,
  joints: Joints,
  size: ThreadSize,
  alike: Joints,
  earlier: Totals,
  these: Totals,
  both: Totals,
) {
  require every other: ThreadSize {
    alike.count(other) == if other == size { joints.count(size) } else { 0 }
  }

  require earlier.can_be_made(box, joints, Int(size))
    and these.can_be_made(box, alike, ThreadSize.all.size)
  require every shims: Int {
    every thickness: Int {
      if both.has(shims, thickness) { earlier.adds_up_to(these, shims, thickness) }
    }
  }

  claim both.can_be_made(box, joints, Int(size) + 1)

  prove every mine in earlier.groups {
    every theirs in these.groups {
      every a in mine.thicknesses {
        every b in theirs.thicknesses {
          if mine.shims + theirs.shims <= 3 {
            box.can_make(joints, Int(size) + 1, mine.shims + theirs.shims, a + b)
          }
        }
      }
    }
  } by {
    prove earlier.has(mine.shims, a) and these.has(theirs.shims, b)
    prove every first: List<Int> {
      every second: List<Int> {
        if box.makes(first, joints, Int(size), mine.shims, a)
            and box.makes(second, alike, ThreadSize.all.size, theirs.shims, b) {
          box.can_make(joints, Int(size) + 1, mine.shims + theirs.shims, a + b)
        }
      }
    } by {
      box.choices_merge(joints, size, alike, first, second)
    }
  }
}

proof fn near_totals_fill(box: ShimBox, joints: Joints, totals: Totals, tolerance: Int) {
  require totals.can_be_made(box, joints, ThreadSize.all.size)
  claim every shortfall: Int {
    if totals.comes_near(shortfall, tolerance) { box.can_fill(joints, shortfall, tolerance) }
  }

  prove every group in totals.groups {
    every thickness in group.thicknesses {
      box.can_make(joints, ThreadSize.all.size, group.shims, thickness)
    }
  } by {
    prove totals.has(group.shims, thickness)
  }
}
