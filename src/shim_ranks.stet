// What the best shims add to a stack's rank. That depends only on the sizes of its joints and on
// how far its rings fall short, so the search can look it up without choosing any shims.
part shim_ranks_proofs

import ../share/rings { Millimeters }
import ../share/stacks { max_shims, Preference }
import ../share/threads { ThreadSize }
import ./joints { Joints }
import ./ranks { Rank, rank, unranked }
import ./shim_box { Choice, ShimBox }

// For one set of joints. `ranks` has each shortfall in hundredths, from minus the tolerance.
pub type ShimTable { pub readonly thickest: Millimeters, tolerance: Millimeters, ranks: List<Rank> }

// This is `unranked` if no shims bring the rings within the tolerance.
pub fn ShimTable.rank_for(self, shortfall: Millimeters) -> Rank {
  @ranks.get((shortfall + @tolerance).units) else unranked
}

// The tables are made as they're needed.
pub type ShimRanks {
  pub readonly box: ShimBox,
  preference: Preference,
  pub readonly tolerance: Millimeters,
  sizes: Set<ThreadSize>,
  totals: Map<Joints, Totals> = Map(),  // For joints that are all of one size.
  tables: Map<Joints, Frozen<ShimTable>> = Map(),
}
  claim every joints, known in @totals { known.can_be_made(@box, joints, ThreadSize.all.size) }
  claim every joints, known in @tables { known.is_true_of(@box, joints, @tolerance) }

pub fn ShimRanks.new(box: ShimBox, preference: Preference, tolerance: Millimeters) -> ShimRanks {
  ShimRanks { box, preference, tolerance, sizes: Set.of(box.shims.map(it => it.ring.end_a.size)) }
}

pub fn ShimRanks.has_size(self, size: ThreadSize) -> Bool { @sizes.has(size) }

// This leaves out a joint that no shim fits, so that more stacks share a table.
pub fn ShimRanks.with_joint(self, joints: Joints, size: ThreadSize) -> Joints {
  claim every other: ThreadSize {
    result.count(other) <= joints.count(other) + Int(other == size)
  }

  if @has_size(size) { joints.plus(size) } else { joints }
}

pub fn ShimRanks.table(edit self, joints: Joints) -> Frozen<ShimTable> {
  claim result.is_true_of(@box, joints, @tolerance)
  claim identical(@box, old @box) and @tolerance == old @tolerance

  if @tables.get(joints) is some(known) { return known }

  var all = Totals.of_no_shims()
  prove @box.makes([], joints, 0, 0, 0)
  for at, size in ThreadSize.all {
    invariant all.can_be_made(@box, joints, at)
    invariant identical(@box, old @box) and @tolerance == old @tolerance

    if joints.count(size) == 0 { continue }
    alike = Joints(List.filled(joints.count(size), size))
    totals = @totals_for(alike)
    both = all.along_with(totals)
    proof sizes_add_up(@box, joints, size, alike, all, totals, both)
    all = both
  }

  proof near_totals_fill(@box, joints, all, @tolerance.units)
  made = Frozen.of(all.table(@preference, @tolerance))
  @tables[joints] = made
  made
}

fn ShimRanks.totals_for(edit self, joints: Joints) -> Totals {
  claim result.can_be_made(@box, joints, ThreadSize.all.size)
  claim identical(@box, old @box) and @tolerance == old @tolerance

  if @totals.get(joints) is some(known) { return known }

  var found = Marks {}, choice = Choice {}
  loop {
    invariant @box.offers(choice, joints)
    invariant every shims: Int {
      every thickness: Int {
        if found.has(shims, thickness) {
          @box.can_make(joints, ThreadSize.all.size, shims, thickness)
        }
      }
    }

    prove @box.makes(
      choice.members, joints, ThreadSize.all.size, choice.members.size, choice.thickness.units,
    )
    found.mark(choice.members.size, choice.loaners, choice.thickness.units)
    if not @box.advance(edit choice, joints) { break }
  }

  made = found.totals()
  @totals[joints] = made
  made
}

// ## The thicknesses that shims can add up to

// Those that this many shims can make, with this many on loan. They're sorted, in hundredths.
data Group { shims: Int, loaners: Int, thicknesses: List<Int> }

// No group is empty.
type Totals { groups: List<Group> }

fn Totals.of_no_shims() -> Totals {
  Totals { groups: [Group { shims: 0, loaners: 0, thicknesses: [0] }] }
}

// `other` is for another size, so the two never want the same shim or joint.
fn Totals.along_with(self, other: Totals) -> Totals {
  claim every shims: Int {
    every thickness: Int {
      if result.has(shims, thickness) { @adds_up_to(other, shims, thickness) }
    }
  }

  var found = Marks {}
  for mine in @groups {
    invariant found.has_only_sums(self, other)

    for theirs in other.groups {
      invariant found.has_only_sums(self, other)

      (shims, loaners) = (mine.shims + theirs.shims, mine.loaners + theirs.loaners)
      if shims > max_shims { continue }
      for a in mine.thicknesses {
        invariant found.has_only_sums(self, other)

        for b in theirs.thicknesses {
          invariant found.has_only_sums(self, other)

          prove @adds_up_to(other, shims, a + b)
          found.mark(shims, loaners, a + b)
        }
      }
    }
  }

  found.totals()
}

fn Totals.table(self, preference: Preference, tolerance: Millimeters) -> ShimTable {
  claim result.tolerance == tolerance
  claim every at in 0..result.ranks.size {
    result.ranks[at] == unranked or @comes_near(at - tolerance.units, tolerance.units)
  }

  thickest =
    @groups.filter_map(it => copy it.thicknesses.last()).max() else panic("no shims make 0")
  var ranks = List.filled(thickest + 2 * tolerance.units + 1, unranked)
  for Group { shims, loaners, thicknesses } in @groups {
    var nearest = 0
    for at, edit best in ranks {
      shortfall = at - tolerance.units
      while thicknesses.get(nearest + 1) is some(next)
          and next - shortfall < shortfall - thicknesses[nearest] {
        nearest += 1
      }

      error = Millimeters.units((thicknesses[nearest] - shortfall).abs())
      if error <= tolerance {
        best = min(best, rank(preference, shims: shims, loaners: loaners, error: error))
      }
    }
  }

  ShimTable { thickest: Millimeters.units(thickest), tolerance, ranks }
}

// A flag for each count of shims, count of loaners and thickness. A Set would be far slower.
type Marks {
  flags: [[[Bool; thicknesses_in_group]; counts]; counts] =
    [[[false; thicknesses_in_group]; counts]; counts],
}

const counts = max_shims + 1
const thicknesses_in_group = max_shims * 100 + 1

fn Marks.mark(edit self, shims: Int, loaners: Int, thickness: Int) {
  claim every count: Int {
    every total: Int {
      if @has(count, total) {
        (old self).has(count, total) or (count == shims and total == thickness)
      }
    }
  }

  @flags[shims][loaners][thickness] = true
}

fn Marks.totals(self) -> Totals {
  claim every group in result.groups {
    every thickness in group.thicknesses { @has(group.shims, thickness) }
  }

  var groups = List<Group>()
  for shims in 0..=max_shims {
    for loaners in 0..=shims {
      var thicknesses = List<Int>()
      for thickness in 0..thicknesses_in_group {
        if @flags[shims][loaners][thickness] { thicknesses.push(thickness) }
      }

      if not thicknesses.is_empty() { groups.push(Group { shims, loaners, thicknesses }) }
    }
  }

  Totals { groups }
}
