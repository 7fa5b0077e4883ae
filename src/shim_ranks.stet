// What the best shims add to a stack's rank. That depends only on the sizes of its joints and on
// how far its rings fall short, so the search can look it up without choosing any shims.
import ../share/rings { Millimeters }
import ../share/stacks { max_shims, Preference }
import ../share/threads { ThreadSize }
import ./joints { Joints }
import ./ranks { Rank, rank, unranked }
import ./shim_box { ShimBox }

// For one set of joints. `ranks` has each shortfall in hundredths, from minus the tolerance.
pub type ShimTable { pub readonly thickest: Millimeters, tolerance: Millimeters, ranks: List<Rank> }

// This is `unranked` if no shims bring the rings within the tolerance.
pub fn ShimTable.rank_for(self, shortfall: Millimeters) -> Rank {
  @ranks.get((shortfall + @tolerance).units) else unranked
}

// The tables are made as they're needed.
pub type ShimRanks {
  box: ShimBox,
  preference: Preference,
  tolerance: Millimeters,
  sizes: Set<ThreadSize>,
  totals: Map<(ThreadSize, Int), Totals> = Map(),  // By a size, and how many joints have it.
  tables: Map<Joints, Frozen<ShimTable>> = Map(),
}

pub fn ShimRanks.new(box: ShimBox, preference: Preference, tolerance: Millimeters) -> ShimRanks {
  ShimRanks { box, preference, tolerance, sizes: Set.of(box.shims.map(it => it.ring.end_a.size)) }
}

pub fn ShimRanks.has_size(self, size: ThreadSize) -> Bool { @sizes.has(size) }

// This leaves out a joint that no shim fits, so that more stacks share a table.
pub fn ShimRanks.with_joint(self, joints: Joints, size: ThreadSize) -> Joints {
  if @has_size(size) { joints.plus(size) } else { joints }
}

pub fn ShimRanks.table(edit self, joints: Joints) -> Frozen<ShimTable> {
  if @tables.get(joints) is some(known) { return known }

  var all = Totals.of_no_shims()
  for size in ThreadSize.all {
    if joints.count(size) > 0 { all = all.along_with(@totals_for(size, joints.count(size))) }
  }

  made = Frozen.of(all.table(@preference, @tolerance))
  @tables[joints] = made
  made
}

fn ShimRanks.totals_for(edit self, size: ThreadSize, joints: Int) -> Totals {
  if @totals.get((size, joints)) is some(known) { return known }

  var found = Marks {}
  @box.each_choice(Joints(List.filled(joints, size)), choice => {
    found.mark(choice.members.size, choice.loaners, choice.thickness.units)
  })

  made = found.totals()
  @totals[(size, joints)] = made
  made
}

// ## The thicknesses that shims can add up to

// Those that this many shims can make, with this many on loan. They're sorted, in hundredths.
data Group { shims: Int, loaners: Int, thicknesses: List<Int> }

// No group is empty.
type Totals { groups: List<Group> }

fn Totals.of_no_shims() -> Totals {
  Totals { groups: [Group { shims: 0, loaners: 0, thicknesses: [0] }] }
}

// `other` is for another size, so the two never want the same shim or joint.
fn Totals.along_with(self, other: Totals) -> Totals {
  var found = Marks {}
  for mine in @groups {
    for theirs in other.groups {
      (shims, loaners) = (mine.shims + theirs.shims, mine.loaners + theirs.loaners)
      if shims > max_shims { continue }
      for a in mine.thicknesses {
        for b in theirs.thicknesses { found.mark(shims, loaners, a + b) }
      }
    }
  }

  found.totals()
}

fn Totals.table(self, preference: Preference, tolerance: Millimeters) -> ShimTable {
  thickest =
    @groups.filter_map(it => copy it.thicknesses.last()).max() else panic("no shims make 0")
  var ranks = List.filled(thickest + 2 * tolerance.units + 1, unranked)
  for Group { shims, loaners, thicknesses } in @groups {
    var nearest = 0
    for at, edit best in ranks {
      shortfall = at - tolerance.units
      while thicknesses.get(nearest + 1) is some(next)
          and next - shortfall < shortfall - thicknesses[nearest] {
        nearest += 1
      }

      error = Millimeters.units((thicknesses[nearest] - shortfall).abs())
      if error <= tolerance {
        best = min(best, rank(preference, shims: shims, loaners: loaners, error: error))
      }
    }
  }

  ShimTable { thickest: Millimeters.units(thickest), tolerance, ranks }
}

// A flag for each count of shims, count of loaners and thickness. A Set would be far slower.
type Marks { flags: List<Bool> = List.filled(counts * counts * thicknesses_in_group, false) }

const counts = max_shims + 1
const thicknesses_in_group = max_shims * 100 + 1

fn flag_for(shims: Int, loaners: Int, thickness: Int) -> Int {
  (shims * counts + loaners) * thicknesses_in_group + thickness
}

fn Marks.mark(edit self, shims: Int, loaners: Int, thickness: Int) {
  @flags[flag_for(shims, loaners, thickness)] = true
}

fn Marks.totals(self) -> Totals {
  var groups = List<Group>()
  for shims in 0..=max_shims {
    for loaners in 0..=shims {
      var thicknesses = List<Int>()
      for thickness in 0..thicknesses_in_group {
        if @flags[flag_for(shims, loaners, thickness)] { thicknesses.push(thickness) }
      }

      if not thicknesses.is_empty() { groups.push(Group { shims, loaners, thicknesses }) }
    }
  }

  Totals { groups }
}
