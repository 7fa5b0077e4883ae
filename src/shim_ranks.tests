import ../share/stacks
import ./slow_finder { small_shims, SmallShims }

type Widths = List<Bool> where 2 <= it.size <= 5
type Hundredths = Int where 0 <= it <= 40

test "a table has the rank of the best choice of shims, for each shortfall" (
  drawn: SmallShims,
  stacks: [Widths; 2],
  allowed: Hundredths,
  preference: Preference,
) {
  (box, tolerance) = (ShimBox(small_shims(drawn)), Millimeters.units(allowed))

  // The second table is made with what was kept from the first.
  var ranks = ShimRanks(box, preference, tolerance)
  for are_wide in stacks {
    joints = Joints(are_wide.map(is_wide => if is_wide { ThreadSize.m48 } else { :m42 }))
    table = ranks.table(joints)
    for hundredths in -45..350 by 3 {
      shortfall = Millimeters.units(hundredths)
      var best = unranked, choice = Choice {}
      loop {
        error = (choice.thickness - shortfall).abs()
        if error <= tolerance {
          best = min(
            best,
            rank(preference, shims: choice.members.size, loaners: choice.loaners, error: error),
          )
        }

        if not box.advance(edit choice, joints) { break }
      }

      expect table.rank_for(shortfall) == best
    }
  }
}
