type Rings = Int where 1 <= it <= 4
type Shims = Int where 0 <= it <= 3
type Loaners = Int where 0 <= it <= 7
type Error = Millimeters where 0 <= it <= 10
data Counts { rings: Rings, shims: Shims, loaners: Loaners, error: Error }

fn in_order(preference: Preference, stack: Counts) -> List<Int> {
  Counts { rings, shims, loaners, error } = stack
  match preference {
    :fewest_pieces => [rings + shims, shims, loaners, error.units]
    :fewest_loaners => [loaners, rings + shims, shims, error.units]
    :closest => [error.units, rings + shims, shims, loaners]
  }
}

// It's ranked in two parts, as the search does.
fn ranked(preference: Preference, stack: Counts) -> Rank {
  rank(preference, rings: stack.rings, loaners: stack.loaners / 2) + rank(
    preference,
    shims: stack.shims,
    loaners: stack.loaners - stack.loaners / 2,
    error: stack.error,
  )
}

test "pieces count together, and then shims, wherever an order goes by pieces" (
  a: Counts,
  b: Counts,
) {
  preference = each(Preference.all)
  expect (ranked(preference, a) < ranked(preference, b))
    == (in_order(preference, a) < in_order(preference, b))
  expect ranked(preference, a) < unranked
}
