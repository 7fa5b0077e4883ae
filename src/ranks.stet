// The order of the stacks that meet a need.
import ../share/rings { Millimeters }
import ../share/stacks { Preference }

pub const shortlist_size = 8

// Lower is better. A stack's rank is the sum of its rings' and its shims', so the best shims for
// some joints can be worked out once, whichever rings they go with.
pub type Rank = Int

// This is worse than any stack's.
pub const unranked: Rank = 1 << 60

// A rank has three digits in this base, which is more than any tolerance in hundredths.
const base = 10_000

// `error` is how far off the stack is, in either direction.
pub fn rank(
  preference: Preference,
  rings: Int = 0,
  shims: Int = 0,
  loaners: Int = 0,
  error: Millimeters = 0,
) -> Rank {
  pieces = (rings + shims) * 10 + shims
  (first, second, third) = match preference {
    :fewest_pieces => (pieces, loaners, error.units)
    :fewest_loaners => (loaners, pieces, error.units)
    :closest => (error.units, pieces, loaners)
  }

  (first * base + second) * base + third
}
