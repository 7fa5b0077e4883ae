// Proposes stacks for a telescope, from the rings that it may use.
import server/backend { User }
import ../share/rings { Millimeters }
import ../share/stacks { max_tolerance, Need, Preference, Stack }
import ./access
import ./search { best_stacks }
import ./state { State }

// If there are no stacks, `nearest_miss` is how much too long the closest is, or negative if it's
// too short. That stack isn't sent, since it's outside the tolerance.
pub data Proposals { stacks: List<Stack>, nearest_miss: Millimeters? = none }

export query propose(
  user: User,
  db: State,
  id: Text,
  need: Need,
  preference: Preference,
) -> Proposals {
  usable = access.usable_rings(db, user, id)
  found = best_stacks(need, usable, preference)
  if not found.is_empty() { return Proposals { stacks: found } }

  near = best_stacks(Need { ..need, tolerance: max_tolerance }, usable, :closest)
  Proposals { stacks: [], nearest_miss: near.first()?.excess() }
}
