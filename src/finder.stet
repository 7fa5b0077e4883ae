// Proposes stacks for a telescope, from the rings and shims that it may use.
import calls
import server/backend { User }
import ../share/rings { Millimeters }
import ../share/stacks {
  Distance, is_as_promised, max_tolerance, Need, Preference, rings_of, Stack, Tolerance,
}
import ./access
import ./search { best_stacks }
import ./shim_box { ShimBox }
import ./shimming { best_shimmings, rings_join_without_shims }
import ./state { State }

// If there are no stacks, `nearest_miss` is how much too long the closest is, or negative if it's
// too short. That stack isn't sent, since it's outside the tolerance.
pub data Proposals { stacks: List<Stack>, nearest_miss: Millimeters? = none }

export query propose(
  user: User,
  db: State,
  id: Text,
  need: Need,
  preference: Preference,
) -> Proposals {
  claim if succeeds {
    every stack in result.stacks { stack.need == need and is_as_promised(need, stack.pieces) }
  }

  claim if succeeds {
    every stack in result.stacks {
      every piece in stack.pieces { db.may_use(id, piece.tag, piece.ring) }
    }
  }

  // Each search, including the one for the nearest miss, gets just the pieces that it may use.
  claim before best_stacks(_, pieces, _, _) {
    db.gives_only_usable(id, pieces) and db.gives_all_usable(id, pieces)
  }

  usable = access.usable_pieces(db, user, id)
  fitted = access.telescope(db, user, id).1.fitting?.stack.pieces else []
  found = best_stacks(need, usable, preference, fitted)
  if not found.is_empty() { return Proposals { stacks: found } }

  near = best_stacks(Need { ..need, tolerance: max_tolerance }, usable, :closest)
  Proposals { stacks: [], nearest_miss: near.first()?.excess() }
}

// Keeps the fitted stack's threads and rings, and proposes nothing if no stack is fitted.
// `take_offs` is the telescope's count of them when she chose to keep its rings, and not today's.
export query propose_shims(
  user: User,
  db: State,
  id: Text,
  distance: Distance,
  tolerance: Tolerance,
  preference: Preference,
  take_offs: Int? = none,
) -> Proposals {
  claim if succeeds {
    every stack in result.stacks {
      db.fitted_to(id) is some(kept)
        and stack.need == Need { ..kept.need, distance, tolerance }
        and is_as_promised(stack.need, stack.pieces)
        and stack.pieces.filter(it => not it.ring.is_shim)
          == kept.pieces.filter(it => not it.ring.is_shim)
    }
  }

  claim if succeeds {
    every stack in result.stacks {
      every piece in stack.pieces {
        not piece.ring.is_shim or db.may_use(id, piece.tag, piece.ring)
      }
    }
  }

  // The nearest miss, too, only counts the shims that it may use.
  claim before best_shimmings(_, _, box, _, _) { db.gives_only_usable(id, box.shims) }

  (_, telescope) = access.telescope(db, user, id)
  if take_offs is some(when_chosen) and when_chosen != db.take_offs(id) {
    fail calls.invalid("The fitted stack has been taken off.").with_code("taken-off")
  }

  fitted = telescope.fitting?.stack else return Proposals { stacks: [] }
  need = Need { ..fitted.need, distance, tolerance }
  rings = rings_of(fitted.pieces)
  prove db.fitted_to(id) == fitted and rings == fitted.pieces.filter(it => not it.ring.is_shim)
  proof rings_join_without_shims(fitted)

  // A kept ring can't also go on as a shim.
  spare =
    access.usable_pieces(db, user, id).filter(piece => not rings.any(it => it.tag == piece.tag))
  box = ShimBox(spare)
  found = best_shimmings(need, rings, box, preference, fitted.pieces)
  if not found.is_empty() { return Proposals { stacks: found } }

  near = best_shimmings(Need { ..need, tolerance: max_tolerance }, rings, box, :closest)
  Proposals { stacks: [], nearest_miss: near.first()?.excess() }
}
