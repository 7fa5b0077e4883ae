// Finds the best shims for rings that already join the telescope to the camera, and puts them on
// the joints.
import ../share/stacks {
  is_as_promised, length_of, meets, moved_shims, Need, Piece, Preference, Stack,
}
import ../share/threads { Thread }
import ./joints { Joints }
import ./ranks { Rank, rank, shortlist_size }
import ./shim_box { Choice, ShimBox }

// Returns the best stacks first, and each choice of shims only once. Shims stay on the joints that
// they have in `fitted` where they can.
pub fn best_shimmings(
  need: Need,
  rings: [Piece],
  box: ShimBox,
  preference: Preference,
  fitted: [Piece] = [],
) -> List<Stack> {
  claim every stack in result { stack.need == need and is_as_promised(need, stack.pieces) }
  claim every stack in result { adds_only_shims(stack.pieces, rings, box.shims) }

  shortfall = need.distance - length_of(rings)
  joints = Joints(List.filled_by(rings.size + 1, joint => open_thread(need, rings, joint).size))
  var shortlist = List<(Rank, Choice)>()
  box.each_choice(joints, choice => {
    error = (choice.thickness - shortfall).abs()
    new_rank = rank(preference, shims: choice.members.size, loaners: choice.loaners, error: error)
    place = shortlist.partition_point(it => it.0 <= new_rank)
    if error <= need.tolerance and place < shortlist_size {
      shortlist.insert(place, (new_rank, copy choice))
      shortlist.truncate(shortlist_size)
    }
  })

  shortlist.map(
    ((_, choice)) => assemble(need, rings, choice.members.map(i => copy box.shims[i]), fitted)
  )
}

// The pieces are these rings, in their order and the same way round, and some of these shims.
pub spec fn adds_only_shims(pieces: [Piece], rings: [Piece], shims: [Piece]) -> Bool {
  every piece in pieces { rings.has(piece) or is_among(piece, shims) }
    and if every shim in shims { shim.ring.is_shim } {
      pieces.filter(piece => not piece.ring.is_shim)
        == rings.filter(piece => not piece.ring.is_shim)
    }
}

pub spec fn is_among(piece: Piece, pieces: [Piece]) -> Bool {
  any given in pieces { given.tag == piece.tag and given.ring == piece.ring }
}

// Joints are numbered from 0, which is the one with the telescope.
fn open_thread(need: Need, rings: [Piece], joint: Int) -> Thread {
  if joint == 0 { need.telescope } else { rings[joint - 1].camera_side() }
}

// Tries each shim on each joint, which makes at most 125 layouts.
fn assemble(need: Need, rings: [Piece], shims: [Piece], fitted: [Piece]) -> Stack {
  claim result.need == need and adds_only_shims(result.pieces, rings, shims)

  var plans: List<List<Int>> = [[]]
  for _ in shims {
    plans = plans.flat_map(plan => List.filled_by(rings.size + 1, joint => plan + [joint]))
  }

  layouts = plans.map(plan => lay_out(need, rings, shims, plan)).filter(it => meets(need, it))
  pieces = layouts.min_by(it => moved_shims(fitted, it).size) else panic("the joints have room")
  Stack { need, pieces }
}

// `plan` has each shim's joint.
fn lay_out(need: Need, rings: [Piece], shims: [Piece], plan: [Int]) -> List<Piece> {
  claim adds_only_shims(result, rings, shims)

  var pieces = List<Piece>()
  for joint in 0..=rings.size {
    invariant adds_only_shims(pieces, rings[..min(joint, rings.size)], shims)

    is_reversed = open_thread(need, rings, joint).gender is :female
    for i, shim in shims {
      invariant adds_only_shims(pieces, rings[..joint], shims)

      if plan[i] == joint { pieces.push(Piece { ..shim, is_reversed }) }
    }

    if joint < rings.size { pieces.push(rings[joint]) }
  }

  pieces
}
