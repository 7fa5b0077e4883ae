// Finds the best shims for rings that already join the telescope to the camera, and puts them on
// the joints.
part shimming_proofs

import ../share/rings { Millimeters }
import ../share/stacks {
  has_no_crowded_joint, has_no_repeats, is_as_promised, is_chain, length_of, meets, Need, Piece,
  Preference, shim_joints, Stack,
}
import ../share/threads { Thread, ThreadSize }
import ./joints { Joints }
import ./ranks { Rank, rank, shortlist_size }
import ./shim_box { Choice, ShimBox, turn }

// Returns the best stacks first, and each choice of shims only once. Shims stay on the joints that
// they have in `fitted` where they can.
pub fn best_shimmings(
  need: Need,
  rings: [Piece],
  box: ShimBox,
  preference: Preference,
  fitted: [Piece] = [],
) -> List<Stack> {
  proved require joins_the_ends(need, rings) and are_apart(rings, box.shims)
  claim every stack in result { stack.need == need and is_as_promised(need, stack.pieces) }
  claim every stack in result { adds_only_shims(stack.pieces, rings, box.shims) }
  claim every stack in result { stack.pieces.filter(it => not it.ring.is_shim) == rings }
  claim if can_be_shimmed(need, rings, box) { not result.is_empty() }
  claim never panics

  shortfall = need.distance - length_of(rings)
  joints = Joints(joint_sizes(need, rings))
  var shortlist = List<(Rank, Choice)>(), choice = Choice {}
  loop {
    invariant box.offers(choice, joints)
    invariant every entry in shortlist { fills(need, rings, box, joints, entry.1.members) }
    invariant every other: List<Int> {
      if fills(need, rings, box, joints, other) and turn(other) < turn(choice.members) {
        not shortlist.is_empty()
      }
    }

    error = (choice.thickness - shortfall).abs()
    if error <= need.tolerance {
      new_rank = rank(preference, shims: choice.members.size, loaners: choice.loaners, error: error)
      place = shortlist.partition_point(it => it.0 <= new_rank)
      if place < shortlist_size {
        shortlist.insert(place, (new_rank, copy choice))
        shortlist.truncate(shortlist_size)
      }
    }

    prove every other: List<Int> {
      if fills(need, rings, box, joints, other) and turn(other) == turn(choice.members) {
        not shortlist.is_empty()
      }
    } by {
      prove other == choice.members
    }

    if not box.advance(edit choice, joints) { break }
  }

  prove rings.filter(it => not it.ring.is_shim) == rings
  proof a_choice_fills(need, rings, box, joints)
  shortlist.map(((_, best)) => {
    shims = best.members.map(i => copy box.shims[i])
    proof choice_has_a_plan(need, rings, box, joints, best.members, shims)
    assemble(need, rings, shims, fitted)
  })
}

// The first of those, for rings that are known to make a stack.
pub fn best_stack(
  need: Need,
  rings: [Piece],
  box: ShimBox,
  preference: Preference,
  fitted: [Piece],
) -> Stack {
  proved require joins_the_ends(need, rings) and are_apart(rings, box.shims)
  proved require can_be_shimmed(need, rings, box)
  claim result.need == need and adds_only_shims(result.pieces, rings, box.shims)
  claim never panics

  best_shimmings(need, rings, box, preference, fitted)[0]
}

// The pieces are these rings, in their order and the same way round, and some of these shims.
pub spec fn adds_only_shims(pieces: [Piece], rings: [Piece], shims: [Piece]) -> Bool {
  every piece in pieces { rings.has(piece) or is_among(piece, shims) }
    and if every shim in shims { shim.ring.is_shim } {
      pieces.filter(piece => not piece.ring.is_shim)
        == rings.filter(piece => not piece.ring.is_shim)
    }
}

pub spec fn is_among(piece: Piece, pieces: [Piece]) -> Bool {
  any given in pieces { given.tag == piece.tag and given.ring == piece.ring }
}

// Joints are numbered from 0, which is the one with the telescope.
fn open_thread(need: Need, rings: [Piece], joint: Int) -> Thread {
  if joint == 0 { need.telescope } else { rings[joint - 1].camera_side() }
}

fn joint_sizes(need: Need, rings: [Piece]) -> List<ThreadSize> {
  claim every size: ThreadSize {
    result.count(it => it == size) == joints_of_size(need, rings, size)
  }

  rings.map(it => it.telescope_side().size) + [need.camera.size]
}

// Tries each shim on each joint, which makes at most 125 layouts.
fn assemble(need: Need, rings: [Piece], shims: [Piece], fitted: [Piece]) -> Stack {
  proved require make_up_the_distance(need, rings, shims)
  proved require any plan: List<Int> { is_sound(need, rings, shims, plan) }
  claim result.need == need and adds_only_shims(result.pieces, rings, shims)

  layouts = every_plan(shims.size, rings.size + 1)
    .map(plan => lay_out(need, rings, shims, plan))
    .filter(it => meets(need, it))
  prove not layouts.is_empty()
  pieces = layouts.min_by(it => displaced_shims(fitted, it)) else never
  prove meets(need, pieces)
  Stack { need, pieces }
}

// How many of the fitted shims would no longer follow the same ring, or the telescope. This only
// chooses among layouts, and a shim that stays against one piece hasn't moved, whatever comes after
// it. The page's `moved_shims` looks at both sides, since it tells which joints he has to open.
fn displaced_shims(fitted: [Piece], layout: [Piece]) -> Int {
  was = shim_joints(fitted)
  shim_joints(layout).count(
    (tag, joint) => was.get(tag) is some(old_joint) and old_joint.telescope != joint.telescope
  )
}

// A plan has each shim's joint.
fn every_plan(shims: Size, joints: Size) -> List<List<Int>> {
  claim every plan: List<Int> { result.has(plan) == is_plan(plan, shims, joints) }

  var plans: List<List<Int>> = [[]]
  for done in 0..shims {
    invariant every plan: List<Int> { plans.has(plan) == is_plan(plan, done, joints) }

    longer = plans.flat_map(plan => List.filled_by(joints, joint => plan + [joint]))
    prove every plan: List<Int> {
      if is_plan(plan, done + 1, joints) { longer.has(plan) }
    } by {
      prove plans.has(plan[..done]) and plan == plan[..done] + [plan[done]]
    }

    plans = longer
  }

  plans
}

fn lay_out(need: Need, rings: [Piece], shims: [Piece], plan: [Int]) -> List<Piece> {
  proved require make_up_the_distance(need, rings, shims)
    and is_plan(plan, shims.size, rings.size + 1)
  claim adds_only_shims(result, rings, shims)
  claim if is_sound(need, rings, shims, plan) { is_as_promised(need, result) }

  var pieces = List<Piece>()
  for joint in 0..=rings.size {
    invariant adds_only_shims(pieces, rings[..min(joint, rings.size)], shims)
    invariant is_laid(need, rings, shims, plan, pieces, joint, 0)

    is_reversed = open_thread(need, rings, joint).gender is :female
    for i, shim in shims {
      invariant adds_only_shims(pieces, rings[..joint], shims)
      invariant is_laid(need, rings, shims, plan, pieces, joint, i)

      turned = Piece { ..shim, is_reversed }
      proof after_a_shim(need, rings, shims, plan, pieces, joint, i, turned)
      if plan[i] == joint { pieces.push(turned) }
    }

    if joint == rings.size { break }
    proof after_a_ring(need, rings, shims, plan, pieces, joint)
    pieces.push(rings[joint])
  }

  proof at_the_camera(need, rings, shims, plan, pieces)
  pieces
}
