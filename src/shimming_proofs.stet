// Why a choice of shims that has room on some joints always makes a stack.
part of shimming

// The rings would be a stack, if their length were right.
pub spec fn joins_the_ends(need: Need, rings: [Piece]) -> Bool {
  1 <= rings.size <= 4
    and (every ring in rings { not ring.ring.is_shim })
    and is_chain(need.telescope, rings)
    and rings[rings.size - 1].camera_side().screws_onto(need.camera)
}

// So "Keep the fitted rings" starts from rings that join the ends.
pub proof fn rings_join_without_shims(stack: Stack) {
  claim joins_the_ends(stack.need, stack.pieces.filter(it => not it.ring.is_shim))

  chain_without_shims(stack.need.telescope, stack.pieces)
}

proof fn chain_without_shims(telescope: Thread, pieces: [Piece]) {
  require is_chain(telescope, pieces)

  spec rings = pieces.filter(it => not it.ring.is_shim)
  claim is_chain(telescope, rings)
  claim (rings.last()?.camera_side() else telescope)
    == (pieces.last()?.camera_side() else telescope)

  if not pieces.is_empty() { chain_without_shims(telescope, pieces[..pieces.size - 1]) }
}

pub spec fn are_apart(rings: [Piece], shims: [Piece]) -> Bool {
  every ring in rings {
    every shim in shims { ring.tag != shim.tag }
  }
}

// This counts the joint before each ring, and the camera's.
pub spec fn joints_of_size(need: Need, rings: [Piece], size: ThreadSize) -> Int {
  rings.count(it => it.telescope_side().size == size) + Int(need.camera.size == size)
}

pub spec fn has_joints(need: Need, rings: [Piece], joints: Joints) -> Bool {
  every size: ThreadSize { joints.count(size) <= joints_of_size(need, rings, size) }
}

// Some of the box's shims have room on the rings' joints, and bring them within the tolerance.
pub spec fn can_be_shimmed(need: Need, rings: [Piece], box: ShimBox) -> Bool {
  any joints: Joints {
    has_joints(need, rings, joints)
      and box.can_fill(
        joints,
        (need.distance - rings.sum(it => it.ring.length)).units,
        need.tolerance.units,
      )
  }
}

spec fn fills(need: Need, rings: [Piece], box: ShimBox, joints: Joints, members: [Int]) -> Bool {
  box.is_choice(members, joints)
    and (rings.sum(it => it.ring.length) + box.thickness(members) - need.distance).abs()
      <= need.tolerance
}

// The search may count fewer joints than there are, and more of them leave no less room.
proof fn a_choice_fills(need: Need, rings: [Piece], box: ShimBox, joints: Joints) {
  require every size: ThreadSize {
    joints.count(size) == min(joints_of_size(need, rings, size), 3)
  }

  claim if can_be_shimmed(need, rings, box) {
    any members: List<Int> { fills(need, rings, box, joints, members) }
  }

  prove every fewer: Joints {
    every members: List<Int> {
      if has_joints(need, rings, fewer) and box.is_choice(members, fewer) {
        box.is_choice(members, joints)
      }
    }
  } by {
    box.more_joints_have_room(members, fewer, joints)
  }
}

// ## Plans

spec fn make_up_the_distance(need: Need, rings: [Piece], shims: [Piece]) -> Bool {
  joins_the_ends(need, rings)
    and shims.size <= 3
    and (every shim in shims { shim.ring.is_shim })
    and has_no_repeats(shims)
    and are_apart(rings, shims)
    and (rings.sum(it => it.ring.length) + shims.sum(it => it.ring.length) - need.distance).abs()
      <= need.tolerance
}

spec fn is_plan(plan: [Int], shims: Int, joints: Int) -> Bool {
  plan.size == shims and every joint in plan { 0 <= joint < joints }
}

spec fn size_at(need: Need, rings: [Piece], joint: Int) -> ThreadSize {
  if joint < rings.size { rings[joint].telescope_side().size } else { need.camera.size }
}

// Each shim is on a joint of its size, and no joint has over 1 mm.
spec fn is_sound(need: Need, rings: [Piece], shims: [Piece], plan: [Int]) -> Bool {
  is_plan(plan, shims.size, rings.size + 1)
    and (every i in 0..shims.size { shims[i].ring.end_a.size == size_at(need, rings, plan[i]) })
    and every joint in 0..=rings.size { load(shims, plan, joint, shims.size) <= 1 }
}

// How much of the first `count` shims is on a joint.
spec fn load(shims: [Piece], plan: [Int], joint: Int, count: Int) -> Millimeters {
  length_if(0 < count and plan[0] == joint, shims, 0)
    + length_if(1 < count and plan[1] == joint, shims, 1)
    + length_if(2 < count and plan[2] == joint, shims, 2)
}

spec fn length_if(is_counted: Bool, shims: [Piece], i: Int) -> Millimeters {
  if is_counted { shims[i].ring.length } else { 0 }
}

// The joint that has this size, after `skipped` others that have it.
spec fn nth_joint(need: Need, rings: [Piece], size: ThreadSize, skipped: Int) -> Int {
  require 0 <= skipped < joints_of_size(need, rings, size)
  claim 0 <= result <= rings.size and size_at(need, rings, result) == size
  claim rings[..result].count(it => it.telescope_side().size == size) == skipped
  decreases rings.size

  if rings.is_empty() { return 0 }
  is_match = rings[0].telescope_side().size == size
  if is_match and skipped == 0 { return 0 }
  1 + nth_joint(need, rings[1..], size, skipped - Int(is_match))
}

proof fn choice_has_a_plan(
  need: Need,
  rings: [Piece],
  box: ShimBox,
  joints: Joints,
  members: [Int],
  shims: [Piece],
) {
  require joins_the_ends(need, rings)
    and are_apart(rings, box.shims)
    and has_joints(need, rings, joints)
  require fills(need, rings, box, joints, members)
  require shims.size == members.size
    and every i in 0..shims.size { shims[i] == box.shims[members[i]] }
  claim make_up_the_distance(need, rings, shims)
  claim any plan: List<Int> { is_sound(need, rings, shims, plan) }

  prove every i in 0..shims.size {
    box.size_of(members[i]) == shims[i].ring.end_a.size
      and box.length(members[i]) == shims[i].ring.length
  }

  prove make_up_the_distance(need, rings, shims) by { cases shims.size }
  prove are_seated(shims, joints) by { cases shims.size }

  seats_make_a_plan(need, rings, shims, joints)
}

// Each shim's seat is one of the joints of its size, and those that share a seat have 1 mm at most.
spec fn are_seated(shims: [Piece], joints: Joints) -> Bool {
  every i in 0..shims.size {
    0 <= seat(shims, i, joints) < joints.count(shims[i].ring.end_a.size)
      and length_if(sit_together(shims, joints, i, 0), shims, 0)
          + length_if(sit_together(shims, joints, i, 1), shims, 1)
          + length_if(sit_together(shims, joints, i, 2), shims, 2)
        <= 1
  }
}

spec fn sit_together(shims: [Piece], joints: Joints, i: Int, j: Int) -> Bool {
  j < shims.size
    and shims[i].ring.end_a.size == shims[j].ring.end_a.size
    and seat(shims, i, joints) == seat(shims, j, joints)
}

proof fn seats_make_a_plan(need: Need, rings: [Piece], shims: [Piece], joints: Joints) {
  require shims.size <= 3 and has_joints(need, rings, joints) and are_seated(shims, joints)
  claim any plan: List<Int> { is_sound(need, rings, shims, plan) }

  spec plan = range_list(0, shims.size)
    .map(i => nth_joint(need, rings, shims[i].ring.end_a.size, seat(shims, i, joints)))
  prove every i in 0..shims.size {
    plan[i] == nth_joint(need, rings, shims[i].ring.end_a.size, seat(shims, i, joints))
  }

  prove every i in 0..shims.size {
    every j in 0..shims.size { (plan[i] == plan[j]) == sit_together(shims, joints, i, j) }
  }

  prove every i in 0..shims.size { load(shims, plan, plan[i], shims.size) <= 1 }
  prove is_sound(need, rings, shims, plan)
}

// Which of the joints of its size a shim goes on. Of three on two joints, the thickest is by
// itself.
spec fn seat(shims: [Piece], i: Int, joints: Joints) -> Int {
  size = shims[i].ring.end_a.size
  room = joints.count(size)
  if room <= 1 { return 0 }
  if room == 2 and shims.size == 3 and every shim in shims { shim.ring.end_a.size == size } {
    (a, b, c) = (shims[0].ring.length, shims[1].ring.length, shims[2].ring.length)
    return Int(i == if a >= b and a >= c { 0 } else if b >= c { 1 } else { 2 })
  }

  Int(i > 0 and shims[0].ring.end_a.size == size) + Int(i > 1 and shims[1].ring.end_a.size == size)
}

// ## Laying out a sound plan

// Whether a shim is on by the time that the first `count` have been tried on a joint.
spec fn is_on(plan: [Int], i: Int, joint: Int, count: Int) -> Bool {
  i < plan.size and (plan[i] < joint or (plan[i] == joint and i < count))
}

// What the pieces are by that time, if the plan is sound.
spec fn is_laid(
  need: Need,
  rings: [Piece],
  shims: [Piece],
  plan: [Int],
  pieces: [Piece],
  joint: Int,
  count: Int,
) -> Bool {
  opaque
  if not is_sound(need, rings, shims, plan) { return true }
  is_chain(need.telescope, pieces)
    and (pieces.last()?.camera_side() else need.telescope) == open_thread(need, rings, joint)
    and (every piece in pieces {
      (every later in joint..rings.size { piece.tag != rings[later].tag })
        and every i in 0..shims.size { is_on(plan, i, joint, count) or piece.tag != shims[i].tag }
    })
    and pieces.count(it => not it.ring.is_shim) == joint
    and pieces.count(it => it.ring.is_shim)
      == Int(is_on(plan, 0, joint, count))
        + Int(is_on(plan, 1, joint, count))
        + Int(is_on(plan, 2, joint, count))
    and pieces.sum(it => it.ring.length)
      == rings[..joint].sum(it => it.ring.length)
        + length_if(is_on(plan, 0, joint, count), shims, 0)
        + length_if(is_on(plan, 1, joint, count), shims, 1)
        + length_if(is_on(plan, 2, joint, count), shims, 2)
    and has_no_crowded_joint(pieces)
    and ends_with_at_most(pieces, load(shims, plan, joint, count))
}

// This is about the shims after the last ring.
spec fn ends_with_at_most(pieces: [Piece], thickness: Millimeters) -> Bool {
  every first in 0..=pieces.size {
    if every piece in pieces[first..] { piece.ring.is_shim } {
      pieces[first..].sum(it => it.ring.length) <= thickness
    }
  }
}

proof fn one_more_piece(pieces: [Piece], next: Piece, before: Millimeters, after: Millimeters) {
  require has_no_crowded_joint(pieces) and ends_with_at_most(pieces, before)
  require 0 <= after <= 1 and (not next.ring.is_shim or before + next.ring.length <= after)
  claim has_no_crowded_joint(pieces + [next]) and ends_with_at_most(pieces + [next], after)

  spec longer = pieces + [next]
  prove every first in 0..=pieces.size { longer[first..] == pieces[first..] + [next] }
  prove ends_with_at_most(longer, after)
  prove every first in 0..pieces.size {
    every end in first + 1..=pieces.size { longer[first..end] == pieces[first..end] }
  }
}

proof fn after_a_shim(
  need: Need,
  rings: [Piece],
  shims: [Piece],
  plan: [Int],
  pieces: [Piece],
  joint: Int,
  i: Int,
  next: Piece,
) {
  require make_up_the_distance(need, rings, shims)
  require 0 <= joint <= rings.size and 0 <= i < shims.size
  require is_laid(need, rings, shims, plan, pieces, joint, i)
  require next.tag == shims[i].tag
    and next.ring == shims[i].ring
    and next.is_reversed == (open_thread(need, rings, joint).gender is :female)
  require plan.size == shims.size
  claim if plan[i] == joint {
    is_laid(need, rings, shims, plan, pieces + [next], joint, i + 1)
  } else {
    is_laid(need, rings, shims, plan, pieces, joint, i + 1)
  }

  if is_sound(need, rings, shims, plan) and plan[i] == joint {
    prove load(shims, plan, joint, i + 1) <= load(shims, plan, joint, shims.size) <= 1
    one_more_piece(pieces, next, load(shims, plan, joint, i), load(shims, plan, joint, i + 1))
    prove open_thread(need, rings, joint).size == size_at(need, rings, joint)
    prove next.camera_side() == open_thread(need, rings, joint)
    prove is_chain(need.telescope, pieces + [next])
  }
}

proof fn after_a_ring(
  need: Need,
  rings: [Piece],
  shims: [Piece],
  plan: [Int],
  pieces: [Piece],
  joint: Int,
) {
  require make_up_the_distance(need, rings, shims)
  require 0 <= joint < rings.size and is_laid(need, rings, shims, plan, pieces, joint, shims.size)
  claim is_laid(need, rings, shims, plan, pieces + [rings[joint]], joint + 1, 0)

  if is_sound(need, rings, shims, plan) {
    one_more_piece(pieces, rings[joint], load(shims, plan, joint, shims.size), 0)
    prove is_chain(need.telescope, pieces + [rings[joint]])
  }
}

proof fn at_the_camera(need: Need, rings: [Piece], shims: [Piece], plan: [Int], pieces: [Piece]) {
  require make_up_the_distance(need, rings, shims)
  require is_laid(need, rings, shims, plan, pieces, rings.size, shims.size)
  claim if is_sound(need, rings, shims, plan) { is_as_promised(need, pieces) }

  prove shims.sum(it => it.ring.length)
      == length_if(0 < shims.size, shims, 0)
        + length_if(1 < shims.size, shims, 1)
        + length_if(2 < shims.size, shims, 2) by {
    cases shims.size
  }
}
