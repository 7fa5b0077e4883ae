// The choices of shims that some joints can take.
part shim_box_proofs

import ../share/rings { Millimeters }
import ../share/stacks { are_twins, has_no_repeats, max_on_joint, max_shims, Piece }
import ../share/threads { ThreadSize }
import ./joints { Joints }

// `twins` has the position of the identical shim before each, if there is one.
pub type ShimBox { pub readonly shims: List<Piece>, twins: List<Int?> }
  claim has_no_repeats(@shims) and every shim in @shims { shim.ring.is_shim }
  claim @twins.size == @shims.size and every i in 0..@twins.size {
    if @twins[i] is some(twin) { twin < i }
  }

// `members` are positions in a box.
pub data Choice { members: List<Int> = [], loaners: Int = 0, thickness: Millimeters = 0 }

// This leaves out the rings.
pub fn ShimBox.new(pieces: [Piece]) -> ShimBox {
  proved require has_no_repeats(pieces)
  claim every shim in result.shims { shim.ring.is_shim and pieces.has(shim) }

  shims = pieces.filter(piece => piece.ring.is_shim)
  twins = List.filled_by(shims.size, i => shims[..i].find_last_where(it => are_twins(it, shims[i])))
  ShimBox { shims, twins }
}

// Moves on to the next choice that these joints can take, or returns false after the last. The
// first is no shims. It goes in the box's order, and of several identical shims it only uses those
// that come first.
pub fn ShimBox.advance(self, edit choice: Choice, joints: Joints) -> Bool {
  proved require @offers(choice, joints)
  claim @offers(choice, joints)

  // No choice is skipped.
  claim every other: List<Int> {
    if @is_choice(other, joints) and turn(old choice.members) < turn(other) {
      result and turn(choice.members) <= turn(other)
    }
  }

  var first = (choice.members.last() else -1) + 1
  loop {
    invariant @offers(choice, joints) and first > (choice.members.last() else -1)
    invariant @skips_none(joints, old choice.members, choice.members, first)

    if choice.members.size < max_shims {
      for i in first..@shims.size {
        invariant @skips_none(joints, old choice.members, choice.members, i)

        if not @can_add(choice.members, i, joints) { continue }
        choice.members.push(i)
        choice.loaners += Int(@shims[i].tag.is_loaner)
        choice.thickness += @shims[i].ring.length
        return true
      }
    }

    last = choice.members.pop() else return false
    choice.loaners -= Int(@shims[last].tag.is_loaner)
    choice.thickness -= @shims[last].ring.length
    first = last + 1
  }
}

// Whether a later shim is the first of its kind that's left, and the joints of its size can take it
// along with those that are chosen.
fn ShimBox.can_add(self, members: [Int], next: Int, joints: Joints) -> Bool {
  proved require @is_choice(members, joints) and members.size < 3
  proved require (members.last() else -1) < next < @shims.size
  claim result == @is_choice(members + [next], joints)

  if @twins[next] is some(twin) and not members.has(twin) { return false }
  shim = @shims[next].ring
  var count = 1, total: Millimeters = shim.length, thickest = total
  for member in members {
    other = @shims[member].ring
    if other.end_a.size != shim.end_a.size { continue }
    count += 1
    total += other.length
    thickest = max(thickest, other.length)
  }

  match joints.count(shim.end_a.size) {
    0 => false
    1 => total <= max_on_joint
    // Of three shims on two joints, the thickest is best left by itself.
    room => count <= room or total - thickest <= max_on_joint
  }
}
