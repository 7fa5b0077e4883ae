// The choices of shims that some joints can take.
import ../share/rings { Millimeters }
import ../share/stacks { are_twins, max_on_joint, max_shims, Piece }
import ./joints { Joints }

// `twins` has the position of the identical shim before each, if there is one.
pub type ShimBox { pub readonly shims: List<Piece>, twins: List<Int?> }

// `members` are positions in a box.
pub data Choice { members: List<Int> = [], loaners: Int = 0, thickness: Millimeters = 0 }

// This leaves out the rings.
pub fn ShimBox.new(pieces: [Piece]) -> ShimBox {
  claim every shim in result.shims { shim.ring.is_shim and pieces.has(shim) }

  shims = pieces.filter(piece => piece.ring.is_shim)
  twins = List.filled_by(shims.size, i => shims[..i].find_last_where(it => are_twins(it, shims[i])))
  ShimBox { shims, twins }
}

// Visits each choice that these joints can take, beginning with no shims. It goes in the
// box's order, and of several identical shims it only uses those that come first.
pub fn ShimBox.each_choice(self, joints: Joints, visit: fn(Choice)) {
  var choice = Choice {}
  @grow(edit choice, joints, visit)
}

// This leaves `choice` as it was.
fn ShimBox.grow(self, edit choice: Choice, joints: Joints, visit: fn(Choice)) {
  decreases max_shims - choice.members.size
  claim choice.members.size == old choice.members.size

  visit(choice)
  if choice.members.size >= max_shims { return }
  for i in (choice.members.last() else -1) + 1..@shims.size {
    if @twins[i] is some(twin) and not choice.members.has(twin) { continue }
    shim = @shims[i]
    if not @has_room(choice, shim, joints) { continue }

    choice.members.push(i)
    choice.loaners += Int(shim.tag.is_loaner)
    choice.thickness += shim.ring.length
    @grow(edit choice, joints, visit)
    _ = choice.members.pop()
    choice.loaners -= Int(shim.tag.is_loaner)
    choice.thickness -= shim.ring.length
  }
}

// Whether the joints of a shim's size can take it along with those that are chosen.
fn ShimBox.has_room(self, choice: Choice, shim: Piece, joints: Joints) -> Bool {
  size = shim.ring.end_a.size
  var count = 1, total: Millimeters = shim.ring.length, thickest = total
  for member in choice.members {
    other = @shims[member].ring
    if other.end_a.size != size { continue }
    count += 1
    total += other.length
    thickest = max(thickest, other.length)
  }

  match joints.count(size) {
    0 => false
    1 => total <= max_on_joint
    // Of three shims on two joints, the thickest is best left by itself.
    room => count <= room or total - thickest <= max_on_joint
  }
}
