// A stack's picture, its rings and shims in order, and how well it meets its need.
import ../../share/rings { Millimeters }
import ../../share/stacks { loaners_in, shim_joints, shims_in, Stack }
import ./ring_table { TagBadge }
import ./stack_drawing { StackDrawing }

pub fn describe_excess(excess: Millimeters) -> Text {
  if excess == 0 { return "exact" }
  "{excess.abs()} mm too {if excess > 0 { "long" } else { "short" }}"
}

pub view StackSummary(stack: Stack) {
  (shims, loaners) = (shims_in(stack.pieces), loaners_in(stack.pieces))

  <p class="row summary">
    <strong>"{stack.length()} mm"</strong>
    <span class="badge" class.success={stack.excess() == 0}>{describe_excess(stack.excess())}</span>
    <span class="muted">
      {(stack.pieces.size - shims).with_noun("ring", "rings")}
      if shims > 0 { ", {shims.with_noun("shim", "shims")}" }
      if loaners > 0 { ", {loaners} on loan" }
    </span>
  </p>
}

pub view StackDetails(stack: Stack) {
  <div class="stack-details">
    <StackDrawing stack={stack}/>
    <ol class="pieces">
      <li class="muted">"Telescope: {stack.need.telescope.label()}"</li>
      for i, piece in stack.pieces key piece.tag.label() {
        <li class="piece">
          <TagBadge tag={piece.tag}/>
          <span>{piece.ring.name}</span>
          <span class="number">"{piece.ring.length} mm"</span>
          <small class="muted">
            if piece.ring.is_shim {
              "{piece.ring.end_a.size.label} shim, {describe_joint(stack, i)}"
            } else {
              "{piece.telescope_side().label()} → {piece.camera_side().label()}"
            }
          </small>
        </li>
      }
      <li class="muted">"Camera: {stack.need.camera.label()}"</li>
    </ol>
  </div>
}

// This goes with a picture that has no list of pieces beside it.
pub view ShimList(stack: Stack) {
  if shims_in(stack.pieces) == 0 { return }

  <ul class="pieces shim-list">
    for i, piece in stack.pieces key piece.tag.label() {
      if not piece.ring.is_shim { continue }
      <li>
        <TagBadge tag={piece.tag}/> " {piece.ring.length} mm shim, {describe_joint(stack, i)}"
      </li>
    }
  </ul>
}

// The joint of the shim at this position.
fn describe_joint(stack: Stack, at: Int) -> Text {
  joint = shim_joints(stack.pieces)[stack.pieces[at].tag]
  (before, after) = (joint.telescope?.label(), joint.camera?.label())
  "between {before else "the telescope"} and {after else "the camera"}"
}
