// A stack's picture, its rings in order, and how well it meets its need.
import ../../share/rings { Millimeters }
import ../../share/stacks { loaners_in, Stack }
import ./ring_table { TagBadge }
import ./stack_drawing { StackDrawing }

pub fn describe_excess(excess: Millimeters) -> Text {
  if excess == 0 { return "exact" }
  "{excess.abs()} mm too {if excess > 0 { "long" } else { "short" }}"
}

pub view StackSummary(stack: Stack) {
  loaners = loaners_in(stack.pieces)

  <p class="row summary">
    <strong>"{stack.length()} mm"</strong>
    <span class="badge" class.success={stack.excess() == 0}>{describe_excess(stack.excess())}</span>
    <span class="muted">
      {stack.pieces.size.with_noun("ring", "rings")}
      if loaners > 0 { ", {loaners} on loan" }
    </span>
  </p>
}

pub view StackDetails(stack: Stack) {
  <div class="stack-details">
    <StackDrawing stack={stack}/>
    <ol class="pieces">
      <li class="muted">"Telescope: {stack.need.telescope.label()}"</li>
      for piece in stack.pieces key piece.tag.label() {
        <li class="piece">
          <TagBadge tag={piece.tag}/>
          <span>{piece.ring.name}</span>
          <span class="number">"{piece.ring.length} mm"</span>
          <small class="muted">
            "{piece.telescope_side().label()} → {piece.camera_side().label()}"
          </small>
        </li>
      }
      <li class="muted">"Camera: {stack.need.camera.label()}"</li>
    </ol>
  </div>
}
