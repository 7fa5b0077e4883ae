// A stack seen from the side, between its telescope and its camera. The rings' lengths are in
// proportion to each other.
import ../../share/rings { Millimeters }
import ../../share/stacks { length_of, Piece, Stack }
import ../../share/threads { Thread }

// These are in the picture's own units.
const middle = 240.0
const axis = 88.0
const max_width = 250.0
const max_per_mm = 5.0
const label_spacing = 62.0

fn as_float(length: Millimeters) -> F64 { F64(length.units) / 100.0 }

// Where the joint after the first `count` rings is drawn.
fn joint_x(stack: Stack, count: Int) -> F64 {
  total = as_float(stack.length())
  per_mm = if total * max_per_mm > max_width { max_width / total } else { max_per_mm }
  middle + (as_float(length_of(stack.pieces[..count])) - total / 2.0) * per_mm
}

fn radius(thread: Thread) -> F64 { F64(thread.size.diameter) / 2.0 + 4.0 }

pub view StackDrawing(stack: Stack) {
  live count = stack.pieces.size

  (left, right) = (joint_x(stack, 0), joint_x(stack, @count))

  <svg
    class="drawing"
    viewBox="0 0 480 176"
    role="img"
    aria-label="Telescope + {stack.tags()} + camera"
  >
    <TelescopeEnd x={left} neck={radius(stack.need.telescope)}/>
    <CameraEnd x={right} neck={radius(stack.need.camera)}/>
    for i, piece in stack.pieces key i {
      label_x = middle + (F64(i) - F64(@count - 1) / 2.0) * label_spacing
      <RingShape
        piece={piece}
        left={joint_x(stack, i)}
        right={joint_x(stack, i + 1)}
        label_x={label_x}
      />
    }
    <line class="light-path" x1="0" y1={axis} x2={right + 26.0} y2={axis}/>
    <path class="guide" d="M{left} 143v10m0 -5H{right}m0 -5v10"/>
    <text x={middle} y="167">"{stack.length()} mm"</text>
  </svg>
}

pub view EmptyDrawing() {
  <svg class="drawing" viewBox="0 0 480 176" aria-hidden="true">
    <TelescopeEnd x={170.0} neck={28.0}/>
    <CameraEnd x={310.0} neck={28.0}/>
    <rect
      class="guide"
      x="178"
      y={axis - 28.0}
      width="124"
      height="56"
      rx="4"
      stroke-dasharray="5 5"
    />
  </svg>
}

// A ring tapers if its two threads differ in size.
view RingShape(piece: Piece, left: F64, right: F64, label_x: F64) {
  (near, far) = (radius(piece.telescope_side()), radius(piece.camera_side()))

  <g class="ring" class.loaner={piece.tag.is_loaner} class.thin={right - left < 3.0}>
    <path class="guide" d="M{label_x} 25v5L{(left + right) / 2.0} 42V{axis}"/>
    <polygon points="{left},{axis - near} {right},{axis - far} {right},{axis + far} {left},{axis + near}"/>
    <text x={label_x} y="20">{piece.tag.label()}</text>
  </g>
}

view TelescopeEnd(x: F64, neck: F64) {
  <g transform="translate({x} {axis})">
    <path class="tube" d="M-240 -56H-62L-24 {-neck}V{neck}L-62 56H-240Z"/>
    <rect class="neck" x="-24" y={-neck} width="24" height={neck * 2.0}/>
    <text x="-72" y="79" class="caption">"telescope"</text>
  </g>
}

view CameraEnd(x: F64, neck: F64) {
  <g transform="translate({x} {axis})">
    <rect class="body" x="12" y="-54" width="84" height="108" rx="9"/>
    <rect class="neck" x="0" y={-neck} width="14" height={neck * 2.0}/>
    <path class="fins" d="M58 -38v76m9 0v-76m9 0v76m9 0v-76"/>
    <rect class="sensor" x="26" y="-13" width="3" height="26"/>
    <text x="60" y="79" class="caption">"camera"</text>
  </g>
}
