// A stack seen from the side, between its telescope and its camera. The rings' lengths are in
// proportion to each other. A shim would be too thin to see, so each gets the same room.
import ../../share/rings { Millimeters }
import ../../share/stacks { length_of, Piece, rings_of, shims_in, Stack }
import ../../share/threads { Thread }

// These are in the picture's own units.
const middle = 240.0
const axis = 88.0
const max_width = 250.0
const max_per_mm = 5.0
const label_spacing = 62.0
const shim_room = 10.0

fn as_float(length: Millimeters) -> F64 { F64(length.units) / 100.0 }

fn rings_length(pieces: [Piece]) -> F64 { as_float(length_of(rings_of(pieces))) }
fn shims_width(pieces: [Piece]) -> F64 { F64(shims_in(pieces)) * shim_room }

// Where the first `count` pieces end.
fn joint_x(stack: Stack, count: Int) -> F64 {
  (total, for_shims) = (rings_length(stack.pieces), shims_width(stack.pieces))
  for_rings = max_width - for_shims
  per_mm = if total * max_per_mm > for_rings { for_rings / total } else { max_per_mm }
  before = stack.pieces[..count]
  middle + (rings_length(before) - total / 2.0) * per_mm + (shims_width(before) - for_shims / 2.0)
}

fn radius(thread: Thread) -> F64 { F64(thread.size.diameter) / 2.0 + 4.0 }

pub view StackDrawing(stack: Stack) {
  live count = stack.pieces.size

  (left, right) = (joint_x(stack, 0), joint_x(stack, @count))

  <svg
    class="drawing"
    viewBox="0 0 480 176"
    role="img"
    aria-label="Telescope + {stack.tags()} + camera"
  >
    <TelescopeEnd x={left} neck={radius(stack.need.telescope)}/>
    <CameraEnd x={right} neck={radius(stack.need.camera)}/>
    for i, piece in stack.pieces key i {
      label_x = middle + (F64(i) - F64(@count - 1) / 2.0) * label_spacing
      (from, to) = (joint_x(stack, i), joint_x(stack, i + 1))
      if piece.ring.is_shim {
        <ShimShape piece={piece} x={(from + to) / 2.0} label_x={label_x}/>
      } else {
        <RingShape piece={piece} left={from} right={to} label_x={label_x}/>
      }
    }
    <line class="light-path" x1="0" y1={axis} x2={right + 26.0} y2={axis}/>
    <path class="guide" d="M{left} 143v10m0 -5H{right}m0 -5v10"/>
    <text x={middle} y="167">"{stack.length()} mm"</text>
  </svg>
}

pub view EmptyDrawing() {
  <svg class="drawing" viewBox="0 0 480 176" aria-hidden="true">
    <TelescopeEnd x={170.0} neck={28.0}/>
    <CameraEnd x={310.0} neck={28.0}/>
    <rect
      class="guide"
      x="178"
      y={axis - 28.0}
      width="124"
      height="56"
      rx="4"
      stroke-dasharray="5 5"
    />
  </svg>
}

// A ring tapers if its two threads differ in size.
view RingShape(piece: Piece, left: F64, right: F64, label_x: F64) {
  (near, far) = (radius(piece.telescope_side()), radius(piece.camera_side()))

  <g class="ring" class.loaner={piece.tag.is_loaner} class.thin={right - left < 3.0}>
    <path class="guide" d="M{label_x} 25v5L{(left + right) / 2.0} 42V{axis}"/>
    <polygon points="{left},{axis - near} {right},{axis - far} {right},{axis + far} {left},{axis + near}"/>
    <text x={label_x} y="20">{piece.tag.label()}</text>
  </g>
}

// A shim stands a little taller than its joint.
view ShimShape(piece: Piece, x: F64, label_x: F64) {
  reach = radius(piece.ring.end_a) + 6.0

  <g class="shim" class.loaner={piece.tag.is_loaner}>
    <path class="guide" d="M{label_x} 25v5L{x} 42V{axis}"/>
    <rect x={x - 2.0} y={axis - reach} width="4" height={reach * 2.0} rx="2"/>
    <text x={label_x} y="20">{piece.tag.label()}</text>
  </g>
}

view TelescopeEnd(x: F64, neck: F64) {
  <g transform="translate({x} {axis})">
    <path class="tube" d="M-240 -56H-62L-24 {-neck}V{neck}L-62 56H-240Z"/>
    <rect class="neck" x="-24" y={-neck} width="24" height={neck * 2.0}/>
    <text x="-72" y="79" class="caption">"telescope"</text>
  </g>
}

view CameraEnd(x: F64, neck: F64) {
  <g transform="translate({x} {axis})">
    <rect class="body" x="12" y="-54" width="84" height="108" rx="9"/>
    <rect class="neck" x="0" y={-neck} width="14" height={neck * 2.0}/>
    <path class="fins" d="M58 -38v76m9 0v-76m9 0v76m9 0v-76"/>
    <rect class="sensor" x="26" y="-13" width="3" height="26"/>
    <text x="60" y="79" class="caption">"camera"</text>
  </g>
}
