// What a job says is compared with what would really have to be done at the pier.
import random
import ../../share/rings { Ring }
import ../../share/stacks { Distance, length_of, Need }

const female = Thread { size: :m42, gender: :female }
const male = Thread { size: :m42, gender: :male }

// Between R3 and R4, whose ends are alike, a spacer has to go the other way round.
const drawer: List<Ring> = [
  Ring { name: "R1", length: 10, end_a: female, end_b: male },
  Ring { name: "R2", length: 10, end_a: male, end_b: female },
  Ring { name: "R3", length: 5, end_a: female, end_b: female },
  Ring { name: "R4", length: 5, end_a: male, end_b: male },
  Ring { name: "R5", length: 0.1, end_a: female, end_b: male, is_shim: true },
  Ring { name: "R6", length: 0.2, end_a: female, end_b: male, is_shim: true },
]

fn draw_stack(edit rng: random.Rng) -> Stack {
  telescope = if rng.below(2) == 0 { male } else { female }
  var places = List.filled_by(drawer.size, i => i)
  rng.shuffle(edit places)
  var pieces = List<Piece>(), open_thread = telescope
  for i in places[..3 + rng.below(4)] {
    ways = [false, true]
      .map(it => Piece {
        tag: Tag { is_loaner: false, number: i + 1 },
        ring: drawer[i],
        is_reversed: it,
      })
      .filter(it => it.telescope_side().screws_onto(open_thread))
    if ways.is_empty() { continue }
    piece = copy ways[rng.below(ways.size)]
    open_thread = piece.camera_side()
    pieces.push(piece)
  }

  if pieces.all(it => it.ring.is_shim) { return draw_stack(edit rng) }
  distance = Distance(length_of(pieces))
  Stack { need: Need { telescope, camera: open_thread.mate(), distance, tolerance: 0 }, pieces }
}

fn names(stack: Stack) -> List<Text> { stack.pieces.map(it => Text(it.ring.name)) }

// A shim and what it's clamped between, such as "telescope R5 R1".
fn clamped(stack: Stack, shim: Str) -> Text {
  solid = stack.pieces.filter(it => not it.ring.is_shim or it.ring.name == shim)
  row = [Text("telescope")] + solid.map(it => Text(it.ring.name)) + [Text("camera")]
  at = row.find(shim) else panic("it's in the stack")
  row[at - 1..at + 2].join(" ")
}

// Whether he can get from one stack to the other without turning a ring, or passing it by another.
fn can_leave_rings_in_place(fitted: Stack, waiting: Stack) -> Bool {
  var furthest = -1
  for piece in fitted.pieces {
    at = names(waiting).find(piece.ring.name) else continue
    if piece.ring.is_shim { continue }
    if at < furthest or waiting.pieces[at].camera_side() != piece.camera_side() { return false }
    furthest = at
  }

  true
}

// The tags in the job's sentence that ends with those words.
fn named_in(job: Str, ending: Str) -> List<Text> {
  sentence = job.split('.').list().first_where(it => it.ends_with(ending)) else return []
  sentence.split(' ').list().filter(word => word.starts_with("R")).map(word => Text(word))
}

test "a job says so exactly when a piece comes off, goes on or has to move" (seed: Int) {
  var rng = random.new(seed)
  for _ in 0..50 {
    (fitted, waiting) = (draw_stack(edit rng), draw_stack(edit rng))
    (job, had, wanted) = (describe_changes(fitted, waiting), names(fitted), names(waiting))
    expect named_in(job, " off") == had.filter(it => not wanted.has(it))
    expect named_in(job, " on") == wanted.filter(it => not had.has(it))

    kept_shims = wanted.filter(it => had.has(it) and it is "R5" | "R6")
    expect named_in(job, " joints")
      == kept_shims.filter(it => clamped(fitted, it) != clamped(waiting, it))
    expect job.ends_with(" Rebuild it in the listed order.")
      == not can_leave_rings_in_place(fitted, waiting)
  }
}
