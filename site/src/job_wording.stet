// What a job tells its technician to change on the telescope, and to put back if he doesn't finish.
import ../../share/rings { Tag }
import ../../share/stacks { Piece, rings_of, shim_joints, shims_in, Stack }
import ../../share/threads { Thread }
import ../../src/telescopes { ListedTelescope }
import ./question { Question }

// He may do just what this says, so it also mentions the pieces that stay but have to move. A shim
// that's left on its old joint might crowd a new one.
pub fn describe_changes(fitted: Stack, waiting: Stack) -> Text {
  (off, added) = (pieces_not_in(fitted, waiting), pieces_not_in(waiting, fitted))
  moved = moved_shims(fitted, waiting)
  var changes: Text =
    "{as_subject(off, "comes", "come")} off. {as_subject(added, "goes", "go")} on."
  if not moved.is_empty() {
    changes += " {as_subject(moved, "changes", "change")} joints."
  }

  if shared_rings(fitted, waiting) != shared_rings(waiting, fitted) {
    changes += " Rebuild it in the listed order."
  }

  changes
}

// This is for a holder who declines his job or hands it back. The pieces that it added can then go
// to another telescope, and those that it took off are still listed as fitted.
pub fn question_on_undoing(telescope: ListedTelescope, waiting: Stack) -> Question {
  added = pieces_not_in(waiting, telescope.fitting?.stack)
  detail: Text = if added.is_empty() {
    "This stack adds none to those that are fitted."
  } else {
    "Put {tags_of(added)} back in the drawers, even if it was a colleague who began the job."
  }

  what = if shims_in(added) == 0 { "rings" } else { "rings and shims" }
  name = telescope.nameplate.name
  title: Text = "Are the {what} that you added off {name}?"
  fitting = telescope.fitting else return Question { title, detail, accept: "They're off" }
  Question {
    title,
    detail: "{detail} Is {fitting.stack.tags()} back on {name}, in that order?",
    accept: "They're off, and it's back on",
  }
}

fn pieces_not_in(stack: Stack, other: read Stack?) -> List<Piece> {
  stack.pieces.filter(piece => other?.has(piece.tag) != true)
}

// The shims that stay, but have something else on either side, so that he has to open their joints.
// The finder's `displaced_shims` looks only at the telescope's side, since it just ranks layouts.
fn moved_shims(fitted: Stack, waiting: Stack) -> List<Piece> {
  (was, now) = (shim_joints(fitted.pieces), shim_joints(waiting.pieces))
  waiting.pieces.filter(it => was.has(it.tag) and was.get(it.tag) != now.get(it.tag))
}

// The rings of `stack` that `other` has too, each with the thread that it turns to the telescope.
// So a ring whose ends are alike is the same either way round.
fn shared_rings(stack: Stack, other: Stack) -> List<(Tag, Thread)> {
  rings_of(stack.pieces).filter(it => other.has(it.tag)).map(it => (it.tag, it.telescope_side()))
}

fn as_subject(pieces: [Piece], singular: Str, plural: Str) -> Text {
  if pieces.is_empty() { return "Nothing {singular}" }
  "{tags_of(pieces)} {if pieces.size == 1 { singular } else { plural }}"
}

// As `Stack.tags` does, but for only some of a stack's pieces.
fn tags_of(pieces: [Piece]) -> Text { pieces.map(piece => piece.tag.label()).join(" + ") }
