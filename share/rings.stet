// Adapter rings and shims, and the tags that people know them by.
import json { Json }
import ./threads { Thread, ThreadSize }

// The owner of the loaners. No account has this id.
pub const ranch = "ranch"

pub type Millimeters = Decimal(2)

// A form shows the message that follows each `where`.
pub type RingName = Text
  where not it.is_blank() and it.char_count() <= 60, "Describe it in up to 60 characters."

pub type RingLength = Millimeters where 0 <= it <= 500, "Enter a length from 0 to 500 mm."

// Anything that's kept in a drawer. A shim slips over a male thread and leaves it open, so it's
// listed and stacked like a spacer of its size, although it has no threads of its own.
pub data Ring {
  name: RingName,
  length: RingLength,
  end_a: Thread,
  end_b: Thread,
  is_shim: Bool = false,
}
  where not is_shim or (0.05 <= length <= 1 and end_a.gender is :female and end_b == end_a.mate()),
    "A shim has one thread size, and is from 0.05 to 1 mm thick."

// Whoever may see a ring may see all of it. Its owner is saved outside it.
pub Ring is Json

pub type Thickness = Millimeters where 0.05 <= it <= 1, "Enter a thickness from 0.05 to 1 mm."

// A shim, as a technician describes it.
pub data Shim { name: RingName, size: ThreadSize, thickness: Thickness }

pub fn Shim.as_ring(self) -> Ring {
  end_a = Thread { size: @size, gender: :female }
  Ring { name: @name, length: @thickness, end_a, end_b: end_a.mate(), is_shim: true }
}

// This is none if it's a ring.
pub fn Ring.as_shim(self) -> Shim? {
  if not @is_shim { return none }
  Shim { name: @name, size: @end_a.size, thickness: @length }
}

pub fn Ring.noun(self) -> Text {
  if @is_shim { "shim" } else { "ring" }
}

// Each drawer numbers its rings and shims from 1. A tag means a ring in the customer's own drawer
// or in the ranch's, so there's no way for her to name a ring in another customer's.
pub data Tag { is_loaner: Bool, number: Int }

pub fn Tag.label(self) -> Text {
  if @is_loaner { "L{@number}" } else { "R{@number}" }
}

// A line of history knows its rings only by their labels.
pub fn is_loaner_label(label: Str) -> Bool { label.starts_with("L") }

pub proof fn a_label_shows_a_loaner(tag: Tag) {
  claim is_loaner_label(tag.label()) == tag.is_loaner
}

pub proof fn no_two_tags_read_alike(a: Tag, b: Tag) { claim (a.label() == b.label()) == (a == b) }
