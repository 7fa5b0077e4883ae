// Adapter rings, and the tags that people know them by.
import json { Json }
import ./threads { Thread }

// The owner of the loaners. No account has this id.
pub const ranch = "ranch"

pub type Millimeters = Decimal(2)

// A form shows the message that follows each `where`.
pub type RingName = Text
  where not it.is_blank() and it.char_count() <= 60, "Describe the ring in up to 60 characters."

pub type RingLength = Millimeters where 0 <= it <= 500, "Enter a length from 0 to 500 mm."

pub data Ring { name: RingName, length: RingLength, end_a: Thread, end_b: Thread }

// Whoever may see a ring may see all of it. Its owner is saved outside it.
pub Ring is Json

// Each drawer numbers its rings from 1. A tag means a ring in the customer's own drawer or in the
// ranch's, so there's no way for her to name a ring in another customer's.
pub data Tag { is_loaner: Bool, number: Int }

pub fn Tag.label(self) -> Text {
  if @is_loaner { "L{@number}" } else { "R{@number}" }
}
