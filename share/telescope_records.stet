// What's recorded about a telescope. Its owner and the technicians may see all of it.
import json { Json }
import ./rings { Millimeters }
import ./stacks { Stack }

pub type TelescopeName = Text
  where not it.is_blank() and it.char_count() <= 60, "Enter a name of up to 60 characters."

pub type Pier = Text
  where not it.is_blank() and it.char_count() <= 20, "Enter a pier of up to 20 characters."

pub data Nameplate { name: TelescopeName, pier: Pier }

pub type Note = Text where it.char_count() <= 500, "Keep the note to 500 characters."

pub type Reason = Text
  where not it.is_blank() and it.char_count() <= 500, "Say why, in up to 500 characters."

// A stack that a customer has asked to have fitted.
pub data Pick { stack: Stack, note: Note, at: Moment }

// The technician who holds the job of fitting a pick. Two may share a name, so go by the id.
pub data JobHolder { id: Text, name: Text, since: Moment }

// A stack that's on a telescope, and the name of the technician who put it there.
pub data Fitting { stack: Stack, technician: Text, at: Moment }

pub table Deed | verb: Str {
  picked       | "picked"
  withdrawn    | "withdrew"
  declined     | "declined"
  fitted       | "fitted"
  taken_off    | "took off"
  started      | "started fitting"
  handed_back  | "handed back"
  taken_over   | "took over fitting"
}

// A line in a telescope's history. The tags and the length are those of the stack.
pub data Event { deed: Deed, person: Text, at: Moment, tags: Text, length: Millimeters, note: Note }

pub Event is Json

// The tags of its stack, such as "R1" and "L10".
pub fn Event.labels(self) -> List<Str> { @tags.split_text(" + ") }
