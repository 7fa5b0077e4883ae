// What's recorded about a telescope. Its owner and the technicians may see all of it.
import ./stacks { Stack }

pub type TelescopeName = Text
  where not it.is_blank() and it.char_count() <= 60, "Enter a name of up to 60 characters."

pub type Pier = Text
  where not it.is_blank() and it.char_count() <= 20, "Enter a pier of up to 20 characters."

pub data Nameplate { name: TelescopeName, pier: Pier }

pub type Note = Text where it.char_count() <= 500, "Keep the note to 500 characters."

// A stack that a customer has asked to have fitted.
pub data Pick { stack: Stack, note: Note, at: Moment }

// A stack that's on a telescope, and the name of the technician who put it there.
pub data Fitting { stack: Stack, technician: Text, at: Moment }
