// What's recorded about a telescope. Its owner and the technicians may see all of it.

pub type TelescopeName = Text
  where not it.is_blank() and it.char_count() <= 60, "Enter a name of up to 60 characters."

pub type Pier = Text
  where not it.is_blank() and it.char_count() <= 20, "Enter a pier of up to 20 characters."

pub data Nameplate { name: TelescopeName, pier: Pier }
