// Says when two pieces of text are the same name, and when one is blank.
import unicode

// Names, headings and blank cells go by how they read. Pasted text often has a no-break space or an
// invisible character, and a berth that passed for two would be given two boats.
pub fn key_of(cell: Str) -> Text {
  var seen = ""
  for c in cell.chars {
    if not unicode.is_default_ignorable(c) { seen.push_char(c) }
  }

  unicode.name_key(unicode.words(seen).join(" "))
}

pub fn looks_blank(cell: Str) -> Bool { key_of(cell).is_empty() }

pub type Name = Text where not looks_blank(it), "can't be blank"
