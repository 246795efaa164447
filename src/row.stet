// A row of the table, and its form as a line of text.

pub type Id = Int where it >= 0, "can't be negative"

// These sizes let a page hold at least three of the largest rows.
pub type Label = Text
  where it.size <= 40 and is_plain(it), "has to be at most 40 bytes, with no control characters"

pub type Note = Text
  where it.size <= 64 and is_plain(it), "has to be at most 64 bytes, with no control characters"

pub data Row { id: Id, name: Label, city: Label, note: Note }

fn is_plain(text: Str) -> Bool { text.bytes.all(byte => byte >= ' ' and byte != 0x7f) }

// Returns everything but the id, with tabs between the fields.
pub fn Row.fields(self) -> Text { "{@name}\t{@city}\t{@note}" }

pub fn Row.line(self) -> Text { "{@id}\t{@fields()}" }

pub fn from_fields(id: Id, fields: [u8]) -> Row? {
  (name, after_name) = (try fields.utf8()).cut('\t')
  (city, note) = (try after_name).cut('\t')
  Row { id, name: try Label.of(name), city: try Label.of(city), note: try Note.of(note else "") }
}

// Reads an id, a name, a city and an optional note, with tabs between them.
pub fn from_line(line: [u8]) -> Row? {
  (digits, fields) = line.cut('\t')
  from_fields(try Id.of(try digits.parse_digits(10)), try fields)
}
