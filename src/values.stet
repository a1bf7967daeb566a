// Names, notes and distances. Each one's range is part of its type, so it's checked once, where
// it's read from a request or from the disk.
import unicode

pub const max_km = 100_000
pub const max_name_size = 32
pub const max_note_size = 200

pub type Km = Int where 0 <= it <= max_km

// A name is in lower case, so that "Budi" and "budi" can't be two riders.
pub type Name = Text where is_name(it)

fn is_name(text: Str) -> Bool {
  1 <= text.size <= max_name_size and text.bytes.all(c => c is 'a'..='z' | '0'..='9' | '-')
}

// Free text, such as a place or a reason. It's sent on to other clients, so it can't break a line.
pub type Note = Text where is_note(it)

fn is_note(text: Str) -> Bool {
  1 <= text.size <= max_note_size and text.char_list().all(c => not c.is_unsafe_to_print())
}

// Whether a character shows nothing. That includes the empty Braille cell and the annotation marks.
// Note doesn't rule out a blank text, since an older version may have saved one.
pub fn is_blank(c: Char) -> Bool {
  c.is_space() or unicode.is_default_ignorable(c) or c is '\u{2800}' | '\u{fff9}'..='\u{fffb}'
}

// The note's first word, if it could be a name. Any blank ends a word, as a space does.
pub fn leading_name(note: Note) -> Name? {
  word = try unicode.split_where(note, is_blank).first_where(part => not part.is_empty())
  Name.of(word.lower_ascii())
}
