// Names and distances. Each one's range is part of its type, so it's checked once, where it's read
// from a request or from the disk.

pub const max_km = 100_000
pub const max_name_size = 32

pub type Km = Int where 0 <= it <= max_km

// A name is in lower case, so that "Budi" and "budi" can't be two riders.
pub type Name = Text where is_name(it)

fn is_name(text: Str) -> Bool {
  1 <= text.size <= max_name_size and text.bytes.all(c => c is 'a'..='z' | '0'..='9' | '-')
}
