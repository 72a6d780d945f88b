// The identifiers and names that accountants choose.

// Identifies a song, a party, a line or a deal. It's safe in a path, and never has a slash.
pub type Id = Text where is_id(it), "must be 1 to 64 letters, digits, dots, dashes or underscores"

pub type Name = Text where 1 <= it.size <= 500
pub type Note = Text where it.size <= 500

fn is_id(text: Str) -> Bool {
  first = text.bytes.first() else return false
  text.size <= 64
    and (first.is_letter() or first.is_digit())
    and text.bytes.all(byte => byte.is_letter() or byte.is_digit() or byte is '.' | '-' | '_')
}

test is_id {
  "T-034.524.680-1" => true
  "a"               => true
  ""                => false
  ".."              => false
  "a/b"             => false
  "é"               => false
}
