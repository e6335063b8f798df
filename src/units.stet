// The values that every other module is written in. Each is checked once, where it comes in.

// A gigawatt is more than any one supply delivers.
pub type Watts = Int where 0 <= it <= 1_000_000_000

// Readings are simultaneous if they're for the same minute.
pub type Minute = Moment where it.micros() % 60_000_000 == 0, "must be a whole minute"

const name_bytes = ascii_set_where(c => c is 'a'..='z' | 'A'..='Z' | '0'..='9' | '-' | '_')

// A name can go in a URL as it is.
pub type Name = Text
  where 1 <= it.size <= 64 and it.bytes.all(byte => name_bytes.has(byte)),
    "must be 1 to 64 letters, digits, hyphens or underscores"

pub type PageSize = Int where 1 <= it <= 10_000
