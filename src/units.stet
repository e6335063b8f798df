// The values that every other module is written in. Each is checked once, where it comes in.
import server/http

// A gigawatt is more than any one supply delivers.
pub type Watts = Int where 0 <= it <= 1_000_000_000
pub type SomeWatts = Watts where it >= 1

// The most that a rack can draw, and the date of the latest change that said so.
pub data Maximum { watts: SomeWatts, set_at: Moment }

// Readings are simultaneous if they're for the same minute.
pub type Minute = Moment where it.micros() % 60_000_000 == 0, "must be a whole minute"

// A minute in a request, which RFC 3339 has to be able to write in UTC. A saved one may be older
// than this rule, so it's just a Minute.
pub type SentMinute = Minute
  where -62_167_219_200_000_000 <= it.micros() < 253_402_300_800_000_000,
    "must be in the years 0000 to 9999 in UTC"

const name_bytes = ascii_set_where(c => c is 'a'..='z' | 'A'..='Z' | '0'..='9' | '-' | '_')

// A name can go in a URL as it is.
pub type Name = Text
  where 1 <= it.size <= 64 and it.bytes.all(byte => name_bytes.has(byte)),
    "must be 1 to 64 letters, digits, hyphens or underscores"

pub type PageSize = Int where 1 <= it <= 10_000

// Which of a rack's two cords. Either may be plugged into either tree.
pub type Side = a | b

// The minutes from `from`, up to but not including `to`.
pub data Window { from: SentMinute, to: SentMinute }
  where from < to and to - from <= 24h * 366, "must end after it starts, and last at most 366 days"

pub Window is http.Query

pub fn Window.minutes(self) -> List<Minute> {
  claim result.size * 60_000_000 == @to.micros() - @from.micros()
  claim every i, at in result { at.micros() == @from.micros() + i * 60_000_000 }

  List.filled_by((@to - @from).seconds() / 60, i => Minute(@from + 1m * i))
}

// Cuts the window at the start of each hour.
pub fn Window.by_hour(self) -> List<Window> {
  claim every part in result {
    @from <= part.from and part.to <= @to and part.to <= part.from.round_down(1h) + 1h
  }

  var parts = List<Window>(), from = @from
  while from < @to {
    to = SentMinute(min(from.round_down(1h) + 1h, @to))
    parts.push(Window { from, to })
    from = to
  }

  parts
}
