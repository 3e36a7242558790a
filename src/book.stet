// The yard book: a text with an entry on each line, from which all else is worked out.
import time { Date }
import ./entries { Entry }
import ./yard { Yard }

pub data BadLine { line: Int, message: Text }

data Line { number: Int, entry: Entry }

// The entries in date order. Those of one day stay in the order in which they were written.
pub type Book { lines: List<Line> }

pub fn Book.parse(text: Str) -> Book {
  var lines = List<Line>()
  for index, line in text.trim_prefix("\u{feff}").lines() {
    number = index + 1
    parsed = entries.parse(line) catch e { fail BadLine { line: number, message: e.message } }
    if parsed is some(entry) { lines.push(Line { number, entry }) }
  }

  lines.sort_by(line => line.entry.date)
  Book { lines }
}

// Returns the yard as it was at the end of this day.
pub fn Book.yard_on(self, date: Date) -> Yard {
  var yard = Yard.new()
  for line in @lines {
    if line.entry.date > date { break }
    yard.apply(line.entry) catch e { fail BadLine { line: line.number, message: e.message } }
  }

  yard
}

// Returns the line number of the earliest entry that's dated after this day.
pub fn Book.first_line_after(self, date: Date) -> Int? {
  @lines.first_where(line => line.entry.date > date)?.number
}
