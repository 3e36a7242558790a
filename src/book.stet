// The yard book: a text with an entry on each line, from which all else is worked out.
import time { Date }
import ./entries { Entry }
import ./ledger { Difference }
import ./yard { Yard }

pub data BadLine { line: Int, message: Text }

data Line { number: Int, entry: Entry }

fn Line.apply_to(self, edit yard: Yard) {
  yard.apply(@entry) catch e { fail BadLine { line: @number, message: e.message } }
}

// The entries in date order. Within a day, the figures for a species and length come first, so that
// a missing one can be added afterwards. The rest stay in the order in which they were written.
pub type Book { lines: List<Line> }

pub fn Book.parse(text: Str) -> Book {
  var lines = List<Line>()
  for index, line in text.trim_prefix("\u{feff}").lines() {
    number = index + 1
    parsed = entries.parse(line) catch e { fail BadLine { line: number, message: e.message } }
    if parsed is some(entry) { lines.push(Line { number, entry }) }
  }

  lines.sort_by(line => (line.entry.date, line.entry.action is not :figure(:kind(_), _)))
  Book { lines }
}

// Returns the yard as it was at the end of this day.
pub fn Book.yard_on(self, date: Date) -> Yard {
  var yard = Yard.new()
  for line in @lines {
    if line.entry.date > date { break }
    line.apply_to(edit yard)
  }

  yard
}

// Returns the line number of the earliest entry that's dated after this day.
pub fn Book.first_line_after(self, date: Date) -> Int? {
  @lines.first_where(line => line.entry.date > date)?.number
}

// What one entry found to be missing, or over.
pub data Effect { losses: List<Difference> = [], surpluses: List<Difference> = [] }

// Checks every entry, whatever its date, and returns the effect of the one on this line.
pub fn Book.check(self, number: Int) -> Effect {
  var yard = Yard.new(), effect = Effect {}
  for line in @lines {
    (losses, surpluses) = (yard.ledger.losses.size, yard.ledger.surpluses.size)
    line.apply_to(edit yard)
    if line.number == number {
      effect.losses.extend(yard.ledger.losses[losses..])
      effect.surpluses.extend(yard.ledger.surpluses[surpluses..])
    }
  }

  effect
}
