// The yard book: a text with an entry on each line, from which all else is worked out.
import time { Date }
import ./batches { Kind }
import ./entries { Entry }
import ./ledger { Difference }
import ./measures { Measure }
import ./yard { Yard }

pub data BadLine { line: Int, message: Text }

data Line { number: Int, entry: Entry, opens_day: Bool = false }

fn Line.apply_to(self, edit yard: Yard) {
  yard.apply(@entry) catch e { fail BadLine { line: @number, message: e.message } }
}

// The entries in the order in which they count.
pub type Book { lines: List<Line> }

pub fn Book.parse(text: Str) -> Book {
  var lines = List<Line>()
  for index, line in text.trim_prefix("\u{feff}").lines() {
    number = index + 1
    parsed = entries.parse(line) catch e { fail BadLine { line: number, message: e.message } }
    if parsed is some(entry) { lines.push(Line { number, entry }) }
  }

  put_in_order(edit lines)
  Book { lines }
}

// Entries count by date, and then as they were written. But a figure that its species and length
// lacked counts from the start of its day, so that it can be added afterwards. One that replaces a
// figure has to stay in its place, or it would reach the batches that were split before it.
fn put_in_order(edit lines: List<Line>) {
  lines.sort_by(line => line.entry.date)

  // A drying time has no measure.
  var given = Set<(Kind, Measure?)>()
  for edit line in lines {
    :figure(:kind(kind), figure) = line.entry.action else continue
    measure: Measure? = if figure is :factor(packing, _) { packing } else { none }
    line.opens_day = given.add((kind, measure))
  }

  lines.sort_by(line => (line.entry.date, not line.opens_day))
}

// Returns the yard as it was at the end of this day.
pub fn Book.yard_on(self, date: Date) -> Yard {
  var yard = Yard.new()
  for line in @lines {
    if line.entry.date > date { break }
    line.apply_to(edit yard)
  }

  yard
}

// Returns the line number of the earliest entry that's dated after this day.
pub fn Book.first_line_after(self, date: Date) -> Int? {
  @lines.first_where(line => line.entry.date > date)?.number
}

// What one entry found to be missing, or over.
pub data Effect { losses: List<Difference> = [], surpluses: List<Difference> = [] }

// Checks every entry, whatever its date, and returns the effect of the one on this line.
pub fn Book.check(self, number: Int) -> Effect {
  var yard = Yard.new(), effect = Effect {}
  for line in @lines {
    (losses, surpluses) = (yard.ledger.losses.size, yard.ledger.surpluses.size)
    line.apply_to(edit yard)
    if line.number == number {
      effect.losses.extend(yard.ledger.losses[losses..])
      effect.surpluses.extend(yard.ledger.surpluses[surpluses..])
    }
  }

  effect
}
