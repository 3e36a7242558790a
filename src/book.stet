// The yard book: a text with an entry on each line, from which all else is worked out.
import time { Date }
import ./batches { Kind }
import ./entries { Entry }
import ./measures { Measure }
import ./yard { Yard }

pub data BadLine { line: Int, message: Text }

pub data Line {
  number: Int,
  entry: Entry,
  // It counts before the other entries of its day.
  opens_day: Bool = false,
  // A mistake that only the whole book shows. It's reported when the line is applied, so it stops
  // no report for an earlier day.
  mistake: Text? = none,
}

pub fn Line.apply_to(self, edit yard: Yard) {
  if @mistake is some(message) { fail BadLine { line: @number, message } }
  yard.apply(@entry) catch e { fail BadLine { line: @number, message: e.message } }
}

// The entries in the order in which they count.
pub type Book { pub readonly lines: List<Line> }

// Fails at a line that can't be read, whatever its date, so such a line stops every report.
pub fn Book.parse(text: Str) -> Book {
  var lines = List<Line>()
  for index, line in text.trim_prefix("\u{feff}").lines() {
    number = index + 1
    parsed = entries.parse(line) catch e { fail BadLine { line: number, message: e.message } }
    if parsed is some(entry) { lines.push(Line { number, entry }) }
  }

  mark_batches_named_as_species(edit lines)
  put_in_order(edit lines)
  Book { lines }
}

// `drying B1 50cm 12 months` reads as a figure for a new species, and would leave B1 as it was. The
// yard can't tell, since the figure may count before B1 is split, or before such logs are bought.
fn mark_batches_named_as_species(edit lines: List<Line>) {
  var batch_names = Set<Text>(), bought = Set<Text>()
  for line in lines {
    if line.entry.action is :split(split) { _ = batch_names.add(split.batch) }
    if line.entry.action is :buy(_, species, _) { _ = bought.add(species) }
  }

  for edit line in lines {
    :figure(:kind(kind, name), figure) = line.entry.action else continue
    if batch_names.has(name) and not bought.has(kind.species) {
      line.mistake = "{name} is a batch, and not a species, so leave out the length. "
        + "Write: {entries.own_figure_text(name, figure)}"
    }
  }
}

// Entries count by date, and then as they were written. But a figure that its species and length
// lacked counts from the start of its day, so that it can be added afterwards. One that replaces a
// figure has to stay in its place, or it would reach the batches that were split before it.
fn put_in_order(edit lines: List<Line>) {
  lines.sort_by(line => line.entry.date)

  // A drying time has no measure.
  var given = Set<(Kind, Measure?)>()
  for edit line in lines {
    :figure(:kind(kind, _), figure) = line.entry.action else continue
    measure: Measure? = if figure is :factor(packing, _) { packing } else { none }
    line.opens_day = given.add((kind, measure))
  }

  lines.sort_by(line => (line.entry.date, not line.opens_day))
}

// Returns the yard as it was at the end of this day.
pub fn Book.yard_on(self, date: Date) -> Yard {
  var yard = Yard.new()
  for line in @lines {
    if line.entry.date > date { break }
    line.apply_to(edit yard)
  }

  yard
}

// Returns the line number of the earliest entry that's dated after this day.
pub fn Book.first_line_after(self, date: Date) -> Int? {
  @lines.first_where(line => line.entry.date > date)?.number
}
