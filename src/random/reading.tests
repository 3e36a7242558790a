// Reads the printed reports back into rows and cells.
import time { Date }
import ../book { Book }
import ../forecast
import ../stock
import ./plain { Form }

// Splits a real report into rows and cells. Empty ones are left out.
pub fn rows_of(report: Str) -> List<List<Text>> {
  lines = report.lines().filter(line => not line.is_blank())
  lines.map(line => line.split_text("  ").filter(cell => not cell.is_blank()).map(tidy))
}

// "Kept as" lists the piles in the order in which they were started, which no rule asks for.
pub fn tidy(cell: Str) -> Text {
  parts = cell.trim().split_text(", ").map(part => Text(part))
  is_piles = parts.all(part => Form.all.any(form => part.ends_with(form.name)))
  (if is_piles { parts.sorted() } else { parts }).join(", ")
}

// Returns the rows of the report's table that has this heading.
pub fn table_of(report: Str, heading: Str) -> List<List<Text>> {
  found = report.split_text("\n\n").first_where(part => part.starts_with(heading)) else return []
  rows_of(found)[1..]
}

pub fn litres_of(cell: Str) -> Int { cell.replace(".", "").to_int() else panic("that's a volume") }

// Returns the amount that `stock` shows under "Kept as" for this batch and measure.
pub fn shown_as(text: Str, date: Date, name: Str, form: Form) -> Text? {
  rows = table_of(stock.report(Book.parse(text).yard_on(date), date, :solid).text, "Batch")
  kept = (try rows.first_where(row => row[0] == name))[5]
  Text(try kept.split_text(", ").first_where(pile => pile.ends_with(" {form.name}")))
}

// Returns what the orders report has in its Earliest column, by order.
pub fn earliest_column(text: Str, date: Date) -> Map<Text, Text> {
  lines = forecast.report(Book.parse(text).yard_on(date), date).text.lines()
  from = lines[2].find_bytes("Earliest") else return Map()
  to = lines[2].find_bytes("From") else panic("that's the next column")
  Map.of(lines[3..], line => (Text(line.cut(' ').0), Text(line[from..min(to, line.size)].trim())))
}
