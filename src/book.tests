import ./adding { NotAdded }

const new_year = Date { year: 2027, month: 1, day: 1 }

test "entries count in date order, up to the day that's asked for" {
  book = Book.parse("""
    2026-04-01 split L1 5 solid into B1 50cm stacked
    2027-01-02 buy L2 birch 9 solid
    2027-01-01 buy L3 birch 1 solid
    2026-03-01 buy L1 birch 5 solid
    """)
  expect book.yard_on(new_year).ledger.bought == 6
}

test "a mistake names its line, in a book that was written on Windows too" {
  expect Book.parse(
    "\u{feff}# yard\r\n\r\n2026-03-01 buy L1 birch 5 solid\r\nbuy\r\n"
  ) fails BadLine { line: 4, .. }
  book = Book.parse("2026-05-01 buy L1 birch 5 solid\n2026-03-01 buy L1 alder 5 solid")
  expect book.yard_on(new_year) fails BadLine { line: 1, message: "the name L1 is taken" }
}

test "wood can't be split so late that it would dry after the calendar ends" {
  book =
    Book.parse("9900-01-01 buy L1 birch 5 solid\n9900-01-01 split L1 5 solid into B1 50cm loose")
  expect book.yard_on(Date { year: 9999, month: 12, day: 31 }) fails BadLine { line: 2, .. }
}

test "a factor that was missing counts from the start of its day" {
  book = Book.parse("""
    2026-03-01 buy L1 birch 7 solid
    2026-03-01 split L1 all solid into B1 50cm 9 stacked
    2026-03-01 factor birch 50cm stacked 0.7
    """)
  expect book.yard_on(new_year).ledger.in_yard() == 6.3
}

test "a batch keeps its figures when new ones are entered later on the day that it was split" {
  yard = Book.parse("""
    2026-03-01 factor birch 50cm stacked 0.7
    2026-03-01 drying birch 50cm 12 months
    2026-03-01 buy L1 birch 20 solid
    2026-03-15 split L1 10 solid into B1 50cm 13.5 stacked
    2026-03-15 factor birch 50cm stacked 0.6
    2026-03-15 drying birch 50cm 4 months
    2026-03-15 split L1 6 solid into B2 50cm 10 stacked
    """)
    .yard_on(new_year)
  expect yard.ledger.losses.map(loss => loss.wood) == [0.55]
  expect yard.batches.by_name.map((_, batch) => batch.factor(:stacked)) == [0.7, 0.6]
  expect yard.batches.by_name.map((_, batch) => batch.figures.drying_months) == [12, 4]
}

test "a batch that lacked a factor takes the first of two that are entered that day" {
  yard = Book.parse("""
    2026-03-01 buy L1 birch 7 solid
    2026-03-01 split L1 all solid into B1 50cm 9 stacked
    2026-03-01 factor birch 50cm stacked 0.7
    2026-03-01 factor birch 50cm stacked 0.6
    """)
    .yard_on(new_year)
  expect yard.batches.by_name["B1"].factor(:stacked) == 0.7
}

table Name | text: Str {
  plain    | "B1"
  lower    | "b1"
  species  | "Mänd"
}

type Day = Int where 1 <= it <= 3

// The figure, the splitting and a second purchase come on any days, and are written in any order.
test "a figure that names a batch is for it, or for a species that's bought, or is refused" (
  batch: Name,
  named: Name,
  bought: Name?,
  days: (Day, Day, Day),
  is_reversed: Bool,
) {
  (verb, figure) = each(("drying", "12 months"), ("factor", "loose 0.4"), ("factor", "bag40 0.02"))
  var lines = [
    "2026-01-01 buy L1 birch 5 solid",
    "2026-03-0{days.0} split L1 5 solid into {batch.text} 50cm loose",
    "2026-03-0{days.1} {verb} {named.text} {each("50cm", "30cm")} {figure}",
    "2026-03-0{days.2} buy L2 {bought?.text else "alder"} 5 solid",
  ]
  if is_reversed { lines.reverse() }
  book = Book.parse(lines.join("\n"))

  // A species is the same in any case, but a batch's name isn't.
  is_bought = bought is some(logs) and (logs == :species) == (named == :species)
  if named != batch or is_bought {
    expect book.yard_on(new_year).batches.standards.size == 1
    return
  }

  expect book.yard_on(new_year) fails BadLine { line, message }
    and line == (if is_reversed { 2 } else { 3 })
    and message.ends_with("Write: {verb} {batch.text} {figure}")
}

test "a figure that names a batch as its species stops add, but no earlier day's report" {
  text = """
    2026-03-01 buy L1 birch 7 solid
    2026-03-01 split L1 all solid into B1 50cm stacked
    2027-01-02 drying B1 50cm 12 months
    """
  expect Book.parse(text).yard_on(new_year).ledger.in_yard() == 7
  expect adding.add(text, "2026-03-02 buy L2 birch 1 solid") fails NotAdded { message }
    and message.starts_with("line 3 wouldn't hold: B1 is a batch")
}
