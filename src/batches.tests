const birch = Kind { species: "birch", length: 50 }
const spring = Date { year: 2026, month: 3, day: 31 }

test "a missing factor isn't borrowed from another species, length or measure" {
  var batches = Batches.new()
  batches.set_standard(Kind { species: "alder", length: 50 }, :factor(:stacked, 0.68))
  batches.start("B1", birch, spring)
  batches.set_standard(Kind { species: "birch", length: 30 }, :factor(:stacked, 0.72))
  batches.set_standard(birch, :factor(:loose, 0.4))
  expect batches.by_name["B1"].factor(:stacked) is none
  expect batches.by_name["B1"].factor(:loose) == 0.4
}

test "a batch keeps its factor when the standard changes" {
  var batches = Batches.new()
  batches.set_standard(birch, :factor(:stacked, 0.7))
  batches.start("B1", birch, spring)
  batches.set_standard(birch, :factor(:stacked, 0.65))
  batches.start("B2", birch, spring)
  expect batches.by_name.map((_, batch) => batch.factor(:stacked)) == [0.7, 0.65]
}

test "one batch's own figure reaches no other" {
  var batches = Batches.new()
  batches.start("B1", birch, spring)
  batches.set_own("B1", :drying(6))
  batches.start("B2", birch, spring)
  expect batches.by_name["B2"].dry_on() is none
  batches.set_standard(birch, :drying(12))
  expect batches.by_name.map((_, batch) => batch.figures.drying_months) == [6, 12]
}

test "a batch is dry from the day that its months end, even in a short month" {
  batch = Batch {
    name: "B1",
    kind: birch,
    split_on: spring,
    figures: Figures { drying_months: 11 },
  }

  expect batch.dry_on() == Date.of(2027, 2, 28)
  expect not batch.is_dry(Date { year: 2027, month: 2, day: 27 })
  expect batch.is_dry(Date { year: 2027, month: 2, day: 28 })
}

test "a batch with no drying months is never taken to be dry" (date: Date) {
  expect not Batch { name: "B1", kind: birch, split_on: spring, figures: Figures {} }.is_dry(date)
}

type Days = Int where 0 <= it <= 800
type FewMonths = Int where 0 <= it <= 24

test "a batch is dry just when it has had its months" (start: Days, wait: Days, months: FewMonths) {
  split_on = Date.from_day_number(20_000 + start)
  date = Date.from_day_number(20_000 + start + wait)
  batch = Batch { name: "B1", kind: birch, split_on, figures: Figures { drying_months: months } }
  expect batch.is_dry(date) == (batch.months_dried(date) >= months)
}
