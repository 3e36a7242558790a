import ./batches { Months }
import ./measures { Measure }

const birch = Kind { species: "birch", length: 50 }

fn day(text: Str) -> Date { Date.parse(text) else panic("that's a date") }

fn fresh_on(today: Str, drying_months: Months?) -> Fresh {
  Fresh { split_on: day(today), figures: Figures { drying_months } }
}

fn order_for(wanted_on: Date?, needs_dry: Bool, measure: Measure = :solid) -> Order {
  Order { kind: birch, due: 1, measure, needs_dry, wanted_on }
}

table Timing  | today: Str   | months: Months | wanted: Str  | ready: Str   | split_by: Str {
  soon        | "2026-10-01" | 6              | ""           | "2027-04-01" | "2026-10-01"
  too_soon    | "2026-10-01" | 6              | "2026-11-15" | "2027-04-01" | "2026-10-01"
  later       | "2026-10-01" | 6              | "2027-10-01" | "2027-10-01" | "2027-04-01"
  no_such_day | "2026-10-01" | 6              | "2027-08-30" | "2027-08-30" | "2027-02-28"
  month_end   | "2026-10-01" | 6              | "2027-09-30" | "2027-09-30" | "2027-03-31"
  days_spare  | "2026-08-28" | 6              | ""           | "2027-02-28" | "2026-08-31"
  leap_year   | "2027-08-28" | 6              | ""           | "2028-02-28" | "2027-08-28"
  no_drying   | "2026-10-01" | 0              | "2026-09-30" | "2026-10-01" | "2026-10-01"
  far_ahead   | "2026-10-01" | 6              | "9999-12-31" | "9999-12-31" | "9899-12-31"
}

test "a dry order waits for today's wood to dry, and its wood is split as late as can be" {
  timing = each(Timing.all)
  fresh = fresh_on(timing.today, timing.months)
  order = order_for(Date.parse(timing.wanted), needs_dry: true)
  expect ready_on(fresh, order) == day(timing.ready)
  expect split_by(fresh, order) == day(timing.split_by)
}

test "any wood will do on the day that it's split" {
  fresh = fresh_on("2026-10-01", each(none, some(6)))
  (wanted, ready) =
    each(("", "2026-10-01"), ("2026-09-30", "2026-10-01"), ("2027-04-30", "2027-04-30"))
  order = order_for(Date.parse(wanted), needs_dry: false)
  expect ready_on(fresh, order) == day(ready) and split_by(fresh, order) == day(ready)
}

test "each figure that an order lacks is asked for, dated today" {
  fresh = split_today(Yard.new(), birch, day("2026-10-01"))
  expect missing_figures(fresh, order_for(none, needs_dry: false)).is_empty()
  expect missing_figures(fresh, order_for(none, needs_dry: true, measure: :loose)) == [
    "birch 50cm has no loose factor by this date. Enter: 2026-10-01 factor birch 50cm loose FACTOR",
    "birch 50cm has no drying months by this date. Enter: 2026-10-01 drying birch 50cm N months",
  ]
}
