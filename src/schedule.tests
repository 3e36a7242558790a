import ./batches { Figures, Kind, Months }
import ./measures { Entered, Measure }

const birch = Kind { species: "birch", length: 50 }

fn first_of(month: time.Month) -> DayNumber { Date { year: 2026, month, day: 1 }.day_number() }

// A lot that was split on New Year's Day.
fn lot_of(free: Solid, drying_months: Months?) -> Lot {
  figures = Figures { factors: Map.of_pairs([(:loose, 0.4), (:bags(40), 0.03)]), drying_months }
  split_on = Date { year: 2026, month: 1, day: 1 }
  Lot { batch: Batch { name: "B", kind: birch, split_on, figures }, free }
}

fn order_of(due: Entered, measure: Measure = :loose, needs_dry: Bool = true) -> Order {
  Order { kind: birch, due, measure, needs_dry, wanted_on: none }
}

test "a dry order waits until enough batches are dry, and no longer" {
  lots = [lot_of(4, 9), lot_of(2, 3), lot_of(2, 6)]
  expect plan(lots, order_of(5), first_of(5))
    == Reservation { day: first_of(5), amounts: [0, 5, 0] }
  expect plan(lots, order_of(10), first_of(2))
    == Reservation { day: first_of(7), amounts: [0, 5, 5] }
  expect plan(lots, order_of(10.001), first_of(2)).day == first_of(10)
  expect plan(lots, order_of(20, needs_dry: false), first_of(2)).day == first_of(2)
}

test "a batch that lacks a figure gives nothing to an order that needs it" {
  lots = [lot_of(4, none)]
  expect plan(lots, order_of(1), first_of(2)) == Reservation { day: none, amounts: [0] }
  expect plan(lots, order_of(1, needs_dry: false), first_of(2)).day == first_of(2)
  expect plan(lots, order_of(1, :stacked, needs_dry: false), first_of(2)).day is none
  expect plan([], order_of(1), first_of(2)).day is none
}

test "a bag is filled from one batch" {
  expect plan([lot_of(0.05, 0), lot_of(0.05, 0)], order_of(3, :bags(40)), first_of(2))
    == Reservation { day: none, amounts: [1, 1] }
}

test "wood that's reserved isn't there for the next order, even if the first is short" {
  var lots: List<Lot> = [lot_of(4, 0)]
  expect reserve(edit lots, order_of(6), first_of(2)).day == first_of(2)
  expect reserve(edit lots, order_of(6), first_of(2)) == Reservation { day: none, amounts: [4] }
  expect lots[0].free == 0
}
