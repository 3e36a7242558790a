import ./batches { Figures, Kind, Months }
import ./measures { Entered, Measure }

const birch = Kind { species: "birch", length: 50 }

fn first_of(month: time.Month) -> DayNumber { Date { year: 2026, month, day: 1 }.day_number() }

// The spare wood of a batch that was split on New Year's Day.
fn spare_of(free: Solid, drying_months: Months?) -> Spare {
  figures = Figures { factors: Map.of_pairs([(:loose, 0.4), (:bags(40), 0.03)]), drying_months }
  split_on = Date { year: 2026, month: 1, day: 1 }
  Spare { batch: Batch { name: "B", kind: birch, split_on, figures }, free }
}

fn order_of(due: Entered, measure: Measure = :loose, needs_dry: Bool = true) -> Order {
  Order { kind: birch, due, measure, needs_dry, wanted_on: none }
}

test "a dry order waits until enough batches are dry, and no longer" {
  spares = [spare_of(4, 9), spare_of(2, 3), spare_of(2, 6)]
  expect reservation_for(spares, order_of(5), first_of(5))
    == Reservation { day: first_of(5), amounts: [0, 5, 0] }
  expect reservation_for(spares, order_of(10), first_of(2))
    == Reservation { day: first_of(7), amounts: [0, 5, 5] }
  expect reservation_for(spares, order_of(10.001), first_of(2)).day == first_of(10)
  expect reservation_for(spares, order_of(20, needs_dry: false), first_of(2)).day == first_of(2)
}

test "a batch that lacks a figure gives nothing to an order that needs it" {
  spares = [spare_of(4, none)]
  expect reservation_for(spares, order_of(1), first_of(2))
    == Reservation { day: none, amounts: [0] }
  expect reservation_for(spares, order_of(1, needs_dry: false), first_of(2)).day == first_of(2)
  expect reservation_for(spares, order_of(1, :stacked, needs_dry: false), first_of(2)).day is none
  expect reservation_for([], order_of(1), first_of(2)).day is none
}

test "a bag is filled from one batch" {
  expect reservation_for(
    [spare_of(0.05, 0), spare_of(0.05, 0)],
    order_of(3, :bags(40)),
    first_of(2),
  ) == Reservation { day: none, amounts: [1, 1] }
}

test "wood that's reserved isn't there for the next order, even if the first is short" {
  var spares: List<Spare> = [spare_of(4, 0)]
  expect reserve(edit spares, order_of(6), first_of(2)).day == first_of(2)
  expect reserve(edit spares, order_of(6), first_of(2)) == Reservation { day: none, amounts: [4] }
  expect spares[0].free == 0
}
