// Wood that's yet to be split: which figures it needs, when it will do, and when to split it.
import time { Date }
import ./batches { Batch, Figures, Kind, SplitDate }
import ./missing { missing_standard_drying, missing_standard_factor }
import ./orders { Order }
import ./yard { Yard }

const last_split_day: SplitDate = Date { year: 9899, month: 12, day: 31 }

// Whether wood with these figures that's split on one day may fill the order on another.
pub spec fn will_do(figures: Figures, order: Order, split_on: SplitDate, date: Date) -> Bool {
  batch = Batch { name: "", kind: order.kind, split_on, figures }
  split_on <= date and (not order.needs_dry or batch.is_dry(date))
}

// It's the first day on which the order is wanted and wood that's split today will do.
pub spec fn is_ready_day(figures: Figures, order: Order, today: SplitDate, ready: Date) -> Bool {
  every day: Date {
    (day >= ready) == (will_do(figures, order, today, day) and day >= (order.wanted_on else day))
  }
}

// Wood that's split on that day or before it will do on the Ready day, and no later wood will.
pub spec fn is_last_day(figures: Figures, order: Order, ready: Date, last: SplitDate) -> Bool {
  every day: SplitDate { (day <= last) == will_do(figures, order, day, ready) }
}

pub spec fn lacks_figure(figures: Figures, order: Order) -> Bool {
  (order.measure is not :solid and not figures.factors.has(order.measure))
    or (order.needs_dry and figures.drying_months is none)
}

// Wood as it would be if it were split today, with the figures of its species and length.
pub data Fresh { split_on: SplitDate, figures: Figures }

pub fn split_today(yard: Yard, kind: Kind, today: SplitDate) -> Fresh {
  Fresh { split_on: today, figures: yard.batches.standards.get(kind) else Figures {} }
}

// Returns none if it has no drying months.
pub fn Fresh.dry_on(self) -> Date? { @figures.dry_on(@split_on) }

// Returns a warning for each figure that the order needs and this new wood lacks.
pub fn missing_figures(fresh: Fresh, order: Order) -> List<Text> {
  claim result.is_empty() == not lacks_figure(fresh.figures, order)

  var warnings = List<Text>()
  if fresh.figures.factor(order.measure) is none {
    warnings.push(missing_standard_factor(order.kind, order.measure, fresh.split_on))
  }

  if order.needs_dry and fresh.dry_on() is none {
    warnings.push(missing_standard_drying(order.kind, fresh.split_on))
  }

  warnings
}

// Returns the first day, from today or the day that it's wanted, on which wood that's split today
// will do for the order.
pub fn ready_on(fresh: Fresh, order: Order) -> Date {
  claim is_ready_day(fresh.figures, order, fresh.split_on, result)

  from: Date = if order.needs_dry {
    fresh.dry_on() else panic("an order that lacks a figure isn't planned")
  } else {
    fresh.split_on
  }

  max(from, order.wanted_on else from)
}

// Returns the last day on which wood can be split that will do for the order by `ready_on`.
pub fn split_by(fresh: Fresh, order: Order) -> SplitDate {
  claim is_last_day(fresh.figures, order, ready_on(fresh, order), result)

  // I'm never told to split wood on a day that has passed.
  claim result >= fresh.split_on

  ready = ready_on(fresh, order)
  months = if order.needs_dry { fresh.figures.drying_months else panic("it gets dry") } else { 0 }
  back = ready.plus_months(-months) else panic("that's no earlier than today's month")

  // Wood that's split on 31 August is dry in six months, on 28 February, as is that of the 28th.
  day = if ready == ready.with_day(31) { back.with_day(31) } else { back }
  SplitDate.of(day) else last_split_day
}
