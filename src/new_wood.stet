// Wood that's yet to be split: which figures it needs, when it will do, and when to split it.
import time { Date }
import ./batches { Batch, Figures, Kind, SplitDate }
import ./orders { Order }
import ./yard { Yard, missing_drying, missing_factor }

const last_split_day: SplitDate = Date { year: 9899, month: 12, day: 31 }

// The batch that splitting this kind of wood today would make. It's named after its kind.
pub fn split_today(yard: Yard, kind: Kind, today: SplitDate) -> Batch {
  figures = yard.batches.standards.get(kind) else Figures {}
  Batch { name: "{kind}", kind, split_on: today, figures }
}

// Returns a warning for each figure that the order needs and this new wood lacks.
pub fn missing_figures(fresh: Batch, order: Order) -> List<Text> {
  var warnings = List<Text>()
  if fresh.factor(order.measure) is none { warnings.push(missing_factor(fresh, order.measure)) }
  if order.needs_dry and fresh.dry_on() is none { warnings.push(missing_drying(fresh)) }
  warnings
}

// Returns the first day, from today or the day that it's wanted, on which wood that's split today
// will do for the order.
pub fn ready_on(fresh: Batch, order: Order) -> Date {
  from: Date = if order.needs_dry {
    fresh.dry_on() else panic("an order that lacks a figure isn't planned")
  } else {
    fresh.split_on
  }

  max(from, order.wanted_on else from)
}

// Returns the last day on which wood can be split that will do for the order by `ready_on`.
pub fn split_by(fresh: Batch, order: Order) -> SplitDate {
  ready = ready_on(fresh, order)
  months = if order.needs_dry { fresh.figures.drying_months else panic("it gets dry") } else { 0 }
  back = ready.plus_months(-months) else panic("that's no earlier than today's month")

  // Wood that's split on 31 August is dry in six months, on 28 February, as is that of the 28th.
  day = if ready == ready.with_day(31) { back.with_day(31) } else { back }
  SplitDate.of(day) else last_split_day
}
