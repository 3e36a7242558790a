// What the forecasts have to keep to, in terms of the yard itself. `forecasts` is proved against
// these rules, and none of them is ever run.
import time { Date }
import ./batches { Batch, Kind }
import ./forecast { Draw, Forecast }
import ./measures { Amount, Solid }
import ./orders { Order }
import ./schedule { last_day, usable }
import ./yard { Yard }

// An order draws only on batches of its own kind that have a factor for it. For dry wood they're
// dry by its date, or at least some day if it has none.
pub spec fn has_right_wood(yard: Yard, forecast: Forecast) -> Bool {
  order = forecast.order
  every draw in forecast.draws {
    yard.batches.by_name.get(draw.batch) is some(batch)
      and draw.amount > 0
      and batch.kind == order.kind
      and batch.factor(order.measure) is not none
      and (not order.needs_dry or is_dry_in_time(batch, forecast))
  }
}

pub spec fn is_dry_in_time(batch: Batch, forecast: Forecast) -> Bool {
  if forecast.date is some(date) { batch.is_dry(date) } else { batch.dry_on() is not none }
}

pub spec fn drawn(draws: [Draw], name: Text) -> Amount {
  draws.sum(draw => if draw.batch == name { draw.amount } else { 0 })
}

// The wood that one order counts on from a batch, by that batch's own factor.
pub spec fn share(forecast: Forecast, batch: Batch) -> Solid {
  factor = batch.factor(forecast.order.measure) else 0
  Solid.units(drawn(forecast.draws, batch.name).units * factor.units)
}

// The wood of a batch that these orders leave.
pub spec fn left(yard: Yard, forecasts: [Forecast], batch: Batch) -> Solid {
  yard.ledger.stock(batch.name) - forecasts.sum(forecast => share(forecast, batch))
}

// How much of an order all the batches of its kind could fill on a day, after the earlier orders.
pub spec fn supply(yard: Yard, earlier: [Forecast], order: Order, day: Int) -> Amount {
  yard.batches.by_name.values().sum(batch => {
    if batch.kind == order.kind { usable(batch, left(yard, earlier, batch), order, day) } else { 0 }
  })
}

// The batch has wood left, but lacks a figure that the order needs.
pub spec fn is_uncounted(batch: Batch, free: Solid, order: Order) -> Bool {
  free > 0
    and (batch.factor(order.measure) is none
      or (order.needs_dry and batch.figures.drying_months is none))
}

pub spec fn are_gaps_found(yard: Yard, earlier: [Forecast], forecast: Forecast) -> Bool {
  forecast.gaps.is_empty() == every _, batch in yard.batches.by_name {
    batch.kind != forecast.order.kind
      or not is_uncounted(batch, left(yard, earlier, batch), forecast.order)
  }
}

pub spec fn has_gap(forecasts: [Forecast], kind: Kind) -> Bool {
  any forecast in forecasts { forecast.order.kind == kind and not forecast.gaps.is_empty() }
}

// An order isn't dated before today, or before it's wanted.
pub spec fn first_day(order: Order, today: Date) -> Int {
  max(today.day_number(), (order.wanted_on else today).day_number())
}

// An order is filled in full on its date, and there's too little on every day before that. With no
// date there's never enough, and it holds all that there is, so the rest is what it's short by.
pub spec fn is_earliest(yard: Yard, earlier: [Forecast], forecast: Forecast, today: Date) -> Bool {
  (order, total) = (forecast.order, forecast.draws.sum(draw => draw.amount))
  start = first_day(order, today)
  if forecast.date is some(date) {
    date.day_number() >= start
      and total == order.due
      and every day in start..date.day_number() { supply(yard, earlier, order, day) < order.due }
  } else {
    total == supply(yard, earlier, order, last_day)
      and every day in start..=last_day { supply(yard, earlier, order, day) < order.due }
  }
}
