// What the forecasts have to keep to, in terms of the yard itself. `forecasts` is proved against
// these rules, and none of them is ever run.
import ./batches { Batch }
import ./forecast { Draw, Forecast }
import ./measures { Amount, Solid }
import ./yard { Yard }

// An order draws only on batches of its own kind that have a factor for it. For dry wood they're
// dry by its date, or at least some day if it has none.
pub spec fn has_right_wood(yard: Yard, forecast: Forecast) -> Bool {
  order = forecast.order
  every draw in forecast.draws {
    yard.batches.by_name.get(draw.batch) is some(batch)
      and draw.amount > 0
      and batch.kind == order.kind
      and batch.factor(order.measure) is not none
      and (not order.needs_dry or is_dry_in_time(batch, forecast))
  }
}

pub spec fn is_dry_in_time(batch: Batch, forecast: Forecast) -> Bool {
  if forecast.date is some(date) { batch.is_dry(date) } else { batch.dry_on() is not none }
}

pub spec fn drawn(draws: [Draw], name: Text) -> Amount {
  draws.sum(draw => if draw.batch == name { draw.amount } else { 0 })
}

// The wood that one order counts on from a batch, by that batch's own factor.
pub spec fn share(forecast: Forecast, batch: Batch) -> Solid {
  factor = batch.factor(forecast.order.measure) else 0
  Solid.units(drawn(forecast.draws, batch.name).units * factor.units)
}

// The wood of a batch that these orders leave.
pub spec fn left(yard: Yard, forecasts: [Forecast], batch: Batch) -> Solid {
  yard.ledger.stock(batch.name) - forecasts.sum(forecast => share(forecast, batch))
}
