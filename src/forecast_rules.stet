// What the forecasts have to keep to, besides the rules in promises.stet. `forecasts` is proved
// against these rules, and none of them is ever run.
import ./batches { Batch, Kind }
import ./forecast { Forecast }
import ./measures { Solid }
import ./orders { Order }
import ./promises { Promise, left }
import ./yard { Yard }

pub spec fn as_promise(forecast: Forecast) -> Promise {
  Promise { order: forecast.order, date: forecast.date, draws: forecast.draws }
}

pub spec fn as_promises(all: [Forecast]) -> [Promise] { all.map(one => as_promise(one)) }

// The batch has wood left, but lacks a figure that the order needs.
pub spec fn is_uncounted(batch: Batch, free: Solid, order: Order) -> Bool {
  free > 0
    and (batch.factor(order.measure) is none
      or (order.needs_dry and batch.figures.drying_months is none))
}

pub spec fn are_gaps_found(yard: Yard, earlier: [Promise], forecast: Forecast) -> Bool {
  forecast.gaps.is_empty() == every _, batch in yard.batches.by_name {
    batch.kind != forecast.order.kind
      or not is_uncounted(batch, left(yard, earlier, batch), forecast.order)
  }
}

pub spec fn has_gap(forecasts: [Forecast], kind: Kind) -> Bool {
  any forecast in forecasts { forecast.order.kind == kind and not forecast.gaps.is_empty() }
}
