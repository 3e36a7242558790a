// The report of when each open order can be delivered.
part proofs/forecast

import time { Date }
import ./batches { Kind }
import ./forecast_rules { are_gaps_found, as_promise, as_promises, has_gap, is_uncounted }
import ./missing { missing_drying, missing_factor }
import ./orders { Order }
import ./pool {
  Draw, are_spares, date_is_right, draw_texts, draws_of, has_spare, is_drawn_from, is_earliest_for,
  is_in_step, is_taken_out, none_is_overdrawn, pool_of, stays_in_step,
}
import ./promises { Promise, has_right_wood, is_earliest, left }
import ./report { Report }
import ./schedule { Spare, reserve }
import ./yard { Yard }

// A batch that might have served the order, if it hadn't lacked a figure.
pub data Gap { batch: Text, warning: Text }

pub data Forecast {
  name: Text,
  order: Order,
  date: Date?,
  draws: List<Draw>,
  gaps: List<Gap>,
  // This order or an earlier one of its kind has a gap, so entering that figure may move it.
  is_unsure: Bool,
}

// Orders are served in the order in which they were placed.
pub fn forecasts(yard: Yard, today: Date) -> List<Forecast> {
  // Every open order gets one, in its turn.
  claim result.map(forecast => forecast.name)
    == yard.orders.entry_list().filter(order => order.value.due > 0).map(order => order.key)
  claim every forecast in result { yard.orders.get(forecast.name) == forecast.order }

  // It gets only wood of its own kind, which is dry in time if it has to be.
  claim every forecast in result { has_right_wood(yard, as_promise(forecast)) }

  // All the orders together get no more than a batch holds.
  claim every _, batch in yard.batches.by_name { left(yard, as_promises(result), batch) >= 0 }

  // Each gets the first day on which the wood that the earlier ones left can fill it.
  claim every at, forecast in result {
    is_earliest(yard, as_promises(result[..at]), as_promise(forecast), today)
  }

  // It has a gap just if some of that wood lacks a figure that it needs, and it's unsure just if it
  // or an earlier order of its kind has one.
  claim every at, forecast in result { are_gaps_found(yard, as_promises(result[..at]), forecast) }
  claim every at, forecast in result {
    forecast.is_unsure
      == (not forecast.gaps.is_empty() or has_gap(result[..at], forecast.order.kind))
  }

  var pool = pool_of(yard, today), all = List<Forecast>(), unsure_kinds = Set<Kind>()
  for name, order in yard.orders {
    invariant is_in_step(pool, yard, as_promises(all))
    invariant every kind: Kind { unsure_kinds.has(kind) == has_gap(all, kind) }

    // The orders that are done and those that remain are all the open ones.
    invariant all.map(forecast => forecast.name)
        + _rest.entry_list().filter(one => one.value.due > 0).map(one => one.key)
      == yard.orders.entry_list().filter(one => one.value.due > 0).map(one => one.key)

    if order.due == 0 { continue }
    spec before = pool
    follows_gap = unsure_kinds.has(order.kind)
    forecast = serve(edit pool.get_or_insert(order.kind, []), name, order, today, follows_gap)
    spec spares = before.get(order.kind) else []
    proof stays_in_step(before, pool, yard, as_promises(all), as_promise(forecast))
    proof date_is_right(spares, yard, as_promises(all), as_promise(forecast), today)
    proof gaps_are_right(spares, yard, as_promises(all), forecast)
    if forecast.is_unsure { _ = unsure_kinds.add(order.kind) }
    all.push(forecast)
  }

  proof none_is_overdrawn(pool, yard, as_promises(all))
  all
}

// Dates one order from the spares of its kind, and takes its wood out of them.
fn serve(
  edit spares: List<Spare>,
  name: Str,
  order: Order,
  today: Date,
  follows_gap: Bool,
) -> Forecast {
  proved require spares.all_distinct(spare => spare.batch.name)
  claim result.name == name and result.order == order
  claim is_drawn_from(old spares, as_promise(result))
  claim is_taken_out(old spares, spares, as_promise(result))
  claim is_earliest_for(old spares, as_promise(result), today)
  claim are_gaps_of(old spares, result)
  claim result.is_unsure == (follows_gap or not result.gaps.is_empty())

  gaps = spares.filter_map(spare => gap(spare, order))
  reservation = reserve(edit spares, order, order.start(today))
  date = reservation.day.map(day => Date.from_day_number(day))
  is_unsure = follows_gap or not gaps.is_empty()
  Forecast { name, order, date, draws: draws_of(spares, reservation.amounts), gaps, is_unsure }
}

fn gap(spare: Spare, order: Order) -> Gap? {
  claim (result is not none) == is_uncounted(spare.batch, spare.free, order)

  batch = spare.batch
  if spare.free == 0 { return none }
  if batch.factor(order.measure) is none {
    return Gap { batch: batch.name, warning: missing_factor(batch, order.measure) }
  }

  if not order.needs_dry or batch.figures.drying_months is not none { return none }
  Gap { batch: batch.name, warning: missing_drying(batch) }
}

pub fn report(yard: Yard, today: Date) -> Report {
  var out = Report {}
  out.say("Open orders on {today}")
  var rows: List<List<Text>> = [["Order", "Wood", "To deliver", "Wanted", "Earliest", "From"]]
  for forecast in forecasts(yard, today) {
    out.warnings.extend(forecast.gaps.map(each => each.warning))
    rows.push(
      forecast.order.cells(forecast.name) + [forecast.earliest_text(), forecast.sources_text()]
    )
  }

  if rows.size == 1 { out.say("There are no open orders.") } else { out.tabulate(rows, []) }
  out
}

fn Forecast.earliest_text(self) -> Text {
  mark = if @is_unsure { " unsure" } else { "" }
  if @date is some(date) { return "{@order.date_text(date)}{mark}" }
  if not @gaps.is_empty() { return "unknown" }
  "short by {@order.measure.format(@order.due - @draws.sum(draw => draw.amount))}{mark}"
}

fn Forecast.sources_text(self) -> Text {
  draws = draw_texts(@draws, @order.measure)
  (draws + @gaps.map(each => "{each.batch} not counted")).join(", ")
}
