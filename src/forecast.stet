// The report of when each open order can be delivered.
part proofs/forecast

import time { Date }
import ./batches { Batch, Kind }
import ./measures { Amount }
import ./missing { missing_drying, missing_factor }
import ./orders { Order }
import ./promises {
  are_gaps_found, drawn, first_day, has_gap, has_right_wood, is_dry_in_time, is_earliest,
  is_uncounted, left, share, supply,
}
import ./report { Report }
import ./schedule { Spare, last_day, reserve, usable }
import ./yard { Yard }

// Some of an order, in the order's measure.
pub data Draw { batch: Text, amount: Amount }

// A batch that might have served the order, if it hadn't lacked a figure.
pub data Gap { batch: Text, warning: Text }

pub data Forecast {
  name: Text,
  order: Order,
  date: Date?,
  draws: List<Draw>,
  gaps: List<Gap>,
  // This order or an earlier one of its kind has a gap, so entering that figure may move it.
  is_unsure: Bool,
}

// Orders are served in the order in which they were placed.
pub fn forecasts(yard: Yard, today: Date) -> List<Forecast> {
  // Every open order gets one, in its turn.
  claim result.map(forecast => forecast.name)
    == yard.orders.entry_list().filter(order => order.value.due > 0).map(order => order.key)
  claim every forecast in result { yard.orders.get(forecast.name) == forecast.order }

  // It gets only wood of its own kind, which is dry in time if it has to be.
  claim every forecast in result { has_right_wood(yard, forecast) }

  // All the orders together get no more than a batch holds.
  claim every _, batch in yard.batches.by_name { left(yard, result, batch) >= 0 }

  // Each gets the first day on which the wood that the earlier ones left can fill it.
  claim every at, forecast in result { is_earliest(yard, result[..at], forecast, today) }

  // It has a gap just if some of that wood lacks a figure that it needs, and it's unsure just if it
  // or an earlier order of its kind has one.
  claim every at, forecast in result { are_gaps_found(yard, result[..at], forecast) }
  claim every at, forecast in result {
    forecast.is_unsure
      == (not forecast.gaps.is_empty() or has_gap(result[..at], forecast.order.kind))
  }

  var spares_by_kind = spares_to_draw_on(yard, today), all = List<Forecast>()
  var unsure_kinds = Set<Kind>()
  for name, order in yard.orders {
    // Each kind's spares are its batches, with the wood that the orders so far have left.
    invariant every kind: Kind {
      are_spares(spares_by_kind.get(kind) else [], kind, yard, all)
    }

    invariant every kind: Kind { unsure_kinds.has(kind) == has_gap(all, kind) }

    // The orders that are done and those that remain are all the open ones.
    invariant all.map(forecast => forecast.name)
        + _rest.entry_list().filter(one => one.value.due > 0).map(one => one.key)
      == yard.orders.entry_list().filter(one => one.value.due > 0).map(one => one.key)

    if order.due == 0 { continue }
    spec before = spares_by_kind
    follows_gap = unsure_kinds.has(order.kind)
    forecast =
      serve(edit spares_by_kind.get_or_insert(order.kind, []), name, order, today, follows_gap)
    proof wood_is_right(before.get(order.kind) else [], yard, all, forecast)
    proof date_is_right(before.get(order.kind) else [], yard, all, forecast, today)
    proof gaps_are_right(before.get(order.kind) else [], yard, all, forecast)
    proof spares_follow(
      before.get(order.kind) else [],
      spares_by_kind[order.kind],
      yard,
      all,
      forecast,
    )
    prove every kind: Kind {
      if kind != order.kind {
        are_spares(before.get(kind) else [], kind, yard, all + [forecast])
      }
    } by {
      other_spares_stay(before.get(kind) else [], kind, yard, all, forecast)
    }

    if forecast.is_unsure { _ = unsure_kinds.add(order.kind) }
    all.push(forecast)
  }

  prove every _, batch in yard.batches.by_name { left(yard, all, batch) >= 0 } by {
    none_is_overdrawn(spares_by_kind.get(batch.kind) else [], yard, all, batch)
  }

  all
}

// Dates one order from the spares of its kind, and takes its wood out of them.
fn serve(
  edit spares: List<Spare>,
  name: Str,
  order: Order,
  today: Date,
  follows_gap: Bool,
) -> Forecast {
  proved require spares.all_distinct(spare => spare.batch.name)
  claim result.name == name and result.order == order
  claim is_drawn_from(old spares, result)
  claim is_taken_out(old spares, spares, result)
  claim is_earliest_for(old spares, result, today)
  claim are_gaps_of(old spares, result)
  claim result.is_unsure == (follows_gap or not result.gaps.is_empty())

  gaps = spares.filter_map(spare => gap(spare, order))
  reservation = reserve(edit spares, order, order.start(today))
  date = reservation.day.map(day => Date.from_day_number(day))
  is_unsure = follows_gap or not gaps.is_empty()
  Forecast { name, order, date, draws: draws_of(spares, reservation.amounts), gaps, is_unsure }
}

pub fn draws_of(spares: [Spare], amounts: [Amount]) -> List<Draw> {
  proved require amounts.size == spares.size, every amount in amounts { amount >= 0 }
  proved require spares.all_distinct(spare => spare.batch.name)
  claim every at, spare in spares { drawn(result, spare.batch.name) == amounts[at] }
  claim result.sum(draw => draw.amount) == amounts.sum()
  claim every draw in result {
    any at, spare in spares {
      draw.batch == spare.batch.name and draw.amount == amounts[at] > 0
    }
  }

  var draws = List<Draw>()
  for at, amount in amounts {
    invariant every other, spare in spares {
      drawn(draws, spare.batch.name) == if other < at { amounts[other] } else { 0 }
    }

    if amount > 0 { draws.push(Draw { batch: spares[at].batch.name, amount }) }
  }

  draws
}

pub fn spares_to_draw_on(yard: Yard, today: Date) -> Map<Kind, List<Spare>> {
  claim every kind: Kind { are_spares(result.get(kind) else [], kind, yard, []) }

  var spares = spares_in_stock(yard)
  spec unsorted = spares

  // An order takes the wettest wood that will do, which leaves later orders their earliest dates.
  // Batches that are already dry tie, so the oldest of those goes first.
  spares.sort_by(spare => -days_to_dry(spare.batch, today))
  by_kind = spares.group_by(spare => spare.batch.kind)
  prove every kind: Kind { are_spares(by_kind.get(kind) else [], kind, yard, []) } by {
    spares_start(unsorted, spares, kind, yard)
  }

  by_kind
}

fn spares_in_stock(yard: Yard) -> List<Spare> {
  claim are_all_spares(result, yard)

  piles = yard.ledger.piles_by_name()
  var spares = List<Spare>()
  for name, batch in yard.batches.by_name {
    invariant identical(
      spares.map(spare => spare.batch)
        + _rest.entry_list().map(one => one.value).filter(one => yard.ledger.stock(one.name) > 0),
      yard.batches.by_name.values().filter(one => yard.ledger.stock(one.name) > 0),
    )
    invariant every spare in spares { is_spare(spare, spare.batch.kind, yard, []) }
    invariant every spare in spares { not _rest.has(spare.batch.name) }
    invariant spares.all_distinct(spare => spare.batch.name)

    kept = piles.get(name) else continue
    spares.push(Spare { batch, free: kept.sum(((_, wood)) => wood) })
  }

  spares
}

// A batch with no drying months counts as the wettest.
fn days_to_dry(batch: Batch, today: Date) -> Int {
  dry_on = batch.dry_on() else return Int.max_value()
  max(time.days_between(today, dry_on), 0)
}

fn gap(spare: Spare, order: Order) -> Gap? {
  claim (result is not none) == is_uncounted(spare.batch, spare.free, order)

  batch = spare.batch
  if spare.free == 0 { return none }
  if batch.factor(order.measure) is none {
    return Gap { batch: batch.name, warning: missing_factor(batch, order.measure) }
  }

  if not order.needs_dry or batch.figures.drying_months is not none { return none }
  Gap { batch: batch.name, warning: missing_drying(batch) }
}

pub fn report(yard: Yard, today: Date) -> Report {
  var out = Report {}
  out.say("Open orders on {today}")
  var rows: List<List<Text>> = [["Order", "Wood", "To deliver", "Wanted", "Earliest", "From"]]
  for forecast in forecasts(yard, today) {
    out.warnings.extend(forecast.gaps.map(each => each.warning))
    rows.push(
      forecast.order.cells(forecast.name) + [forecast.earliest_text(), forecast.sources_text()]
    )
  }

  if rows.size == 1 { out.say("There are no open orders.") } else { out.tabulate(rows, []) }
  out
}

fn Forecast.earliest_text(self) -> Text {
  mark = if @is_unsure { " unsure" } else { "" }
  if @date is some(date) { return "{@order.date_text(date)}{mark}" }
  if not @gaps.is_empty() { return "unknown" }
  "short by {@order.measure.format(@order.due - @draws.sum(draw => draw.amount))}{mark}"
}

fn Forecast.sources_text(self) -> Text {
  draws = @draws.map(draw => "{draw.batch} {@order.measure.format(draw.amount)}")
  (draws + @gaps.map(each => "{each.batch} not counted")).join(", ")
}
