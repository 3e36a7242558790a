// Why `forecasts` keeps the rules in promises.stet: from one order to the next, the lots of each
// kind are just the batches of that kind, with the wood that the earlier orders left.
part of forecast

spec fn in_stock(yard: Yard) -> [Batch] {
  yard.batches.by_name.values().filter(batch => yard.ledger.stock(batch.name) > 0)
}

spec fn is_lot(lot: Lot, kind: Kind, yard: Yard, earlier: [Forecast]) -> Bool {
  yard.batches.by_name.get(lot.batch.name) is some(batch)
    and identical(batch, lot.batch)
    and batch.kind == kind
    and lot.free == left(yard, earlier, lot.batch)
}

spec fn are_all_lots(lots: [Lot], yard: Yard) -> Bool {
  lots.all_distinct(lot => lot.batch.name)
    and identical(lots.map(lot => lot.batch), in_stock(yard))
    and every lot in lots { is_lot(lot, lot.batch.kind, yard, []) }
}

pub spec fn are_lots(lots: [Lot], kind: Kind, yard: Yard, earlier: [Forecast]) -> Bool {
  lots.all_distinct(lot => lot.batch.name)
    and is_permutation(
      lots.map(lot => lot.batch),
      in_stock(yard).filter(batch => batch.kind == kind),
    )
    and (every lot in lots { is_lot(lot, kind, yard, earlier) })
    and every _, batch in yard.batches.by_name {
      if batch.kind == kind and yard.ledger.stock(batch.name) == 0 {
        left(yard, earlier, batch) == 0
      }
    }
}

pub spec fn is_drawn_from(lots: [Lot], forecast: Forecast) -> Bool {
  every draw in forecast.draws {
    draw.amount > 0 and any lot in lots {
      lot.batch.name == draw.batch
        and lot.batch.factor(forecast.order.measure) is not none
        and (not forecast.order.needs_dry or is_dry_in_time(lot.batch, forecast))
    }
  }
}

pub spec fn is_taken_out(before: [Lot], after: [Lot], forecast: Forecast) -> Bool {
  after.size == before.size and every at, lot in before {
    identical(after[at].batch, lot.batch)
      and after[at].free == lot.free - share(forecast, lot.batch)
  }
}

pub spec fn supply_of(lots: [Lot], order: Order, day: Int) -> Amount {
  lots.sum(lot => usable(lot.batch, lot.free, order, day))
}

// This is `is_earliest`, as far as `serve` can know it.
pub spec fn is_earliest_for(lots: [Lot], forecast: Forecast, today: Date) -> Bool {
  (order, total) = (forecast.order, forecast.draws.sum(draw => draw.amount))
  start = first_day(order, today)
  if forecast.date is some(date) {
    date.day_number() >= start
      and total == order.due
      and every day in start..date.day_number() { supply_of(lots, order, day) < order.due }
  } else {
    total == supply_of(lots, order, last_day)
      and every day in start..=last_day { supply_of(lots, order, day) < order.due }
  }
}

spec fn are_gaps_of(lots: [Lot], forecast: Forecast) -> Bool {
  forecast.gaps.is_empty()
    == every lot in lots { not is_uncounted(lot.batch, lot.free, forecast.order) }
}

proof fn lots_start(unsorted: [Lot], sorted: [Lot], kind: Kind, yard: Yard) {
  require are_all_lots(unsorted, yard), is_permutation(sorted, unsorted)
  claim are_lots(sorted.filter(lot => lot.batch.kind == kind), kind, yard, [])

  lots = sorted.filter(lot => lot.batch.kind == kind)
  permutation_distinct(sorted, unsorted, lot => lot.batch.name)
  permutation_map(sorted, unsorted, lot => lot.batch)
  prove identical(
    lots.map(lot => lot.batch),
    sorted.map(lot => lot.batch).filter(batch => batch.kind == kind),
  )
}

proof fn wood_is_right(lots: [Lot], yard: Yard, earlier: [Forecast], forecast: Forecast) {
  require are_lots(lots, forecast.order.kind, yard, earlier), is_drawn_from(lots, forecast)
  claim has_right_wood(yard, forecast)
}

pub proof fn lots_follow(
  before: [Lot],
  after: [Lot],
  yard: Yard,
  earlier: [Forecast],
  next: Forecast,
) {
  require are_lots(before, next.order.kind, yard, earlier)
  require is_drawn_from(before, next), is_taken_out(before, after, next)
  claim are_lots(after, next.order.kind, yard, earlier + [next])

  prove identical(after.map(lot => lot.batch), before.map(lot => lot.batch))
}

pub proof fn other_lots_stay(
  lots: [Lot],
  kind: Kind,
  yard: Yard,
  earlier: [Forecast],
  next: Forecast,
) {
  require are_lots(lots, kind, yard, earlier), has_right_wood(yard, next), kind != next.order.kind
  claim are_lots(lots, kind, yard, earlier + [next])
}

pub proof fn none_is_overdrawn(lots: [Lot], yard: Yard, all: [Forecast], batch: Batch) {
  require are_lots(lots, batch.kind, yard, all)
  require yard.batches.by_name.get(batch.name) is some(own) and identical(own, batch)
  claim left(yard, all, batch) >= 0

  has_lot(lots, batch.kind, yard, all, batch)
}

proof fn gaps_are_right(lots: [Lot], yard: Yard, earlier: [Forecast], next: Forecast) {
  require are_lots(lots, next.order.kind, yard, earlier), are_gaps_of(lots, next)
  claim are_gaps_found(yard, earlier, next)

  prove every _, batch in yard.batches.by_name {
    if batch.kind == next.order.kind and yard.ledger.stock(batch.name) > 0 {
      any lot in lots { identical(lot.batch, batch) }
    }
  } by {
    has_lot(lots, next.order.kind, yard, earlier, batch)
  }
}

proof fn has_lot(lots: [Lot], kind: Kind, yard: Yard, earlier: [Forecast], batch: Batch) {
  require are_lots(lots, kind, yard, earlier)
  require yard.batches.by_name.get(batch.name) is some(own) and identical(own, batch)
  claim if batch.kind == kind and yard.ledger.stock(batch.name) > 0 {
    any lot in lots { identical(lot.batch, batch) }
  }

  if yard.ledger.stock(batch.name) > 0 { prove in_stock(yard).count_of(batch) > 0 }
}

// The lots leave out no wood that the order could use.
pub proof fn supply_is_whole(lots: [Lot], yard: Yard, earlier: [Forecast], order: Order, day: Int) {
  require are_lots(lots, order.kind, yard, earlier)
  claim supply_of(lots, order, day) == supply(yard, earlier, order, day)

  batches = lots.map(lot => lot.batch)
  stocked = in_stock(yard).filter(batch => batch.kind == order.kind)
  prove supply_of(lots, order, day).units
    == batches.sum(batch => usable(batch, left(yard, earlier, batch), order, day).units)
  permutation_sum(
    batches,
    stocked,
    batch => usable(batch, left(yard, earlier, batch), order, day).units,
  )
  prove stocked.sum(batch => usable(batch, left(yard, earlier, batch), order, day).units)
    == supply(yard, earlier, order, day).units
}

pub proof fn date_is_right(
  lots: [Lot],
  yard: Yard,
  earlier: [Forecast],
  next: Forecast,
  today: Date,
) {
  require are_lots(lots, next.order.kind, yard, earlier), is_earliest_for(lots, next, today)
  claim is_earliest(yard, earlier, next, today)

  prove every day in first_day(next.order, today)..=last_day {
    supply_of(lots, next.order, day) == supply(yard, earlier, next.order, day)
  } by {
    supply_is_whole(lots, yard, earlier, next.order, day)
  }
}
