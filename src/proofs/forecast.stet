// Why `forecasts` keeps the rules in promises.stet: from one order to the next, the spares of each
// kind are just the batches of that kind, with the wood that the earlier orders left.
part of forecast

spec fn in_stock(yard: Yard) -> [Batch] {
  yard.batches.by_name.values().filter(batch => yard.ledger.stock(batch.name) > 0)
}

spec fn is_spare(spare: Spare, kind: Kind, yard: Yard, earlier: [Forecast]) -> Bool {
  yard.batches.by_name.get(spare.batch.name) is some(batch)
    and identical(batch, spare.batch)
    and batch.kind == kind
    and spare.free == left(yard, earlier, spare.batch)
}

spec fn are_all_spares(spares: [Spare], yard: Yard) -> Bool {
  spares.all_distinct(spare => spare.batch.name)
    and identical(spares.map(spare => spare.batch), in_stock(yard))
    and every spare in spares { is_spare(spare, spare.batch.kind, yard, []) }
}

pub spec fn are_spares(spares: [Spare], kind: Kind, yard: Yard, earlier: [Forecast]) -> Bool {
  spares.all_distinct(spare => spare.batch.name)
    and is_permutation(
      spares.map(spare => spare.batch),
      in_stock(yard).filter(batch => batch.kind == kind),
    )
    and (every spare in spares { is_spare(spare, kind, yard, earlier) })
    and every _, batch in yard.batches.by_name {
      if batch.kind == kind and yard.ledger.stock(batch.name) == 0 {
        left(yard, earlier, batch) == 0
      }
    }
}

pub spec fn is_drawn_from(spares: [Spare], forecast: Forecast) -> Bool {
  every draw in forecast.draws {
    draw.amount > 0 and any spare in spares {
      spare.batch.name == draw.batch
        and spare.batch.factor(forecast.order.measure) is not none
        and (not forecast.order.needs_dry or is_dry_in_time(spare.batch, forecast))
    }
  }
}

pub spec fn is_taken_out(before: [Spare], after: [Spare], forecast: Forecast) -> Bool {
  after.size == before.size and every at, spare in before {
    identical(after[at].batch, spare.batch)
      and after[at].free == spare.free - share(forecast, spare.batch)
  }
}

pub spec fn supply_of(spares: [Spare], order: Order, day: Int) -> Amount {
  spares.sum(spare => usable(spare.batch, spare.free, order, day))
}

// This is `is_earliest`, as far as `serve` can know it.
pub spec fn is_earliest_for(spares: [Spare], forecast: Forecast, today: Date) -> Bool {
  (order, total) = (forecast.order, forecast.draws.sum(draw => draw.amount))
  start = first_day(order, today)
  if forecast.date is some(date) {
    date.day_number() >= start
      and total == order.due
      and every day in start..date.day_number() { supply_of(spares, order, day) < order.due }
  } else {
    total == supply_of(spares, order, last_day)
      and every day in start..=last_day { supply_of(spares, order, day) < order.due }
  }
}

spec fn are_gaps_of(spares: [Spare], forecast: Forecast) -> Bool {
  forecast.gaps.is_empty()
    == every spare in spares { not is_uncounted(spare.batch, spare.free, forecast.order) }
}

proof fn spares_start(unsorted: [Spare], sorted: [Spare], kind: Kind, yard: Yard) {
  require are_all_spares(unsorted, yard), is_permutation(sorted, unsorted)
  claim are_spares(sorted.filter(spare => spare.batch.kind == kind), kind, yard, [])

  spares = sorted.filter(spare => spare.batch.kind == kind)
  permutation_distinct(sorted, unsorted, spare => spare.batch.name)
  permutation_map(sorted, unsorted, spare => spare.batch)
  prove identical(
    spares.map(spare => spare.batch),
    sorted.map(spare => spare.batch).filter(batch => batch.kind == kind),
  )
}

proof fn wood_is_right(spares: [Spare], yard: Yard, earlier: [Forecast], forecast: Forecast) {
  require are_spares(spares, forecast.order.kind, yard, earlier), is_drawn_from(spares, forecast)
  claim has_right_wood(yard, forecast)
}

pub proof fn spares_follow(
  before: [Spare],
  after: [Spare],
  yard: Yard,
  earlier: [Forecast],
  next: Forecast,
) {
  require are_spares(before, next.order.kind, yard, earlier)
  require is_drawn_from(before, next), is_taken_out(before, after, next)
  claim are_spares(after, next.order.kind, yard, earlier + [next])

  prove identical(after.map(spare => spare.batch), before.map(spare => spare.batch))
}

pub proof fn other_spares_stay(
  spares: [Spare],
  kind: Kind,
  yard: Yard,
  earlier: [Forecast],
  next: Forecast,
) {
  require are_spares(spares, kind, yard, earlier),
    has_right_wood(yard, next),
    kind != next.order.kind
  claim are_spares(spares, kind, yard, earlier + [next])
}

pub proof fn none_is_overdrawn(spares: [Spare], yard: Yard, all: [Forecast], batch: Batch) {
  require are_spares(spares, batch.kind, yard, all)
  require yard.batches.by_name.get(batch.name) is some(own) and identical(own, batch)
  claim left(yard, all, batch) >= 0

  has_spare(spares, batch.kind, yard, all, batch)
}

proof fn gaps_are_right(spares: [Spare], yard: Yard, earlier: [Forecast], next: Forecast) {
  require are_spares(spares, next.order.kind, yard, earlier), are_gaps_of(spares, next)
  claim are_gaps_found(yard, earlier, next)

  prove every _, batch in yard.batches.by_name {
    if batch.kind == next.order.kind and yard.ledger.stock(batch.name) > 0 {
      any spare in spares { identical(spare.batch, batch) }
    }
  } by {
    has_spare(spares, next.order.kind, yard, earlier, batch)
  }
}

proof fn has_spare(spares: [Spare], kind: Kind, yard: Yard, earlier: [Forecast], batch: Batch) {
  require are_spares(spares, kind, yard, earlier)
  require yard.batches.by_name.get(batch.name) is some(own) and identical(own, batch)
  claim if batch.kind == kind and yard.ledger.stock(batch.name) > 0 {
    any spare in spares { identical(spare.batch, batch) }
  }

  if yard.ledger.stock(batch.name) > 0 { prove in_stock(yard).count_of(batch) > 0 }
}

// The spares leave out no wood that the order could use.
pub proof fn supply_is_whole(
  spares: [Spare],
  yard: Yard,
  earlier: [Forecast],
  order: Order,
  day: Int,
) {
  require are_spares(spares, order.kind, yard, earlier)
  claim supply_of(spares, order, day) == supply(yard, earlier, order, day)

  batches = spares.map(spare => spare.batch)
  stocked = in_stock(yard).filter(batch => batch.kind == order.kind)
  prove supply_of(spares, order, day).units
    == batches.sum(batch => usable(batch, left(yard, earlier, batch), order, day).units)
  permutation_sum(
    batches,
    stocked,
    batch => usable(batch, left(yard, earlier, batch), order, day).units,
  )
  prove stocked.sum(batch => usable(batch, left(yard, earlier, batch), order, day).units)
    == supply(yard, earlier, order, day).units
}

pub proof fn date_is_right(
  spares: [Spare],
  yard: Yard,
  earlier: [Forecast],
  next: Forecast,
  today: Date,
) {
  require are_spares(spares, next.order.kind, yard, earlier), is_earliest_for(spares, next, today)
  claim is_earliest(yard, earlier, next, today)

  prove every day in first_day(next.order, today)..=last_day {
    supply_of(spares, next.order, day) == supply(yard, earlier, next.order, day)
  } by {
    supply_is_whole(spares, yard, earlier, next.order, day)
  }
}
