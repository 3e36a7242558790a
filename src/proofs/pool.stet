// Why an order that draws on the pool keeps the rules in promises.stet: from one order to the next,
// the spares of each kind are just its batches, with the wood that the earlier orders left.
part of pool

spec fn in_stock(yard: Yard) -> [Batch] {
  yard.batches.by_name.values().filter(batch => yard.ledger.stock(batch.name) > 0)
}

spec fn is_spare(spare: Spare, kind: Kind, yard: Yard, earlier: [Promise]) -> Bool {
  yard.batches.by_name.get(spare.batch.name) is some(batch)
    and identical(batch, spare.batch)
    and batch.kind == kind
    and spare.free == left(yard, earlier, spare.batch)
}

spec fn are_all_spares(spares: [Spare], yard: Yard) -> Bool {
  spares.all_distinct(spare => spare.batch.name)
    and identical(spares.map(spare => spare.batch), in_stock(yard))
    and every spare in spares { is_spare(spare, spare.batch.kind, yard, []) }
}

pub spec fn are_spares(spares: [Spare], kind: Kind, yard: Yard, earlier: [Promise]) -> Bool {
  spares.all_distinct(spare => spare.batch.name)
    and is_permutation(
      spares.map(spare => spare.batch),
      in_stock(yard).filter(batch => batch.kind == kind),
    )
    and (every spare in spares { is_spare(spare, kind, yard, earlier) })
    and every _, batch in yard.batches.by_name {
      if batch.kind == kind and yard.ledger.stock(batch.name) == 0 {
        left(yard, earlier, batch) == 0
      }
    }
}

pub spec fn is_in_step(pool: Pool, yard: Yard, earlier: [Promise]) -> Bool {
  every kind: Kind { are_spares(pool.get(kind) else [], kind, yard, earlier) }
}

pub spec fn is_drawn_from(spares: [Spare], promise: Promise) -> Bool {
  every draw in promise.draws {
    draw.amount > 0 and any spare in spares {
      spare.batch.name == draw.batch
        and spare.batch.factor(promise.order.measure) is not none
        and (not promise.order.needs_dry or is_dry_in_time(spare.batch, promise))
    }
  }
}

pub spec fn is_taken_out(before: [Spare], after: [Spare], promise: Promise) -> Bool {
  after.size == before.size and every at, spare in before {
    identical(after[at].batch, spare.batch)
      and after[at].free == spare.free - share(promise, spare.batch)
  }
}

pub spec fn supply_of(spares: [Spare], order: Order, day: Int) -> Amount {
  spares.sum(spare => usable(spare.batch, spare.free, order, day))
}

// This is `is_earliest`, as far as it can be known from the spares alone.
pub spec fn is_earliest_for(spares: [Spare], promise: Promise, today: Date) -> Bool {
  (order, total) = (promise.order, promise.draws.sum(draw => draw.amount))
  start = first_day(order, today)
  if promise.date is some(date) {
    date.day_number() >= start
      and total == order.due
      and every day in start..date.day_number() { supply_of(spares, order, day) < order.due }
  } else {
    total == supply_of(spares, order, last_day)
      and every day in start..=last_day { supply_of(spares, order, day) < order.due }
  }
}

proof fn spares_start(unsorted: [Spare], sorted: [Spare], kind: Kind, yard: Yard) {
  require are_all_spares(unsorted, yard), is_permutation(sorted, unsorted)
  claim are_spares(sorted.filter(spare => spare.batch.kind == kind), kind, yard, [])

  spares = sorted.filter(spare => spare.batch.kind == kind)
  permutation_distinct(sorted, unsorted, spare => spare.batch.name)
  permutation_map(sorted, unsorted, spare => spare.batch)
  prove identical(
    spares.map(spare => spare.batch),
    sorted.map(spare => spare.batch).filter(batch => batch.kind == kind),
  )
}

proof fn spares_follow(
  before: [Spare],
  after: [Spare],
  yard: Yard,
  earlier: [Promise],
  next: Promise,
) {
  require are_spares(before, next.order.kind, yard, earlier)
  require is_drawn_from(before, next), is_taken_out(before, after, next)
  claim are_spares(after, next.order.kind, yard, earlier + [next])

  prove identical(after.map(spare => spare.batch), before.map(spare => spare.batch))
}

proof fn other_spares_stay(
  spares: [Spare],
  kind: Kind,
  yard: Yard,
  earlier: [Promise],
  next: Promise,
) {
  require are_spares(spares, kind, yard, earlier),
    has_right_wood(yard, next),
    kind != next.order.kind
  claim are_spares(spares, kind, yard, earlier + [next])
}

pub proof fn stays_in_step(
  before: Pool,
  after: Pool,
  yard: Yard,
  earlier: [Promise],
  next: Promise,
) {
  require is_in_step(before, yard, earlier)
  require is_drawn_from(before.get(next.order.kind) else [], next)
  require is_taken_out(
    before.get(next.order.kind) else [],
    after.get(next.order.kind) else [],
    next,
  )
  require every kind: Kind {
    kind == next.order.kind or identical(after.get(kind), before.get(kind))
  }

  claim has_right_wood(yard, next)
  claim is_in_step(after, yard, earlier + [next])

  spares = before.get(next.order.kind) else []
  spares_follow(spares, after.get(next.order.kind) else [], yard, earlier, next)
  prove every kind: Kind {
    if kind != next.order.kind {
      are_spares(before.get(kind) else [], kind, yard, earlier + [next])
    }
  } by {
    other_spares_stay(before.get(kind) else [], kind, yard, earlier, next)
  }
}

pub proof fn none_is_overdrawn(pool: Pool, yard: Yard, all: [Promise]) {
  require is_in_step(pool, yard, all)
  claim every _, batch in yard.batches.by_name { left(yard, all, batch) >= 0 } by {
    has_spare(pool.get(batch.kind) else [], batch.kind, yard, all, batch)
  }
}

pub proof fn has_spare(spares: [Spare], kind: Kind, yard: Yard, earlier: [Promise], batch: Batch) {
  require are_spares(spares, kind, yard, earlier)
  require yard.batches.by_name.get(batch.name) is some(own) and identical(own, batch)
  claim if batch.kind == kind and yard.ledger.stock(batch.name) > 0 {
    any spare in spares { identical(spare.batch, batch) }
  }

  if yard.ledger.stock(batch.name) > 0 { prove in_stock(yard).count_of(batch) > 0 }
}

// The spares leave out no wood that the order could use.
pub proof fn supply_is_whole(
  spares: [Spare],
  yard: Yard,
  earlier: [Promise],
  order: Order,
  day: Int,
) {
  require are_spares(spares, order.kind, yard, earlier)
  claim supply_of(spares, order, day) == supply(yard, earlier, order, day)

  batches = spares.map(spare => spare.batch)
  stocked = in_stock(yard).filter(batch => batch.kind == order.kind)
  prove supply_of(spares, order, day).units
    == batches.sum(batch => usable(batch, left(yard, earlier, batch), order, day).units)
  permutation_sum(
    batches,
    stocked,
    batch => usable(batch, left(yard, earlier, batch), order, day).units,
  )
  prove stocked.sum(batch => usable(batch, left(yard, earlier, batch), order, day).units)
    == supply(yard, earlier, order, day).units
}

pub proof fn date_is_right(
  spares: [Spare],
  yard: Yard,
  earlier: [Promise],
  next: Promise,
  today: Date,
) {
  require are_spares(spares, next.order.kind, yard, earlier), is_earliest_for(spares, next, today)
  claim is_earliest(yard, earlier, next, today)

  prove every day in first_day(next.order, today)..=last_day {
    supply_of(spares, next.order, day) == supply(yard, earlier, next.order, day)
  } by {
    supply_is_whole(spares, yard, earlier, next.order, day)
  }
}
