// What `orders` and `plan` both have to keep to when they promise wood, in terms of the yard
// itself. None of these rules is ever run.
import time { Date }
import ./batches { Batch }
import ./measures { Amount, Solid }
import ./orders { Order }
import ./pool { Draw }
import ./schedule { last_day, usable }
import ./yard { Yard }

// The wood that one order is promised from the batches, and the day that it's promised for, if any.
pub data Promise { order: Order, date: Date?, draws: List<Draw> }

// An order draws only on batches of its own kind that have a factor for it. For dry wood they're
// dry by its date, or at least some day if it has none.
pub spec fn has_right_wood(yard: Yard, promise: Promise) -> Bool {
  order = promise.order
  every draw in promise.draws {
    yard.batches.by_name.get(draw.batch) is some(batch)
      and draw.amount > 0
      and batch.kind == order.kind
      and batch.factor(order.measure) is not none
      and (not order.needs_dry or is_dry_in_time(batch, promise))
  }
}

pub spec fn is_dry_in_time(batch: Batch, promise: Promise) -> Bool {
  if promise.date is some(date) { batch.is_dry(date) } else { batch.dry_on() is not none }
}

pub spec fn drawn(draws: [Draw], name: Text) -> Amount {
  draws.sum(draw => if draw.batch == name { draw.amount } else { 0 })
}

// The wood that one order counts on from a batch, by that batch's own factor.
pub spec fn share(promise: Promise, batch: Batch) -> Solid {
  factor = batch.factor(promise.order.measure) else 0
  Solid.units(drawn(promise.draws, batch.name).units * factor.units)
}

// The wood of a batch that these orders leave.
pub spec fn left(yard: Yard, promises: [Promise], batch: Batch) -> Solid {
  yard.ledger.stock(batch.name) - promises.sum(promise => share(promise, batch))
}

// How much of an order all the batches of its kind could fill on a day, after the earlier orders.
pub spec fn supply(yard: Yard, earlier: [Promise], order: Order, day: Int) -> Amount {
  yard.batches.by_name.values().sum(batch => {
    if batch.kind == order.kind { usable(batch, left(yard, earlier, batch), order, day) } else { 0 }
  })
}

// An order isn't dated before today, or before it's wanted.
pub spec fn first_day(order: Order, today: Date) -> Int {
  max(today.day_number(), (order.wanted_on else today).day_number())
}

// An order is filled in full on its date, and there's too little on every day before that. With no
// date there's never enough, and it holds all that there is, so the rest is what it's short by.
pub spec fn is_earliest(yard: Yard, earlier: [Promise], promise: Promise, today: Date) -> Bool {
  (order, total) = (promise.order, promise.draws.sum(draw => draw.amount))
  start = first_day(order, today)
  if promise.date is some(date) {
    date.day_number() >= start
      and total == order.due
      and every day in start..date.day_number() { supply(yard, earlier, order, day) < order.due }
  } else {
    total == supply(yard, earlier, order, last_day)
      and every day in start..=last_day { supply(yard, earlier, order, day) < order.due }
  }
}
