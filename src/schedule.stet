// Dates an order, and sets wood aside for it.
import time { Date, DayNumber }
import ./batches { Batch }
import ./measures { Amount, Solid, to_solid }
import ./orders { Order }

// A batch's spare wood: `free` is what no order has been promised yet.
pub data Spare { batch: Batch, free: Solid } where free >= 0

// What one batch can give to one order, in the order's measure, from a certain day.
data Offer { from: DayNumber, amount: Amount } where amount >= 0

pub const last_day: DayNumber = Date { year: 9999, month: 12, day: 31 }.day_number()

// How much of an order this wood of a batch could fill on this day, in whole litres or bags.
pub spec fn usable(batch: Batch, free: Solid, order: Order, day: Int) -> Amount {
  claim if free >= 0 {
    0 <= result.units * (batch.factor(order.measure) else 0).units <= free.units
  }

  is_ready = not order.needs_dry or (batch.dry_on() is some(date) and date.day_number() <= day)
  step = order.measure.step().units
  if is_ready and batch.factor(order.measure) is some(factor) {
    Amount.units(free.units / (factor.units * step) * step)
  } else {
    0
  }
}

fn offer(spare: Spare, order: Order, start: DayNumber) -> Offer {
  claim every day in start..=last_day {
    result.by(day) == usable(spare.batch, spare.free, order, day)
  }

  nothing = Offer { from: start, amount: 0 }
  amount = spare.batch.convert(spare.free, order.measure) else return nothing
  if not order.needs_dry { return Offer { from: start, amount } }
  dry_on = spare.batch.dry_on() else return nothing
  Offer { from: dry_on.day_number(), amount }
}

fn Offer.by(self, day: Int) -> Amount {
  if @from <= day { @amount } else { 0 }
}

// Returns the first day, from `start` on, by which the offers add up to what's wanted.
fn earliest(offers: [Offer], wanted: Amount, start: DayNumber) -> DayNumber? {
  claim if result is some(day) {
    day >= start
      and offers.sum(each => each.by(day)) >= wanted
      and (day == start or offers.sum(each => each.by(day - 1)) < wanted)
  } else {
    offers.sum(each => each.by(last_day)) < wanted
  }

  if offers.sum(each => each.by(last_day)) < wanted { return none }
  var low: DayNumber = start, high: DayNumber = last_day
  while low < high {
    // There's enough on `high`, and too little on the day before `low`.
    invariant start <= low <= high and offers.sum(each => each.by(high)) >= wanted

    // The offers only grow with time, so the days before that have too little as well.
    invariant low == start or offers.sum(each => each.by(low - 1)) < wanted

    middle = low + (high - low) / 2
    if offers.sum(each => each.by(middle)) >= wanted { high = middle } else { low = middle + 1 }
  }

  low
}

// Takes what's wanted from the offers that stand on this day, beginning with the first.
fn draw(offers: [Offer], wanted: Amount, day: DayNumber) -> List<Amount> {
  require wanted >= 0
  claim result.size == offers.size
  claim every at, amount in result { 0 <= amount <= offers[at].by(day) }
  claim result.sum() == min(wanted, offers.sum(each => each.by(day)))

  var amounts = List<Amount>(), left = wanted
  for at, next in offers {
    invariant amounts.size == at and left >= 0 and amounts.sum() + left == wanted

    amount = min(left, next.by(day))
    amounts.push(amount)
    left -= amount
  }

  amounts
}

// `amounts` has what each batch gives. With no day, they're all that there is, and not enough.
pub data Reservation { day: DayNumber?, amounts: List<Amount> }

// Dates an order that can't be delivered before `start`. The spares are all of the order's kind,
// and are drawn on in the order given.
pub fn reservation_for(spares: [Spare], order: Order, start: DayNumber) -> Reservation {
  claim result.amounts.size == spares.size

  // The order is filled in full on its day, and only from wood that's free, and dry if it has to
  // be.
  claim if result.day is some(day) { day >= start and result.amounts.sum() == order.due }
  claim every at, amount in result.amounts {
    0 <= amount <= usable(spares[at].batch, spares[at].free, order, result.day else last_day)
  }

  // With no day, it holds all that it could use.
  claim if result.day is none {
    result.amounts.sum() == spares.sum(spare => usable(spare.batch, spare.free, order, last_day))
  }

  // There's too little on every earlier day, or on every day if it has none.
  claim every day in start..(result.day.map(found => Int(found)) else last_day + 1) {
    spares.sum(spare => usable(spare.batch, spare.free, order, day)) < order.due
  }

  offers = spares.map(spare => offer(spare, order, start))
  day = earliest(offers, order.due, start)
  Reservation { day, amounts: draw(offers, order.due, day else last_day) }
}

// Dates an order, and takes its wood out of what later orders can have.
pub fn reserve(edit spares: List<Spare>, order: Order, start: DayNumber) -> Reservation {
  claim identical(result, reservation_for(old spares, order, start))
  claim spares.size == (old spares).size
  claim every at, spare in spares {
    identical(spare.batch, (old spares)[at].batch)
      and spare.free == (old spares)[at].free - wood_for(spare.batch, result.amounts[at], order)
  }

  // No batch is promised more wood than it has.
  claim every at, spare in old spares {
    wood_for(spare.batch, result.amounts[at], order) <= spare.free
  }

  reservation = reservation_for(spares, order, start)
  take_out(edit spares, reservation.amounts, order)
  reservation
}

// Takes as much of an order as the spares can fill on this day, and returns what each gives.
pub fn reserve_on(edit spares: List<Spare>, order: Order, day: DayNumber) -> List<Amount> {
  claim result.size == spares.size == (old spares).size
  claim result.sum()
    == min(order.due, (old spares).sum(spare => usable(spare.batch, spare.free, order, day)))
  claim every at, spare in old spares {
    0 <= result[at] <= usable(spare.batch, spare.free, order, day)
  }

  claim every at, spare in spares {
    identical(spare.batch, (old spares)[at].batch)
      and spare.free == (old spares)[at].free - wood_for(spare.batch, result[at], order)
  }

  amounts = draw(spares.map(spare => offer(spare, order, day)), order.due, day)
  take_out(edit spares, amounts, order)
  amounts
}

fn take_out(edit spares: List<Spare>, amounts: [Amount], order: Order) {
  for at, edit spare in spares { spare.free -= wood_for(spare.batch, amounts[at], order) }
}

// A batch that has no factor for the order is never drawn on.
fn wood_for(batch: Batch, amount: Amount, order: Order) -> Solid {
  claim result.units == amount.units * (batch.factor(order.measure) else 0).units

  if amount == 0 { return 0 }
  to_solid(amount, batch.factor(order.measure) else panic("a batch with no factor offers nothing"))
}
