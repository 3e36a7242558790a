// What each entry has to do to the yard. `Yard.apply` is proved against these rules, and none of
// them is ever run. They read the factors from the batch itself. With `apply` they share only a
// few getters, such as `Ledger.held` and `Batch.is_dry`, which other claims pin down.
import time { Date }
import ./batches { Batch, Figure, Figures, Kind, Months, is_set }
import ./entries { Action, Delivery, Entry, Join, Portion, Source, Split, Target }
import ./ledger { Ledger, Occasion, Pile }
import ./measures { Amount, Factor, Measure, Solid }
import ./orders { Order }
import ./origins { Origin, Origins }
import ./words { Quantity }
import ./yard { Yard }

pub spec fn is_applied(before: Yard, after: Yard, entry: Entry) -> Bool {
  date = entry.date
  match entry.action {
    :buy(logs, species, amount) =>
      after.logs.get(logs) == species and is_bought(before, after, logs, amount)
    :split(split) => {
      occasion = Occasion { date, activity: :splitting, reason: split.reason }
      is_started(before, after, split, date)
        and is_transferred(
          before, after, split.logs, split.source, split.batch, split.target, occasion,
        )
    }
    :move(move) => {
      occasion = Occasion { date, activity: :moving, reason: move.reason }
      is_transferred(before, after, move.batch, move.source, move.batch, move.target, occasion)
    }
    :join(join) => is_joined(before, after, join)
    :measure(name, found, reason) =>
      is_measured(before, after, name, found, Occasion { date, activity: :measuring, reason })
    :lose(name, source, reason) =>
      is_written_off(before, after, name, source, Occasion { date, activity: :writing_off, reason })
    :deliver(delivery) => is_delivered(before, after, delivery, date)
    :figure(_, _) | :order(_, _) | :cancel(_) => identical(after.ledger, before.ledger)
  }
}

// A batch gets its factors by the species of its logs, so no entry may change that.
pub spec fn are_logs_kept(before: Yard, after: Yard, action: Action) -> Bool {
  :buy(name, _, _) = action else return identical(after.logs, before.logs)
  is_new_name(before, name) and every other: Text {
    other == name or after.logs.get(other) == before.logs.get(other)
  }
}

spec fn is_new_name(yard: Yard, name: Text) -> Bool {
  not yard.logs.has(name) and not yard.batches.by_name.has(name)
}

pub spec fn are_batches_kept(before: Yard, after: Yard, action: Action) -> Bool {
  every name, batch in before.batches.by_name {
    after.batches.by_name.get(name) is some(now)
      and now.kind == batch.kind
      and now.split_on == batch.split_on
      and match action {
        :figure(:batch(own), figure) if own == name => is_set(batch.figures, now.figures, figure)
        :figure(:kind(kind, _), figure) if kind == batch.kind and batch.figures.lacks(figure) =>
          is_set(batch.figures, now.figures, figure)
        else => identical(now, batch)
      }
  }
}

spec fn origins_of(yard: Yard, name: Text) -> [Origin] { yard.origins.by_batch.get(name) else [] }

pub spec fn are_origins_kept(before: Yard, after: Yard, entry: Entry) -> Bool {
  match entry.action {
    :split(split) => origins_of(after, split.batch) is [origin]
      and origin.split_on == entry.date
      and origin.dry_on is none
      and every other: Text {
        other == split.batch
          or after.origins.by_batch.get(other) == before.origins.by_batch.get(other)
      }
    :join(join) => are_origins_joined(before, after, join)
    else => identical(after.origins, before.origins)
  }
}

// Wood keeps its day of splitting through every join, and the first dry day that it had at one.
pub spec fn are_origins_joined(before: Yard, after: Yard, join: Join) -> Bool {
  source = before.batches.by_name.get(join.source) else return false
  moved = origins_of(before, join.source)
    .map(origin => Origin { ..origin, dry_on: origin.dry_on else source.dry_on() })
  stayed = if before.ledger.stock(join.target) > 0 { origins_of(before, join.target) } else { [] }
  origins_of(after, join.target) == stayed + moved
    and origins_of(after, join.source).is_empty()
    and every other: Text {
      other == join.source
        or other == join.target
        or after.origins.by_batch.get(other) == before.origins.by_batch.get(other)
    }
}

// From this day, the batch counts as dry only when all the younger wood in it is.
pub spec fn is_younger_wood_dry_no_sooner(yard: Yard, name: Text, date: Date) -> Bool {
  batch = yard.batches.by_name.get(name) else return false
  yard.ledger.stock(name) == 0 or every origin in origins_of(yard, name) {
    if origin.split_on > batch.split_on and origin.dry_on is some(dry_on) {
      every day: Date {
        if day >= date and batch.is_dry(day) { day >= dry_on }
      }
    }
  }
}

pub spec fn hurries_younger_wood(
  origins: Origins,
  ledger: Ledger,
  batch: Batch,
  months: Months,
  date: Date,
) -> Bool {
  ledger.stock(batch.name) > 0 and any origin in (origins.by_batch.get(batch.name) else []) {
    origin.split_on > batch.split_on
      and origin.dry_on is some(dry_on)
      and date < dry_on
      and batch.split_on.plus_months(months) is some(counted_on)
      and counted_on < dry_on
  }
}

// A batch can have any months that hurry no younger wood in it, and any factor by which its bags,
// as they're counted now, still hold the same wood.
pub spec fn is_settable(yard: Yard, name: Text, figure: Figure, date: Date) -> Bool {
  batch = yard.batches.by_name.get(name) else return false
  if yard.logs.has(name) { return false }
  if figure is :drying(months) {
    return not hurries_younger_wood(yard.origins, yard.ledger, batch, months, date)
  }

  :factor(:bags(litres), factor) = figure else return true
  wood = yard.ledger.held(Pile { name, measure: :bags(litres) })
  wood.units * factor.units == wood.units * (batch.figures.factors.get(:bags(litres)) else 0).units
}

spec fn standard(yard: Yard, kind: Kind) -> Figures {
  yard.batches.standards.get(kind) else Figures {}
}

pub spec fn are_standards_kept(before: Yard, after: Yard, action: Action) -> Bool {
  every kind: Kind {
    if action is :figure(:kind(named, _), figure) and named == kind {
      is_set(standard(before, kind), standard(after, kind), figure)
    } else {
      identical(standard(after, kind), standard(before, kind))
    }
  }
}

pub spec fn are_orders_kept(before: Yard, after: Yard, action: Action) -> Bool {
  match action {
    // A new order goes to the back of the queue.
    :order(name, order) => after.orders.keys() == before.orders.keys() + [name]
      and after.orders.get(name) == order
      and every other, earlier in before.orders { after.orders.get(other) == earlier }
    :cancel(name) => is_only_due_changed(before, after, name) and after.orders.get(name)?.due == 0
    :deliver(delivery) => is_only_due_changed(before, after, delivery.order)
    else => identical(after.orders, before.orders)
  }
}

spec fn is_only_due_changed(before: Yard, after: Yard, changed: Text) -> Bool {
  after.orders.keys() == before.orders.keys() and every name, order in before.orders {
    after.orders.get(name) is some(now)
      and now == if name == changed { Order { ..order, due: now.due } } else { order }
  }
}

// Logs are only solid, and a batch has only the factors that are its own.
pub spec fn own_factor(yard: Yard, pile: Pile) -> Factor? {
  if yard.logs.has(pile.name) {
    return if pile.measure is :solid { 1 } else { none }
  }

  if pile.measure is :solid { return none }
  (try yard.batches.by_name.get(pile.name)).figures.factors.get(pile.measure)
}

spec fn times(amount: Amount, factor: Factor) -> Solid { Solid.units(amount.units * factor.units) }

spec fn wood_in(yard: Yard, pile: Pile, amount: Amount) -> Solid? {
  times(amount, try own_factor(yard, pile))
}

// The factors are those of `after`, since a splitting starts a batch.
spec fn stated(before: Yard, after: Yard, pile: Pile, portion: Portion) -> Solid? {
  match portion {
    :amount(amount) => wood_in(after, pile, amount)
    :all => before.ledger.held(pile)
    :as_needed => none
  }
}

// One pile has that much less, and no other has changed.
spec fn is_taken(before: Yard, after: Yard, from: Pile, wood: Solid) -> Bool {
  every pile: Pile {
    after.ledger.held(pile) == before.ledger.held(pile) - (if pile == from { wood } else { 0 })
  }
}

// There's one new line for this loss, or none if nothing was lost.
spec fn is_lost(before: Yard, after: Yard, pile: Pile, wood: Solid, occasion: Occasion) -> Bool {
  (earlier, losses) = (before.ledger.losses, after.ledger.losses)
  if wood == 0 { return losses == earlier }
  losses.size == earlier.size + 1
    and earlier.is_prefix_of(losses)
    and losses[earlier.size].pile == pile
    and losses[earlier.size].wood == wood
    and losses[earlier.size].occasion == occasion
}

spec fn is_bought(before: Yard, after: Yard, logs: Text, amount: Amount) -> Bool {
  wood = times(amount, 1)
  after.ledger.bought == before.ledger.bought + wood
    and is_taken(before, after, Pile { name: logs, measure: :solid }, -wood)
}

// The batch is new, is of the species of its logs, has its own kind's figures, and starts drying.
spec fn is_started(before: Yard, after: Yard, split: Split, date: Date) -> Bool {
  batch = after.batches.by_name.get(split.batch) else return false
  is_new_name(before, split.batch)
    and batch.kind.species == before.logs.get(split.logs)
    and batch.kind.length == split.length
    and identical(batch.figures, standard(before, batch.kind))
    and batch.split_on == date
}

spec fn is_measured(
  before: Yard,
  after: Yard,
  name: Text,
  found: Quantity,
  occasion: Occasion,
) -> Bool {
  pile = Pile { name, measure: found.measure }
  wood = wood_in(before, pile, found.amount) else return false
  missing = max(before.ledger.held(pile) - wood, 0)
  is_taken(before, after, pile, missing) and is_lost(before, after, pile, missing, occasion)
}

spec fn is_written_off(
  before: Yard,
  after: Yard,
  name: Text,
  source: Source,
  occasion: Occasion,
) -> Bool {
  pile = Pile { name, measure: source.measure }
  wood = stated(before, after, pile, source.portion) else return false
  is_taken(before, after, pile, wood) and is_lost(before, after, pile, wood, occasion)
}

spec fn is_transferred(
  before: Yard,
  after: Yard,
  source_name: Text,
  source: Source,
  target_name: Text,
  target: Target,
  occasion: Occasion,
) -> Bool {
  from = Pile { name: source_name, measure: source.measure }
  onto = Pile { name: target_name, measure: target.measure }
  given = stated(before, after, from, source.portion)
  arrived = made(after, onto, target.amount, given) else return false
  is_one_amount = target.amount is none or source.portion is :as_needed
  taken = (if is_one_amount { arrived } else { given }) else return false
  arrived <= taken <= before.ledger.held(from)
    and is_lost(before, after, from, taken - arrived, occasion)
    and every pile: Pile {
      after.ledger.held(pile)
        == before.ledger.held(pile)
          - (if pile == from { taken } else { 0 })
          + (if pile == onto { arrived } else { 0 })
    }
}

spec fn made(yard: Yard, onto: Pile, amount: Amount?, given: Solid?) -> Solid? {
  if amount is some(measured) { return wood_in(yard, onto, measured) }
  fitting(yard, onto, try given)
}

// What fills no whole bag stays where it was.
spec fn fitting(yard: Yard, onto: Pile, wood: Solid) -> Solid? {
  if onto.measure is not :bags(_) { return wood }
  bag = 1000 * (try own_factor(yard, onto)).units
  Solid.units(wood.units / bag * bag)
}

pub spec fn is_joined(before: Yard, after: Yard, join: Join) -> Bool {
  every pile: Pile {
    after.ledger.held(pile) == held_once_joined(before, join, pile)
  }
}

// Each pile of the source goes whole onto the target's pile of that measure, and no other changes.
pub spec fn held_once_joined(before: Yard, join: Join, pile: Pile) -> Solid {
  if pile.name == join.source { return 0 }
  if pile.name != join.target { return before.ledger.held(pile) }
  before.ledger.held(pile) + before.ledger.held(Pile { name: join.source, measure: pile.measure })
}

// Two batches of one kind can be joined if the source has wood, its bags would hold the same wood
// in the target, and it dries in time.
pub spec fn is_joinable(yard: Yard, join: Join, date: Date) -> Bool {
  source = yard.batches.by_name.get(join.source) else return false
  target = yard.batches.by_name.get(join.target) else return false
  not yard.logs.has(join.source)
    and not yard.logs.has(join.target)
    and join.source != join.target
    and source.kind == target.kind
    and yard.ledger.stock(join.source) > 0
    and dries_in_time(source, target, date)
    and every measure: Measure {
      if measure is :bags(_) and yard.ledger.held(Pile { name: join.source, measure }) > 0 {
        target.figures.factors.get(measure) is some(factor)
          and source.figures.factors.get(measure) == factor
      }
    }
}

spec fn dries_in_time(source: Batch, target: Batch, date: Date) -> Bool {
  if source.figures.drying_months is none and target.figures.drying_months is none {
    return source.split_on <= target.split_on
  }

  source.is_dry(date) or (target.dry_on() is some(dry_on) and source.is_dry(dry_on))
}

// From the day of the join, the wood only counts as dry when it would have in its own batch.
pub spec fn is_dry_no_sooner(before: Yard, after: Yard, join: Join, date: Date) -> Bool {
  source = before.batches.by_name.get(join.source) else return false
  target = after.batches.by_name.get(join.target) else return false
  every day: Date {
    if day >= date and target.is_dry(day) { source.is_dry(day) }
  }
}

// Returns the amount that a delivery takes off its order, and the wood that this is by the batch's
// own factor, or none if that order can't have it.
spec fn sent(yard: Yard, delivery: Delivery, date: Date) -> (Amount, Solid)? {
  order = try yard.orders.get(delivery.order)
  batch = try yard.batches.by_name.get(delivery.batch)
  if batch.kind != order.kind or (order.needs_dry and not batch.is_dry(date)) { return none }
  if delivery.quantity is some(part) and part.measure != order.measure { return none }
  amount: Amount = delivery.quantity?.amount else order.due
  if order.due == 0 or amount > order.due { return none }
  (amount, times(amount, try batch.factor(order.measure)))
}

// The pile gives just the wood that comes off the order, and nothing is lost.
spec fn is_delivered(before: Yard, after: Yard, delivery: Delivery, date: Date) -> Bool {
  (amount, wood) = sent(before, delivery, date) else return false
  is_taken(before, after, Pile { name: delivery.batch, measure: delivery.packing }, wood)
    and after.ledger.delivered == before.ledger.delivered + wood
    and after.ledger.losses == before.ledger.losses
    and every name, order in before.orders {
      after.orders.get(name) is some(now)
        and now.due == order.due - (if name == delivery.order { amount } else { 0 })
    }
}

// A delivery that suits its order is accepted if the pile has the wood, in whole bags.
pub spec fn is_deliverable(yard: Yard, delivery: Delivery, date: Date) -> Bool {
  (_, wood) = sent(yard, delivery, date) else return false
  pile = Pile { name: delivery.batch, measure: delivery.packing }
  not yard.logs.has(pile.name)
    and wood <= yard.ledger.held(pile)
    and fitting(yard, pile, wood) == wood
}
