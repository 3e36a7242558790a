// The state of the yard, and what each entry of the book does to it.
import time { Date }
import ./batches { Batch, Batches, Figure, Kind, SplitDate }
import ./effects
import ./entries { Delivery, Entry, Join, Move, Source, Split, Subject, Target }
import ./ledger { Ledger, Occasion, Pile, Reason }
import ./measures { Amount, Factor, Measure, Solid, from_solid, solid_text, to_solid }
import ./missing { missing_drying, missing_factor }
import ./orders { Order }
import ./origins { Origins, check_dries_in_time }
import ./words { Quantity, mistake }

pub type Yard {
  // The species of each lot of logs that was bought.
  pub readonly logs: Map<Text, Text> = Map(),
  pub readonly batches: Batches = Batches.new(),
  pub readonly ledger: Ledger = Ledger.new(),
  pub readonly origins: Origins = Origins.new(),
  // In the order in which they were placed.
  pub readonly orders: Map<Text, Order> = Map(),
}

pub fn Yard.new() -> Yard { Yard {} }

// If this fails, the entry may be half done, so the yard mustn't be used again.
pub fn Yard.apply(edit self, entry: Entry) {
  // Only a purchase adds wood to the yard.
  claim entry.action is :buy(_, _, _) or @ledger.in_yard() <= (old @ledger).in_yard()

  // Restacking, bagging or measuring one batch can't enlarge it, even at the cost of another. A
  // join enlarges just the batch that it goes into.
  claim entry.action is :buy(_, _, _) | :split(_) or every name: Text {
    (entry.action is :join(join) and name == join.target)
      or @ledger.stock(name) <= (old @ledger).stock(name)
  } by {
    cases entry.action
  }

  // Joining neither makes nor loses wood.
  claim if entry.action is :join(_) {
    @ledger.in_yard() == (old @ledger).in_yard() and @ledger.losses == (old @ledger).losses
  }

  // Joining never passes wet wood off as dry.
  claim if succeeds and entry.action is :join(join) {
    effects.is_dry_no_sooner(old self, self, join, entry.date)
  }

  // Nor do a batch's own months, if they count from before that wood was split.
  claim if succeeds and entry.action is :figure(:batch(name), :drying(_)) {
    effects.is_younger_wood_dry_no_sooner(self, name, entry.date)
  }

  // Each entry changes the piles by just what it says, converted by their own batch's factors.
  claim if succeeds { effects.is_applied(old self, self, entry) } by { cases entry.action }

  // It changes no species, figures, origins or orders but those that it's about.
  claim if succeeds { effects.are_logs_kept(old self, self, entry.action) }
  claim if succeeds { effects.are_batches_kept(old self, self, entry.action) }
  claim if succeeds { effects.are_origins_kept(old self, self, entry) } by { cases entry.action }
  claim if succeeds { effects.are_standards_kept(old self, self, entry.action) }
  claim if succeeds { effects.are_orders_kept(old self, self, entry.action) }

  // A batch's own figure is refused just if it would put other wood in a bag that's been filled, or
  // pass younger wood off as dry.
  claim if entry.action is :figure(:batch(name), figure) {
    succeeds == effects.is_settable(old self, name, figure, entry.date)
  }

  // A join, a delivery or a measurement that's in order isn't refused.
  claim if entry.action is :join(join) {
    succeeds == effects.is_joinable(old self, join, entry.date)
  }

  claim if entry.action is :measure(name, found, _) {
    succeeds == (effects.own_factor(old self, Pile { name, measure: found.measure }) is not none)
  }

  claim if entry.action is :deliver(delivery) {
    succeeds == effects.is_deliverable(old self, delivery, entry.date)
  }

  match entry.action {
    :figure(subject, figure) => @set_figure(subject, figure, entry.date)
    :buy(logs, species, solid) => @buy(logs, species, to_solid(solid, 1))
    :split(split) => @split(split, entry.date)
    :move(move) => @move(move, entry.date)
    :join(join) => @join(join, entry.date)
    :measure(name, found, reason) => @measure(name, found, reason, entry.date)
    :lose(name, source, reason) => @lose(name, source, reason, entry.date)
    :order(name, order) => @place_order(name, order)
    :deliver(delivery) => @deliver(delivery, entry.date)
    :cancel(name) => @cancel(name)
  }
}

fn Yard.batch(self, name: Str) -> read Batch {
  if @logs.has(name) {
    fail mistake("{name} is logs, and not a batch of split wood")
  }

  @batches.by_name.get(name) else fail mistake("there's no batch {name} by this date")
}

fn Yard.factor(self, pile: Pile) -> Factor {
  claim if effects.own_factor(self, pile) is some(own) { succeeds and result == own } else { fails }

  if @logs.has(pile.name) {
    if pile.measure is not :solid { fail mistake("{pile.name} is logs, which are only solid") }
    return 1
  }

  batch = @batch(pile.name)
  if pile.measure is :solid {
    fail mistake("{pile.name} is kept stacked, loose or in bags")
  }

  batch.factor(pile.measure) else fail mistake(missing_factor(batch, pile.measure))
}

fn Yard.check_name_is_free(self, name: Str) {
  if @logs.has(name) or @batches.by_name.has(name) { fail mistake("the name {name} is taken") }
}

fn Yard.set_figure(edit self, subject: Subject, figure: Figure, date: Date) {
  claim identical(@ledger, old @ledger)
  claim if succeeds and subject is :batch(name) and figure is :drying(_) {
    effects.is_younger_wood_dry_no_sooner(self, name, date)
  }

  match subject {
    :kind(kind, _) => @batches.set_standard(kind, figure)
    :batch(name) => {
      batch = @batch(name)
      if figure is :factor(:bags(litres), factor)
          and batch.factor(:bags(litres)) != factor
          and @ledger.held(Pile { name, measure: :bags(litres) }) > 0 {
        fail mistake("{name} has such bags filled, and a new factor would change their count")
      }

      if figure is :drying(months) { @origins.check_own_months(batch, months, date, @ledger) }
      @batches.set_own(name, figure)
    }
  }
}

fn Yard.buy(edit self, logs: Str, species: Str, wood: Solid) {
  @check_name_is_free(logs)
  @ledger.buy(Pile { name: logs, measure: :solid }, wood) catch _ {
    fail mistake("the purchases add up to more than can be counted")
  }

  @logs[logs] = species
}

fn Yard.split(edit self, split: Split, date: Date) {
  species = @logs.get(split.logs) else fail mistake("there are no logs {split.logs} by this date")
  split_on = SplitDate.of(date) else fail mistake("wood has to be split before the year 9900")
  @check_name_is_free(split.batch)
  @batches.start(split.batch, Kind { species, length: split.length }, split_on)
  @origins.start(split.batch, split_on)
  occasion = Occasion { date, activity: :splitting, reason: split.reason }
  @transfer(split.logs, split.source, split.batch, split.target, occasion)
}

fn Yard.move(edit self, move: Move, date: Date) {
  _ = @batch(move.batch)
  occasion = Occasion { date, activity: :moving, reason: move.reason }
  @transfer(move.batch, move.source, move.batch, move.target, occasion)
}

fn Yard.join(edit self, join: Join, date: Date) {
  claim succeeds == effects.is_joinable(old self, join, date)
  claim if succeeds { effects.is_joined(old self, self, join) }
  claim if succeeds { effects.are_origins_joined(old self, self, join) }
  claim every name: Text {
    name == join.target or @ledger.stock(name) <= (old @ledger).stock(name)
  }

  source = @batch(join.source)
  target = @batch(join.target)
  measures = @ledger.measures_of(join.source)
  check_can_join(source, target, measures)
  check_dries_in_time(source, target, date)
  @origins.hand_over(join, source.dry_on(), @ledger)
  for at, measure in measures {
    invariant @ledger.in_yard() == (old @ledger).in_yard()
    invariant every name: Text {
      name == join.target or @ledger.stock(name) <= (old @ledger).stock(name)
    }

    invariant every pile: Pile {
      @ledger.held(pile)
        == if measures[..at].has(pile.measure) {
          effects.held_once_joined(old self, join, pile)
        } else {
          (old @ledger).held(pile)
        }
    }

    @ledger.hand_over(Pile { name: join.source, measure }, join.target)
  }
}

// `measures` are those in which the source has wood.
fn check_can_join(source: Batch, target: Batch, measures: [Measure]) {
  if source.name == target.name { fail mistake("{source.name} can't be joined into itself") }
  if source.kind != target.kind {
    fail mistake("{source.name} is {source.kind}, but {target.name} is {target.kind}")
  }

  if measures.is_empty() { fail mistake("{source.name} has no wood") }
  for measure in measures {
    if measure is not :bags(_) { continue }
    factor = target.factor(measure) else fail mistake(missing_factor(target, measure))
    if source.factor(measure) != factor {
      fail mistake("{source.name} has filled {measure}, for which {target.name} has another factor")
    }
  }
}

fn Yard.measure(edit self, name: Str, found: Quantity, reason: Reason?, date: Date) {
  pile = Pile { name, measure: found.measure }
  wood = to_solid(found.amount, @factor(pile))
  @ledger.reconcile(pile, wood, Occasion { date, activity: :measuring, reason })
}

fn Yard.lose(edit self, name: Str, source: Source, reason: Reason, date: Date) {
  pile = Pile { name, measure: source.measure }
  wood = @portion(name, source) else fail mistake("say how much was lost, or 'all'")
  @check_can_take(pile, wood)
  @ledger.write_off(pile, wood, Occasion { date, activity: :writing_off, reason })
}

fn Yard.place_order(edit self, name: Str, order: Order) {
  if @orders.has(name) { fail mistake("there's already an order {name}") }
  @orders[name] = order
}

fn Yard.open_order(self, name: Str) -> read Order {
  order = @orders.get(name) else fail mistake("there's no order {name} by this date")
  if order.due == 0 { fail mistake("order {name} has been filled or cancelled") }
  order
}

fn Yard.cancel(edit self, name: Str) {
  _ = @open_order(name)
  @orders[name].due = 0
}

fn Yard.deliver(edit self, delivery: Delivery, date: Date) {
  order = @open_order(delivery.order)
  batch = @batch(delivery.batch)
  if order.objection(batch, date) is some(objection) {
    fail mistake(match objection {
      :other_kind => "the order is for {order.kind}, but {batch.name} is {batch.kind}"
      :not_dry => {
        dry_on = batch.dry_on() else fail mistake(missing_drying(batch))
        "the order is for dry wood, but {batch.name} isn't dry until {dry_on}"
      }
    })
  }

  due = Quantity { amount: order.due, measure: order.measure }
  sent = delivery.quantity else due
  if sent.measure != due.measure or sent.amount > due.amount {
    fail mistake("the order has {due} to go, which doesn't cover {sent}")
  }

  factor = batch.factor(sent.measure) else fail mistake(missing_factor(batch, sent.measure))
  pile = Pile { name: delivery.batch, measure: delivery.packing }
  wood = to_solid(sent.amount, factor)
  @check_can_take(pile, wood)
  @ledger.deliver(pile, wood) catch _ { panic("the pile was checked to hold that much") }
  @orders[delivery.order].due -= sent.amount
}

// Returns the wood that a source names, or none if that depends on what it goes into.
fn Yard.portion(self, name: Str, source: Source) -> Solid? {
  pile = Pile { name, measure: source.measure }
  match source.portion {
    :amount(amount) => to_solid(amount, @factor(pile))
    :as_needed => none
    :all => {
      if @ledger.held(pile) == 0 { fail mistake("{name} has no {source.measure} wood") }
      @ledger.held(pile)
    }
  }
}

// Returns how much of `wood` can go onto a pile: all of it, or as much as fills whole bags.
fn Yard.fitting(self, wood: Solid, pile: Pile) -> Solid {
  if pile.measure is not :bags(_) { return wood }
  factor = @factor(pile)
  bags = from_solid(wood, pile.measure, factor)
  if bags == 0 {
    fail mistake("that's too little wood to fill one {pile.measure}")
  }

  to_solid(bags, factor)
}

fn Yard.transfer(
  edit self,
  source_name: Str,
  source: Source,
  target_name: Str,
  target: Target,
  occasion: Occasion,
) {
  from = Pile { name: source_name, measure: source.measure }
  onto = Pile { name: target_name, measure: target.measure }
  stated = @portion(source_name, source)
  arrived = if target.amount is some(amount) {
    to_solid(amount, @factor(onto))
  } else {
    wood = stated else fail mistake("give the amount that was taken, or the amount that it made")
    @check_holds(from, wood)
    @fitting(wood, onto)
  }

  // Unless both ends were measured, nothing is known to be lost. What fills no bag stays behind.
  taken = if target.amount is not none and stated is some(wood) { wood } else { arrived }
  @check_can_take(from, taken)
  @ledger.transfer(from, taken, onto, arrived, occasion) catch _ {
    fail mistake(
      "that would create wood: {solid_text(taken)} solid was taken, but {solid_text(arrived)} "
        + "came out. Check both amounts and the factors, or leave one amount out"
    )
  }
}

fn Yard.check_holds(self, pile: Pile, wood: Solid) {
  held = @ledger.held(pile)
  if wood <= held { return }
  amount: Amount = from_solid(held, pile.measure, @factor(pile))
  fail mistake("{pile.name} has only {pile.measure.format(amount)} {pile.measure}")
}

fn Yard.check_can_take(self, pile: Pile, wood: Solid) {
  @check_holds(pile, wood)
  if pile.measure is :bags(_) and wood % to_solid(1, @factor(pile)) != 0 {
    fail mistake(
      "that would leave part of a bag. Move whole bags into loose first, and take it from there"
    )
  }
}
