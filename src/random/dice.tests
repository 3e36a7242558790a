// Draws entries for a plain yard. Most of them nearly fit it, so that many hold, and the rest are
// refused by a litre or a bag.
import random
import time { Date }
import ./plain { Change, Form, Part, PlainOrder, PlainYard, Step, Wood }

pub type Dice { rng: random.Rng }

pub fn Dice.new(seed: u32) -> Dice { Dice { rng: random.new(seed) } }

pub fn Dice.one_in(edit self, count: Int) -> Bool { @rng.below(count) == 0 }

pub fn Dice.pick<T: Copy>(edit self, items: [T]) -> T {
  @rng.choice(items) else panic("there's something to pick")
}

// Returns a day up to this many days after `date`, or before it if that's negative. It's often at
// the end of a month, where the months differ.
pub fn Dice.day(edit self, date: Date, most: Int) -> Date {
  day = Date.from_day_number(date.day_number() + @rng.between(min(most, 0), max(most, 0)))
  if @one_in(3) { day.with_day(31) } else { day }
}

// Most wood is of one kind, so that orders compete for it.
fn Dice.species(edit self) -> Text {
  if @one_in(6) { "alder" } else { "birch" }
}

fn Dice.length(edit self) -> Int {
  if @one_in(6) { 30 } else { 50 }
}

pub fn Dice.wood(edit self) -> Wood { Wood { species: @species(), length: @length() } }

pub fn Dice.packing(edit self) -> Form {
  @pick([Form.stacked, :stacked, :loose, :loose, :bag40, :bag500])
}

pub fn Dice.form(edit self) -> Form {
  if @one_in(6) { :solid } else { @packing() }
}

// Round factors let wood fill bags exactly, and the others leave remainders.
pub fn Dice.factor(edit self, form: Form) -> Int {
  (low, high) = match form {
    :bag40 => (200, 400)
    :bag500 => (1000, 5000)
    else => (3000, 8000)
  }

  if @one_in(2) { @pick([low, high]) } else { @rng.between(low, high) }
}

// Returns an amount of at most this much wood, or just over it.
fn Dice.amount(edit self, wood: Int, factor: Int, form: Form) -> Int {
  most = wood / factor / form.least()
  count = match @rng.below(8) {
    0 => most + 1
    1 | 2 => most
    3 | 4 => @rng.between(0, most * form.least() / 1000) * 1000 / form.least()
    else => @rng.between(0, most)
  }

  max(count, 1) * form.least()
}

// Returns one of these names, or now and then any name, which may be unknown or of the wrong sort.
fn Dice.known(edit self, names: [Text]) -> Text {
  if names.is_empty() or @one_in(15) { @pick([Text("L0"), "B0", "O0", "X"]) } else { @pick(names) }
}

fn Dice.fresh(edit self, prefix: Str, count: Int) -> Text {
  if @one_in(15) { @known([]) } else { "{prefix}{count}" }
}

// Returns a form in which this batch or lot has wood, or now and then any form.
fn Dice.pile(edit self, yard: PlainYard, name: Str) -> Form {
  forms = Form.all.filter(form => yard.held(name, form) > 0)
  if forms.is_empty() or @one_in(10) { @form() } else { @pick(forms) }
}

// Where a factor is missing, any will do, since the entry is then to be refused.
fn factor_or_any(yard: PlainYard, name: Str, form: Form) -> Int {
  yard.factor(name, form) catch _ { 5000 }
}

fn Dice.reason(edit self) -> Text? {
  if @one_in(2) { "it settled" } else { none }
}

// Returns a part of a pile, and about how much wood that is.
fn Dice.part(edit self, yard: PlainYard, name: Str, form: Form) -> (Part, Int) {
  (held, factor) = (yard.held(name, form), factor_or_any(yard, name, form))
  amount = @amount(held, factor, form)
  match @rng.below(6) {
    0 => (:all, held)
    1 => (:left_out, held)
    else => (:amount(amount), amount * factor)
  }
}

fn Dice.change(edit self, yard: PlainYard, name: Str, factors: Map<Form, Int>) -> Change {
  (from, onto) = (@pile(yard, name), @packing())
  (taken, wood) = @part(yard, name, from)
  made: Int? = if @one_in(3) { none } else { @amount(wood, factors.get(onto) else 5000, onto) }
  Change { taken, from, made, onto, reason: @reason() }
}

pub fn Dice.purchase(edit self, yard: PlainYard) -> Step {
  :buy(@fresh("L", yard.logs.size), @species(), @amount(300_000_000, 10_000, :solid))
}

fn Dice.split(edit self, yard: PlainYard) -> Step {
  logs = @known(yard.logs.keys().filter(name => yard.stock(name) > 0))
  wood = Wood { species: yard.logs.get(logs) else "", length: @length() }
  change = @change(yard, logs, yard.factors.get(wood) else Map())
  :split(logs, @fresh("B", yard.batches.size), wood.length, change)
}

pub fn Dice.order(edit self, date: Date) -> PlainOrder {
  form = @form()
  due = @amount(@pick([5_000_000, 50_000_000]), @factor(form), form)
  wanted_on: Date? = if @one_in(2) { @day(date, 200) } else { none }
  PlainOrder { wood: @wood(), due, form, is_dry: not @one_in(3), wanted_on }
}

fn Dice.delivery(edit self, yard: PlainYard, batch: Str, pile: Form) -> Step {
  name = @known(yard.orders.keys())
  sent: (Int, Form)? = if yard.orders.get(name) is some(order) and not @one_in(3) {
    form = if @one_in(10) { @form() } else { order.form }
    (@amount(order.due, 1, form), form)
  } else {
    none
  }

  :deliver(name, sent, batch, if pile == :solid { :stacked } else { pile })
}

pub fn Dice.step(edit self, yard: PlainYard, date: Date) -> Step {
  batch = @known(yard.batches.keys())
  name = if @one_in(5) { @known(yard.logs.keys()) } else { batch }
  (packing, pile) = (@packing(), @pile(yard, name))
  match @rng.below(31) {
    0 | 1 => :factor(@wood(), packing, @factor(packing))
    2 | 3 => :drying(@wood(), @rng.between(0, 14))
    4 | 5 => :own_factor(name, packing, @factor(packing))
    6 => :own_drying(name, @rng.between(0, 14))
    7 | 8 => @purchase(yard)
    9..=13 => @split(yard)
    14..=16 => :move(name, @change(yard, name, yard.batches.get(name)?.factors else Map()))
    17 => {
      found = @amount(yard.held(name, pile), factor_or_any(yard, name, pile), pile)
      :measure(name, if @one_in(10) { 0 } else { found }, pile, @reason())
    }
    18 => :lose(name, @part(yard, name, pile).0, pile)
    19..=22 => :order(@fresh("O", yard.orders.size), @order(date))
    23 => :cancel(@known(yard.orders.keys()))
    24..=26 => :join(name, @known(yard.batches.keys()))
    else => @delivery(yard, name, pile)
  }
}
