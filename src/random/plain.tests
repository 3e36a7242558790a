// A plain model of the yard, written from README.md and NOTES.md. It calls none of the real code.
//
// Everything is an Int: amounts are in thousandths, factors in ten-thousandths, and so wood is in
// ten-millionths of a solid cubic metre.
import time { Date }

pub type Form = solid | stacked | loose | bag40 | bag500

pub fn Form.is_bag(self) -> Bool { self is :bag40 | :bag500 }

// The smallest amount: a bag or a litre.
pub fn Form.least(self) -> Int {
  if @is_bag() { 1000 } else { 1 }
}

pub data Wood { species: Text, length: Int }
pub data PlainOrder { wood: Wood, due: Int, form: Form, is_dry: Bool, wanted_on: Date? }

pub type Part = amount(Int) | all | left_out

// What a splitting or a move took, and what it made.
pub data Change { taken: Part, from: Form, made: Int?, onto: Form, reason: Text? }

pub type Step =
  | factor(Wood, Form, Int)
  | drying(Wood, months: Int)
  | own_factor(batch: Text, Form, Int)
  | own_drying(batch: Text, months: Int)
  | buy(logs: Text, species: Text, amount: Int)
  | split(logs: Text, batch: Text, length: Int, Change)
  | move(batch: Text, Change)
  | join(from: Text, onto: Text)
  | measure(name: Text, found: Int, Form, reason: Text?)
  | lose(name: Text, Part, Form)
  | order(name: Text, PlainOrder)
  | deliver(order: Text, sent: (Int, Form)?, batch: Text, Form)
  | cancel(order: Text)

pub data Dated { date: Date, step: Step }

pub data PlainBatch { wood: Wood, split_on: Date, factors: Map<Form, Int>, months: Int? }
pub data PlainLoss { date: Date, name: Text, form: Form, how: Text, wood: Int, reason: Text? }

pub data PlainYard {
  factors: Map<Wood, Map<Form, Int>> = Map(),
  months: Map<Wood, Int> = Map(),
  logs: Map<Text, Text> = Map(),
  batches: Map<Text, PlainBatch> = Map(),
  // The wood of each splitting, by the name of its first batch: where it is now, unless it's known
  // to be gone, and when it was to be dry just before it was joined.
  kept_in: Map<Text, Text> = Map(),
  was_dry_on: Map<Text, Date> = Map(),
  piles: Map<(Text, Form), Int> = Map(),
  orders: Map<Text, PlainOrder> = Map(),
  bought: Int = 0,
  delivered: Int = 0,
  losses: List<PlainLoss> = [],
  surpluses: List<PlainLoss> = [],
}

pub data Refused {}

fn need(condition: Bool) {
  if not condition { fail Refused {} }
}

// Returns the yard at the end of a day, or fails if an entry up to then doesn't hold.
pub fn replay(entries: [Dated], last: Date) -> PlainYard {
  var yard = PlainYard {}
  for date in Set.of(entries.map(entry => entry.date)).keys().sorted() {
    if date > last { break }
    steps = entries.filter(entry => entry.date == date).map(entry => entry.step)
    var rest = List<Step>()
    for step in steps {
      if yard.was_missing(step) { yard.apply(step, date) } else { rest.push(step) }
    }

    for step in rest { yard.apply(step, date) }
  }

  yard
}

fn PlainYard.was_missing(self, step: Step) -> Bool {
  match step {
    :factor(wood, form, _) => not (@factors.get(wood) else Map()).has(form)
    :drying(wood, _) => not @months.has(wood)
    else => false
  }
}

fn PlainYard.apply(edit self, step: Step, date: Date) {
  match step {
    :factor(wood, form, factor) => {
      @factors.get_or_insert(wood, Map())[form] = factor
      for _, edit batch in @batches {
        if batch.wood == wood and not batch.factors.has(form) { batch.factors[form] = factor }
      }
    }
    :drying(wood, months) => {
      @months[wood] = months
      for _, edit batch in @batches {
        if batch.wood == wood and batch.months is none { batch.months = months }
      }
    }
    :own_factor(name, form, factor) => {
      need(@batches.has(name))
      if form.is_bag() and @held(name, form) > 0 { need(@factor(name, form) == factor) }
      @batches[name].factors[form] = factor
    }
    :own_drying(name, months) => {
      need(@batches.has(name))
      @batches[name].months = months
      for wood, batch in @kept_in {
        if batch == name and @batches[wood].split_on > @batches[name].split_on {
          need(@was_dry_on[wood] <= max(date, @batches[name].dry_on() else date))
        }
      }
    }
    :buy(logs, species, amount) => {
      need(not @logs.has(logs) and not @batches.has(logs))
      @logs[logs] = species
      @piles[(logs, :solid)] = amount * 10_000
      @bought += amount * 10_000
    }
    :split(logs, name, length, change) => {
      need(@logs.has(logs) and not @logs.has(name) and not @batches.has(name))
      wood = Wood { species: @logs[logs], length }
      factors = @factors.get(wood) else Map()
      @batches[name] = PlainBatch { wood, split_on: date, factors, months: @months.get(wood) }
      @change(logs, name, change, date, "splitting")
      @kept_in[name] = name
    }
    :move(name, change) => {
      need(@batches.has(name))
      @change(name, name, change, date, "moving")
    }
    :join(from, onto) => {
      gone = @batches.get(from) else fail Refused {}
      kept = @batches.get(onto) else fail Refused {}
      need(from != onto and gone.wood == kept.wood and @stock(from) > 0)
      need(gone.is_dry_in(kept, date))
      for form in Form.all.filter(form => @held(from, form) > 0) {
        if form.is_bag() { need(@factor(from, form) == @factor(onto, form)) }
        wood = @held(from, form)
        @remove(from, form, wood)
        @piles.get_or_insert((onto, form), 0) += wood
      }

      for wood, edit batch in @kept_in {
        if batch != from { continue }
        batch = onto
        if gone.dry_on() is some(day) { _ = @was_dry_on.get_or_insert(wood, day) }
      }
    }
    :measure(name, found, form, reason) => {
      missing = @held(name, form) - found * @factor(name, form)
      if missing > 0 {
        @remove(name, form, missing)
        @losses.push(PlainLoss { date, name, form, how: "measuring", wood: missing, reason })
      } else if missing < 0 {
        @surpluses.push(PlainLoss { date, name, form, how: "measuring", wood: -missing, reason })
      }
    }
    :lose(name, part, form) => {
      wood = @wood_in(name, part, form) else fail Refused {}
      @remove(name, form, wood)
      @losses.push(PlainLoss { date, name, form, how: "written off", wood, reason: "rot" })
    }
    :order(name, order) => {
      need(not @orders.has(name))
      @orders[name] = order
    }
    :deliver(name, sent, from, form) => {
      order = @orders.get(name) else fail Refused {}
      batch = @batches.get(from) else fail Refused {}
      (amount, sold_as) = sent else (order.due, order.form)
      need(0 < amount <= order.due and sold_as == order.form and order.accepts(batch, date))
      wood = amount * (batch.factor(order.form) else fail Refused {})
      @remove(from, form, wood)
      @delivered += wood
      @orders[name].due -= amount
    }
    :cancel(name) => {
      need(@orders.get(name) is some(order) and order.due > 0)
      @orders[name].due = 0
    }
  }

  if step is :measure(name, _, _, _) | :lose(name, _, _) | :deliver(_, _, name, _)
      and @stock(name) == 0 {
    @kept_in.retain((_, batch) => batch != name)
  }
}

pub fn PlainYard.held(self, name: Str, form: Form) -> Int { @piles.get((Text(name), form)) else 0 }

pub fn PlainYard.stock(self, name: Str) -> Int { Form.all.sum(form => @held(name, form)) }

// Logs are only solid, and split wood never is.
pub fn PlainYard.factor(self, name: Str, form: Form) -> Int {
  if @logs.has(name) and form == :solid { return 10_000 }
  @batches.get(name)?.factors.get(form) else fail Refused {}
}

fn PlainYard.remove(edit self, name: Str, form: Form, wood: Int) {
  need(0 < wood <= @held(name, form))
  if form.is_bag() { need(wood % (1000 * @factor(name, form)) == 0) }
  @piles[(Text(name), form)] -= wood
}

fn PlainYard.wood_in(self, name: Str, part: Part, form: Form) -> Int? {
  match part {
    :amount(amount) => amount * @factor(name, form)
    :all => @held(name, form)
    :left_out => none
  }
}

fn PlainYard.change(edit self, source: Str, target: Str, change: Change, date: Date, how: Str) {
  (taken, made) = match (@wood_in(source, change.taken, change.from), change.made) {
    (none, none) => fail Refused {}
    (stated, some(amount)) => {
      wood = amount * @factor(target, change.onto)
      (stated else wood, wood)
    }
    (some(stated), none) => {
      need(stated <= @held(source, change.from))
      unit = if change.onto.is_bag() { 1000 * @factor(target, change.onto) } else { 1 }
      (stated - stated % unit, stated - stated % unit)
    }
  }

  need(0 < made <= taken)
  @remove(source, change.from, taken)
  @piles.get_or_insert((Text(target), change.onto), 0) += made
  if made < taken {
    (form, reason) = (change.from, change.reason)
    @losses.push(PlainLoss { date, name: source, form, how, wood: taken - made, reason })
  }
}

pub fn PlainBatch.factor(self, form: Form) -> Int? {
  if form == :solid { 10_000 } else { @factors.get(form) }
}

// It's the same day of a later month, or that month's last day.
pub fn PlainBatch.dry_on(self) -> Date? {
  count = @split_on.year * 12 + @split_on.month - 1 + try @months
  for day in reverse 1..=@split_on.day {
    if Date.of(count / 12, count % 12 + 1, day) is some(date) { return date }
  }

  none
}

pub fn PlainBatch.is_dry(self, date: Date) -> Bool { @dry_on() is some(dry_on) and dry_on <= date }

// Whether it's sure to be dry on the first day, from this one, on which the other batch is.
fn PlainBatch.is_dry_in(self, other: PlainBatch, date: Date) -> Bool {
  if @months is none and other.months is none { return @split_on <= other.split_on }
  @is_dry(max(date, other.dry_on() else date))
}

fn PlainOrder.accepts(self, batch: PlainBatch, date: Date) -> Bool {
  batch.wood == @wood and (not @is_dry or batch.is_dry(date))
}

// `uncounted` has the batches that lack a figure that the order needs.
pub data Promise { name: Text, date: Date?, draws: List<(Text, Int)>, uncounted: List<Text> }

pub const end_of_time = Date { year: 9999, month: 12, day: 31 }

// Serves the open orders in turn, each from what the earlier ones left.
pub fn PlainYard.promises(self, today: Date) -> List<Promise> {
  var free = Map.of(@batches.keys(), name => (name, @stock(name))), promises = List<Promise>()
  for name, order in @orders {
    if order.due == 0 { continue }

    turns = @turns(today).filter(batch => @batches[batch].wood == order.wood and free[batch] > 0)
    uncounted = turns.filter(batch => {
      @batches[batch].factor(order.form) is none
        or (order.is_dry and @batches[batch].months is none)
    })

    // Nothing changes but on a day when a batch becomes dry.
    start = max(today, order.wanted_on else today)
    days = @batches.filter_map((_, batch) => batch.dry_on()).filter(day => day > start) + [start]
    date = days.filter(day => @draws(order, free, turns, day).sum(one => one.1) == order.due).min()
    draws = @draws(order, free, turns, date else end_of_time)
    for (batch, amount) in draws {
      free[batch] -= amount * (@batches[batch].factor(order.form) else panic("it was drawn on"))
    }

    promises.push(Promise { name, date, draws, uncounted })
  }

  promises
}

// The wettest wood goes first, and of dry wood the oldest.
pub fn PlainYard.turns(self, today: Date) -> List<Text> {
  @batches.keys().sorted_by(name => {
    batch = @batches[name]
    (-max(batch.dry_on() else end_of_time, today).day_number(), batch.split_on)
  })
}

// Returns what the order would take on a day.
pub fn PlainYard.draws(
  self,
  order: PlainOrder,
  free: Map<Text, Int>,
  turns: [Text],
  day: Date,
) -> List<(Text, Int)> {
  var left = order.due, draws = List<(Text, Int)>()
  for name in turns {
    if not order.accepts(@batches[name], day) { continue }
    factor = @batches[name].factor(order.form) else continue
    amount = min(left, free[name] / factor / order.form.least() * order.form.least())
    if amount > 0 { draws.push((name, amount)) }
    left -= amount
  }

  draws
}

// Writes a number that's counted in units of this many decimal places.
pub fn decimal(units: Int, places: Int) -> Text {
  "{units / 10.pow(places)}.{(units % 10.pow(places)).zero_pad(places)}"
}

pub fn Form.format(self, amount: Int) -> Text {
  if @is_bag() { "{amount / 1000}" } else { decimal(amount, 3) }
}

pub fn Form.quantity(self, amount: Int) -> Text { "{@format(amount)} {@name}" }

pub fn Wood.text(self) -> Text { "{@species} {@length}cm" }

// Writes the entry as a line of the book.
pub fn Dated.line(self) -> Text {
  "{@date} " + match @step {
    :factor(wood, form, factor) => "factor {wood.text()} {form.name} {decimal(factor, 4)}"
    :drying(wood, months) => "drying {wood.text()} {months} months"
    :own_factor(batch, form, factor) => "factor {batch} {form.name} {decimal(factor, 4)}"
    :own_drying(batch, months) => "drying {batch} {months} months"
    :buy(logs, species, amount) => "buy {logs} {species} {Form.solid.quantity(amount)}"
    :split(logs, batch, length, change) =>
      "split {logs} {change.source()} into {batch} {length}cm {change.target()}"
    :move(batch, change) => "move {batch} {change.source()} into {change.target()}"
    :join(from, onto) => "join {from} into {onto}"
    :measure(name, found, form, reason) => "measure {name} {form.quantity(found)}{because(reason)}"
    :lose(name, part, form) => "lose {name} {part.text(form)} because rot"
    :order(name, order) => "order {name} {order.text()}"
    :deliver(order, none, batch, form) => "deliver {order} from {batch} {form.name}"
    :deliver(order, some((amount, sold_as)), batch, form) =>
      "deliver {order} {sold_as.quantity(amount)} from {batch} {form.name}"
    :cancel(order) => "cancel {order}"
  }
}

fn because(reason: Text?) -> Text { reason.map(words => " because {words}") else "" }

fn Part.text(self, form: Form) -> Text {
  match self {
    :amount(amount) => form.quantity(amount)
    :all => "all {form.name}"
    :left_out => form.name
  }
}

fn Change.source(self) -> Text { @taken.text(@from) }

fn Change.target(self) -> Text {
  (@made.map(amount => @onto.quantity(amount)) else Text(@onto.name)) + because(@reason)
}

fn PlainOrder.text(self) -> Text {
  wanted = @wanted_on.map(date => " for {date}") else ""
  "{@wood.text()} {@form.quantity(@due)} {if @is_dry { "dry" } else { "any" }}{wanted}"
}
