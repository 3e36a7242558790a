// Makes random entries in a real book and in a plain model, which calls none of the real code, and
// expects the same refusals, piles, losses and delivery dates. The model counts wood in hundredths
// of a solid cubic metre, amounts in whole units, and time in months from January 2026.
import time { Date }
import ./adding
import ./book { Book }
import ./forecast
import ./ledger { Pile }
import ./measures { Measure, Solid }

type Species = birch | alder
type Form = stacked | loose | bag500
type Few = Int where 0 <= it <= 5
type Hundredths = Int where 20 <= it <= 50

// A Few in the place of a batch or an order chooses among those that there are.
type Step =
  | wait(months: Few)
  | factor(Species, Form, Hundredths)
  | split(Species, solid: Few, Form, months: Few)
  | move(batch: Few, taken: Few, Form, made: Few, Form)
  | measure(batch: Few, found: Few, Form)
  | order(Species, Few, Form, is_dry: Bool, months_ahead: Few)
  | deliver(order: Few, batch: Few, Form)

data PlainBatch { species: Species, dry_in: Int, factors: Map<Form, Int>, piles: Map<Form, Int> }

data PlainOrder { species: Species, due: Int, form: Form, is_dry: Bool, wanted_in: Int }

type Model {
  book: Text = "",
  month: Int = 0,
  factors: Map<Species, Map<Form, Int>> = Map(),
  batches: List<PlainBatch> = [],
  orders: List<PlainOrder> = [],
  losses: List<Int> = [],
}

fn day(month: Int) -> Date {
  Date.of(2026 + month / 12, month % 12 + 1, 1) else panic("that's a date")
}

// Returns whether the real book took the entry.
fn Model.enter(edit self, entry: Str) -> Bool {
  added = adding.add(@book, "{day(@month)} {entry}") catch _ { return false }
  @book = added.book
  true
}

// Returns the wood in this amount, if it can be converted and taken from that pile in whole bags.
fn PlainBatch.takeable(self, amount: Int, form: Form, pile: Form) -> Int? {
  wood = amount * try @factors.get(form)
  if wood > @piles[pile] or (pile == :bag500 and wood % @factors[pile] != 0) { none } else { wood }
}

fn Model.step(edit self, step: Step) {
  match step {
    :wait(months) => @month += months
    :factor(species, form, factor) => @set_factor(species, form, factor)
    :split(species, solid, form, months) => @split(species, solid + 1, form, months)
    :move(batch, taken, from, made, onto) =>
      @move(batch % @batches.size, taken + 1, from, made + 1, onto)
    :measure(batch, found, form) => @measure(batch % @batches.size, found, form)
    :order(species, due, form, is_dry, ahead) =>
      @place(PlainOrder { species, due: due + 1, form, is_dry, wanted_in: @month + ahead })
    :deliver(order, batch, form) => @deliver(order % @orders.size, batch % @batches.size, form)
  }
}

// It moves on a month first, since a factor counts from the start of its day.
fn Model.set_factor(edit self, species: Species, form: Form, factor: Int) {
  @month += 1
  expect @enter("factor {species.name} 50cm {form.name} 0.{factor}")
  @factors.get_or_insert(species, Map())[form] = factor
  for edit batch in @batches {
    if batch.species == species and not batch.factors.has(form) { batch.factors[form] = factor }
  }
}

fn Model.split(edit self, species: Species, solid: Int, form: Form, months: Int) {
  at = @batches.size
  pile: Form = if form == :bag500 { :stacked } else { form }
  expect @enter("buy L{at} {species.name} {solid} solid")
  expect @enter("split L{at} all solid into B{at} 50cm {pile.name}")
  expect @enter("drying B{at} {months} months")
  piles = Map.of(Form.all, one => (one, if one == pile { solid * 100 } else { 0 }))
  factors = @factors.get(species) else Map()
  @batches.push(PlainBatch { species, dry_in: @month + months, factors, piles })
}

fn Model.move(edit self, at: Int, taken: Int, from: Form, made: Int, onto: Form) {
  is_accepted = @enter("move B{at} {taken} {from.name} into {made} {onto.name}")
  edit batch = @batches[at]
  if batch.takeable(taken, from, from) is some(wood)
      and batch.factors.get(onto) is some(factor)
      and made * factor <= wood {
    expect is_accepted
    batch.piles[from] -= wood
    batch.piles[onto] += made * factor
    if made * factor < wood { @losses.push(wood - made * factor) }
  } else {
    expect not is_accepted
  }
}

fn Model.measure(edit self, at: Int, found: Int, form: Form) {
  expect @enter("measure B{at} {found} {form.name}") == @batches[at].factors.has(form)
  edit batch = @batches[at]
  wood = found * (batch.factors.get(form) else return)
  if wood < batch.piles[form] {
    @losses.push(batch.piles[form] - wood)
    batch.piles[form] = wood
  }
}

fn Model.place(edit self, order: PlainOrder) {
  wood = "{order.species.name} 50cm {order.due} {order.form.name}"
  dryness = if order.is_dry { "dry" } else { "any" }
  expect @enter("order O{@orders.size} {wood} {dryness} for {day(order.wanted_in)}")
  @orders.push(order)
}

fn PlainOrder.accepts(self, batch: PlainBatch, month: Int) -> Bool {
  batch.species == @species and (not @is_dry or batch.dry_in <= month)
}

fn Model.deliver(edit self, number: Int, at: Int, pile: Form) {
  is_accepted = @enter("deliver O{number} from B{at} {pile.name}")
  edit order = @orders[number]
  edit batch = @batches[at]
  if order.due > 0
      and order.accepts(batch, @month)
      and batch.takeable(order.due, order.form, pile) is some(wood) {
    expect is_accepted
    batch.piles[pile] -= wood
    order.due = 0
  } else {
    expect not is_accepted
  }
}

// Returns the first month in which the order can be filled from `free`, which has each batch's wood
// in hundred-thousandths, and takes its wood out of that, the wettest first.
fn Model.serve(self, order: PlainOrder, edit free: List<Int>) -> Int? {
  step = if order.form == :bag500 { 1000 } else { 1 }
  var turns = List.filled_by(@batches.size, at => at)
  turns.sort_by(at => -max(@batches[at].dry_in, @month))
  for month in max(@month, order.wanted_in)..=@month + 6 {
    var left = order.due * 1000, after = copy free
    for at in turns {
      if not order.accepts(@batches[at], month) { continue }
      factor = @batches[at].factors.get(order.form) else continue
      amount = min(left, after[at] / factor / step * step)
      left -= amount
      after[at] -= amount * factor
    }

    // After six months every batch is dry, so the order is short, and holds what there is.
    if left == 0 or month == @month + 6 { free = after }
    if left == 0 { return month }
  }

  none
}

fn solid(hundredths: Int) -> Solid { Solid.units(hundredths * 100_000) }

test "the yard agrees with a plain model" (steps: List<Step>) {
  set_time_limit(120s)
  var model = Model {}

  // These give the random steps something to act on, and two orders that compete for dry wood.
  opening: List<Step> = [
    :factor(:birch, :stacked, 50),
    :factor(:birch, :loose, 30),
    :factor(:alder, :bag500, 21),
    :split(:birch, 2, :stacked, 3),
    :split(:birch, 1, :loose, 1),
    :order(:birch, 4, :loose, true, 3),
    :order(:birch, 2, :stacked, true, 0),
  ]
  for step in opening + steps { model.step(step) }

  yard = Book.parse(model.book).yard_on(day(model.month))
  expect yard.ledger.losses.map(loss => loss.wood) == model.losses.map(wood => solid(wood))
  for at, batch in model.batches {
    for form, wood in batch.piles {
      measure = Measure.read(form.name) else panic("that's a measure")
      expect yard.ledger.held(Pile { name: "B{at}", measure }) == solid(wood)
    }
  }

  var free = model.batches.map(batch => batch.piles.values().sum() * 1000), dates = List<Date?>()
  for order in model.orders {
    if order.due > 0 {
      dates.push(model.serve(order, edit free).map(month => day(month)))
    }
  }

  promises = forecast.forecasts(yard, day(model.month))
  expect promises.map(promise => promise.date) == dates

  // Whatever the dates are, the book has to accept every promised delivery on its day.
  for at, batch in copy model.batches {
    for form, wood in batch.piles {
      if wood > 0 and form != :stacked {
        expect model.enter("move B{at} all {form.name} into stacked")
      }
    }
  }

  for promise in promises {
    date = promise.date else continue
    for draw in promise.draws {
      measure = promise.order.measure
      sent = "{measure.figure(draw.amount)} {measure}"
      line = "{date} deliver {promise.name} {sent} from {draw.batch} stacked"
      model.book = adding.add(model.book, line).book
    }
  }

  later =
    forecast.forecasts(Book.parse(model.book).yard_on(day(model.month + 6)), day(model.month + 6))
  expect later.map(promise => promise.name)
    == promises.filter(promise => promise.date is none).map(promise => promise.name)
}
