// What the reports of a plain yard should say. Each row is a list of cells, since the examples in
// commands/ already show how the columns are laid out.
import time { Date }
import ./plain { Form, PlainBatch, PlainLoss, PlainYard, Promise, Wood, decimal }
import ./reading { tidy }

// `lacking` has the batch and the figure of each warning, as in "B1 has no loose factor".
pub data Printout { rows: List<List<Text>> = [], lacking: Set<Text> = Set() }

pub fn Printout.row(edit self, cells: [Text]) {
  @rows.push(cells.filter(cell => not cell.is_empty()).map(cell => tidy(cell)))
}

fn PlainBatch.amount(self, wood: Int, form: Form) -> Int? {
  wood / (try @factor(form)) / form.least() * form.least()
}

fn PlainBatch.months_text(self, date: Date) -> Text {
  var dried = 0
  while PlainBatch { ..self, months: dried + 1 }.is_dry(date) { dried += 1 }
  @months.map(months => "{dried} of {months}") else "{dried}"
}

fn total(yard: PlainYard, names: [Text], form: Form) -> Text {
  amounts = names.filter_map(name => yard.batches[name].amount(yard.stock(name), form))
  if amounts.size < names.size { "no factor" } else { form.format(amounts.sum()) }
}

fn Printout.totals(edit self, title: Str, yard: PlainYard, names: [Text], date: Date, form: Form) {
  dry = names.filter(name => yard.batches[name].is_dry(date))
  @row([title, total(yard, dry, form), total(yard, names, form)])
}

pub fn stock(yard: PlainYard, date: Date, form: Form) -> Printout {
  var out = Printout {}
  unit = if form.is_bag() { "bags of {form.name[3..]} litres" } else { "{form.name} m³" }
  out.row(["Stock on {date}, in {unit}"])

  names = yard.batches.keys().filter(name => yard.stock(name) > 0)
  if names.is_empty() {
    out.row(["There's no split wood."])
  } else {
    out.row(["Batch", "Wood", "Split", "Months", "Dry on", "Kept as", "Amount"])
    for name in names { out.batch(yard, name, date, form) }
    out.row(["Wood", "Dry", "Total"])
    for wood in Set.of(names.map(name => yard.batches[name].wood)) {
      out.totals(
        wood.text(),
        yard,
        names.filter(name => yard.batches[name].wood == wood),
        date,
        form,
      )
    }

    out.totals("all", yard, names, date, form)
  }

  logs = yard.logs.keys().filter(name => yard.stock(name) > 0)
  if not logs.is_empty() { out.row(["Logs", "Species", "Solid m³"]) }
  for name in logs {
    out.row([name, yard.logs[name], decimal(yard.stock(name) / 10_000, 3)])
  }

  out
}

fn Printout.batch(edit self, yard: PlainYard, name: Str, date: Date, form: Form) {
  batch = yard.batches[name]
  piles = Form.all.filter(pile => yard.held(name, pile) > 0).map(pile => {
    batch.amount(yard.held(name, pile), pile).map(amount => pile.quantity(amount)) else pile.name
  })

  @row([
    name,
    batch.wood.text(),
    "{batch.split_on}",
    batch.months_text(date),
    batch.dry_on().map(day => "{day}") else "unknown",
    piles.join(", "),
    total(yard, [name], form),
  ])
  for shown in Form.all.filter(one => one == form or yard.held(name, one) > 0) {
    if batch.factor(shown) is none { _ = @lacking.add("{name} has no {shown.name} factor") }
  }

  if batch.months is none { _ = @lacking.add("{name} has no drying months") }
}

// Writes volumes in full, all with as many decimals as the longest needs, and at least three.
fn column(volumes: [Int]) -> List<Text> {
  var places = 3
  while volumes.any(wood => wood % 10.pow(7 - places) != 0) { places += 1 }
  volumes.map(wood => decimal(wood / 10.pow(7 - places), places))
}

fn Printout.lines(edit self, lines: [PlainLoss], title: Str, no_reason: Str) {
  @row(["Date", "From", "How", title, "Reason"])
  volumes = column(lines.map(line => line.wood))
  for at, line in lines {
    from = "{line.name} {line.form.name}"
    @row(["{line.date}", from, line.how, volumes[at], line.reason else no_reason])
  }
}

pub fn losses(yard: PlainYard, date: Date) -> Printout {
  var out = Printout {}, explained = 0, unexplained = 0
  out.row(["Losses up to {date}, in solid m³"])
  if yard.losses.is_empty() {
    out.row(["There are no losses."])
  } else {
    out.lines(yard.losses, "Lost", "UNEXPLAINED")
  }

  for loss in yard.losses {
    if loss.reason is none { unexplained += loss.wood } else { explained += loss.wood }
  }

  volumes = column([yard.piles.values().sum(), yard.delivered, explained, unexplained, yard.bought])
  titles = ["In the yard", "Delivered", "Explained losses", "Unexplained losses", "Bought"]
  for at, title in titles { out.row([title, volumes[at]]) }
  if not yard.surpluses.is_empty() {
    out.row(["Measured above the book, and not added to the stock:"])
    out.lines(yard.surpluses, "Over", "")
  }

  out
}

pub fn orders(yard: PlainYard, date: Date) -> Printout {
  var out = Printout {}
  out.row(["Open orders on {date}"])
  promises = yard.promises(date)
  if promises.is_empty() {
    out.row(["There are no open orders."])
  } else {
    out.row(["Order", "Wood", "To deliver", "Wanted", "Earliest", "From"])
  }

  for at, promise in promises {
    wood = yard.orders[promise.name].wood
    alike = promises[..at + 1].filter(one => yard.orders[one.name].wood == wood)
    out.order(yard, promise, is_unsure: alike.any(one => not one.uncounted.is_empty()))
  }

  out
}

fn Printout.order(edit self, yard: PlainYard, promise: Promise, is_unsure: Bool) {
  order = yard.orders[promise.name]
  earliest = match (promise.date, order.wanted_on) {
    (some(date), some(wanted)) if date > wanted => "{date} late"
    (some(date), _) => "{date}"
    (none, _) if not promise.uncounted.is_empty() => "unknown"
    (none, _) => "short by {order.form.format(order.due - promise.draws.sum(draw => draw.1))}"
  }

  var from = promise.draws.map(((batch, amount)) => "{batch} {order.form.format(amount)}")
  for name in promise.uncounted {
    from.push("{name} not counted")
    has_factor = yard.batches[name].factor(order.form) is not none
    figure = if has_factor { "drying months" } else { "{order.form.name} factor" }
    _ = @lacking.add("{name} has no {figure}")
  }

  @row([
    promise.name,
    "{order.wood.text()} {if order.is_dry { "dry" } else { "any" }}",
    order.form.quantity(order.due),
    order.wanted_on.map(date => "{date}") else "",
    if is_unsure and earliest != "unknown" { "{earliest} unsure" } else { earliest },
    from.join(", "),
  ])
}
