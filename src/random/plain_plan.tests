// What the plan of a plain yard should say, written from README.md and NOTES.md. It calls none of
// the real code, and finds its days by trying one after another.
import time { Date }
import ./plain { PlainBatch, PlainOrder, PlainYard, Wood, decimal }
import ./printout { Printout }

// `rest` is the order's new wood.
data Share { ready: Date, split_by: Date, draws: List<(Text, Int)>, rest: Int }

// `logs` is in litres.
data Row { day: Date, wood: Wood, logs: Int }

fn next_day(date: Date) -> Date { Date.from_day_number(date.day_number() + 1) }

fn new_batch(yard: PlainYard, wood: Wood, split_on: Date) -> PlainBatch {
  factors = yard.factors.get(wood) else Map()
  PlainBatch { wood, split_on, factors, months: yard.months.get(wood) }
}

fn will_do(yard: PlainYard, order: PlainOrder, split_on: Date, day: Date) -> Bool {
  split_on <= day and (not order.is_dry or new_batch(yard, order.wood, split_on).is_dry(day))
}

// Returns the Ready day and the day to split by, for an order that doesn't come first.
fn days_of(yard: PlainYard, order: PlainOrder, today: Date) -> (Date, Date) {
  var ready = max(today, order.wanted_on else today), split_by = today
  while not will_do(yard, order, today, ready) { ready = next_day(ready) }
  while will_do(yard, order, next_day(split_by), ready) { split_by = next_day(split_by) }
  (ready, split_by)
}

fn use_up(edit free: Map<Text, Int>, yard: PlainYard, order: PlainOrder, draws: [(Text, Int)]) {
  for (batch, amount) in draws {
    free[batch] -= amount * (yard.batches[batch].factor(order.form) else panic("it was drawn on"))
  }
}

// Serves the open orders of one species and length.
fn shares_of(yard: PlainYard, orders: Map<Text, PlainOrder>, today: Date) -> Map<Text, Share> {
  var free = Map.of(yard.batches.keys(), name => (name, yard.stock(name)))
  var shares = Map<Text, Share>()
  turns = yard.turns(today)
  for name, order in orders {
    var day = max(today, order.wanted_on else today)
    while order.is_dry and not will_do(yard, order, today, day) {
      draws = yard.draws(order, free, turns, day)
      if draws.sum(draw => draw.1) == order.due {
        use_up(edit free, yard, order, draws)
        shares[name] = Share { ready: day, split_by: day, draws, rest: 0 }
        break
      }

      day = next_day(day)
    }
  }

  others = orders.keys().filter(name => not shares.has(name))
  days = Map.of(others, name => (name, days_of(yard, orders[name], today)))
  for name in others.sorted_by(one => days[one].1) {
    (order, (ready, split_by)) = (orders[name], days[name])
    draws = yard.draws(order, free, turns, ready)
    use_up(edit free, yard, order, draws)
    shares[name] = Share { ready, split_by, draws, rest: order.due - draws.sum(draw => draw.1) }
  }

  shares
}

fn lacks_of(yard: PlainYard, order: PlainOrder, today: Date) -> List<Text> {
  fresh = new_batch(yard, order.wood, today)
  var figures = List<Text>()
  if fresh.factor(order.form) is none { figures.push("{order.form.name} factor") }
  if order.is_dry and fresh.months is none { figures.push("drying months") }
  figures.map(figure => "{order.wood.text()} has no {figure}")
}

// Returns the work for one species and length.
fn rows_for(yard: PlainYard, wood: Wood, shares: Map<Text, Share>, loss: Int) -> List<Row> {
  var needed = Map<Date, Int>()
  for name, share in shares {
    if share.rest == 0 { continue }
    factor = new_batch(yard, wood, share.split_by).factor(yard.orders[name].form)
    needed.get_or_insert(share.split_by, 0) += share.rest * (factor else panic("it's known"))
  }

  needed.map((day, solid) => {
    var logs = 0
    while logs * 10_000 * (100 - loss) < solid * 100 { logs += 100 }
    Row { day, wood, logs }
  })
}

fn order_cells(name: Str, order: PlainOrder, share: Share?) -> List<Text> {
  wanted = order.wanted_on.map(date => "{date}") else ""
  wood = "{order.wood.text()} {if order.is_dry { "dry" } else { "any" }}"
  cells: List<Text> = [name, wood, order.form.quantity(order.due), wanted]
  known = share else return cells + ["unknown"]
  is_late = known.ready > (order.wanted_on else known.ready)
  from = known.draws + if known.rest > 0 { [("new wood", known.rest)] } else { [] }
  cells + [
    if is_late { "{known.ready} late" } else { "{known.ready}" },
    if known.rest > 0 { "{known.split_by}" } else { "" },
    from.map(((source, amount)) => "{source} {order.form.format(amount)}").join(", "),
  ]
}

fn species_cells(yard: PlainYard, species: Text, rows: [Row], is_unknown: Bool) -> List<Text> {
  solid = yard.logs.keys().filter(name => yard.logs[name] == species).sum(name => yard.stock(name))
  logs = decimal(solid / 10_000, 3)
  if is_unknown { return [species, "unknown", logs, "unknown"] }

  var to_buy = 0, buy_by = ""
  for at in reverse 0..rows.size {
    short = rows[..at + 1].sum(row => row.logs) * 10_000 - solid
    if short > 0 {
      to_buy = max(to_buy, short.ceil_div(10_000))
      buy_by = "{rows[at].day}"
    }
  }

  [species, decimal(rows.sum(row => row.logs), 3), logs, decimal(to_buy, 3), buy_by]
}

pub fn plan(yard: PlainYard, today: Date, loss: Int) -> Printout {
  var out = Printout {}
  out.row(["Splitting plan on {today}"])
  open = yard.orders.filter((_, order) => order.due > 0)
  if open.is_empty() {
    out.row(["There are no open orders."])
    return out
  }

  woods = Set.of(open.values().map(order => order.wood)).keys()
  var shares = Map<Text, Share>(), work = List<Row>(), unknown = Set<Text>()
  for wood in woods {
    orders = open.filter((_, order) => order.wood == wood)
    lacks = orders.values().flat_map(order => lacks_of(yard, order, today))
    out.lacking.extend(lacks)
    if lacks.is_empty() {
      own = shares_of(yard, orders, today)
      for name, share in own { shares[name] = share }
      work.extend(rows_for(yard, wood, own, loss))
    } else {
      _ = unknown.add(wood.species)
    }
  }

  out.row(["Order", "Wood", "To deliver", "Wanted", "Ready", "Split by", "From"])
  for name, order in open { out.row(order_cells(name, order, shares.get(name))) }

  work.sort_by(row => row.day)
  if not work.is_empty() { out.row(["Split by", "Wood", "Solid m³"]) }
  for row in work {
    out.row(["{row.day}", row.wood.text(), decimal(row.logs, 3)])
  }

  if work.is_empty() and unknown.is_empty() {
    out.row(["There's nothing to split."])
    return out
  }

  out.row(["Species", "To split", "Logs", "To buy", "Buy by"])
  for species in Set.of(woods.map(wood => wood.species)) {
    rows = work.filter(row => row.wood.species == species)
    if unknown.has(species) or not rows.is_empty() {
      out.row(species_cells(yard, species, rows, unknown.has(species)))
    }
  }

  out
}
