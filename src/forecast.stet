// The report of when each open order can be delivered.
import time { Date }
import ./batches { Batch, Kind }
import ./measures { Amount }
import ./orders { Order }
import ./report { Report }
import ./schedule { Lot, reserve }
import ./yard { Yard, missing_drying, missing_factor }

// Some of an order, in the order's measure.
pub data Draw { batch: Text, amount: Amount }

// A batch that might have served the order, if it hadn't lacked a figure.
pub data Gap { batch: Text, message: Text }

pub data Forecast { name: Text, order: Order, date: Date?, draws: List<Draw>, gaps: List<Gap> }

// Orders are served in the order in which they were placed.
pub fn forecasts(yard: Yard, today: Date) -> List<Forecast> {
  var lots_by_kind = lots_to_draw_on(yard, today), all = List<Forecast>()
  for name, order in yard.orders {
    if order.due == 0 { continue }
    edit lots = lots_by_kind.get_or_insert(order.kind, [])
    gaps = lots.filter_map(lot => gap(lot, order))
    start = max(today.day_number(), (order.wanted_on else today).day_number())
    reservation = reserve(edit lots, order, start)
    var draws = List<Draw>()
    for at, amount in reservation.amounts {
      if amount > 0 { draws.push(Draw { batch: lots[at].batch.name, amount }) }
    }

    date = reservation.day.map(day => Date.from_day_number(day))
    all.push(Forecast { name, order, date, draws, gaps })
  }

  all
}

fn lots_to_draw_on(yard: Yard, today: Date) -> Map<Kind, List<Lot>> {
  piles = yard.ledger.piles_by_name()
  var lots = List<Lot>()
  for name, batch in yard.batches.by_name {
    kept = piles.get(name) else continue
    lots.push(Lot { batch, free: kept.sum(((_, wood)) => wood) })
  }

  // An order takes the wettest wood that will do, which leaves later orders their earliest dates.
  // Batches that are already dry tie, so the oldest of those goes first.
  lots.sort_by(lot => -days_to_dry(lot.batch, today))
  lots.group_by(lot => lot.batch.kind)
}

// A batch with no drying months counts as the wettest.
fn days_to_dry(batch: Batch, today: Date) -> Int {
  dry_on = batch.dry_on() else return Int.max_value()
  max(time.days_between(today, dry_on), 0)
}

fn gap(lot: Lot, order: Order) -> Gap? {
  batch = lot.batch
  if lot.free == 0 { return none }
  if batch.factor(order.measure) is none {
    return Gap { batch: batch.name, message: missing_factor(batch, order.measure) }
  }

  if not order.needs_dry or batch.figures.drying_months is not none { return none }
  Gap { batch: batch.name, message: missing_drying(batch) }
}

pub fn report(yard: Yard, today: Date) -> Report {
  var out = Report {}
  out.say("Open orders on {today}")
  var rows: List<List<Text>> = [["Order", "Wood", "To deliver", "Wanted", "Earliest", "From"]]
  for forecast in forecasts(yard, today) {
    order = forecast.order
    out.gaps.extend(forecast.gaps.map(each => each.message))
    rows.push([
      forecast.name,
      "{order.kind} {if order.needs_dry { "dry" } else { "any" }}",
      "{order.measure.figure(order.due)} {order.measure}",
      order.wanted_on.map(date => "{date}") else "",
      forecast.earliest_text(),
      forecast.sources_text(),
    ])
  }

  if rows.size == 1 { out.say("There are no open orders.") } else { out.tabulate(rows, []) }
  out
}

fn Forecast.earliest_text(self) -> Text {
  if @date is some(date) {
    return if @order.wanted_on is some(wanted) and wanted < date { "{date} late" } else { "{date}" }
  }

  if not @gaps.is_empty() { return "unknown" }
  "short by {@order.measure.figure(@order.due - @draws.sum(draw => draw.amount))}"
}

fn Forecast.sources_text(self) -> Text {
  draws = @draws.map(draw => "{draw.batch} {@order.measure.figure(draw.amount)}")
  (draws + @gaps.map(each => "{each.batch} not counted")).join(", ")
}
