// The report of what to split, by when, and what to buy.
import time { Date }
import ./batches { SplitDate }
import ./buying { Balance, balances }
import ./new_wood { missing_figures }
import ./pool { draw_texts }
import ./report { Report }
import ./sharing { Allotment, Request, Shares, share_out }
import ./work { Loss, Work, logs_text, work_for }
import ./yard { Yard }

// There are open orders, but the book takes no splitting on the report's day.
pub data TooLate {}

pub fn report(yard: Yard, date: Date, loss: Loss) -> Report {
  var out = Report {}
  out.say("Splitting plan on {date}")
  if yard.orders.all((_, order) => order.due == 0) {
    out.say("There are no open orders.")
    return out
  }

  today = SplitDate.of(date) else fail TooLate {}
  Shares { open, unknown, served } = share_out(yard, today)
  for request in open {
    out.warnings.extend(missing_figures(request.fresh, request.order))
  }

  add_orders(edit out, open, served)

  kinds = open.map(request => request.order.kind)
  rows = work_for(served.filter_map(one => one.new_wood), kinds, loss)
  add_work(edit out, rows)
  add_balances(edit out, balances(yard, rows, kinds, unknown))
  out
}

fn add_orders(edit out: Report, open: [Request], served: [Allotment]) {
  cells_by_name = Map.of(served, one => (one.name, allotment_cells(one)))
  var rows: List<List<Text>> = [
    ["Order", "Wood", "To deliver", "Wanted", "Ready", "Split by", "From"],
  ]
  for request in open {
    rows.push(
      request.order.cells(request.name) + (cells_by_name.get(request.name) else ["unknown"])
    )
  }

  out.tabulate(rows, [])
}

// The columns Ready, Split by and From.
fn allotment_cells(allotment: Allotment) -> List<Text> {
  order = allotment.order
  var sources = draw_texts(allotment.draws, order.measure)
  if allotment.new_wood is some(new) { sources.push("new wood {order.measure.format(new.amount)}") }
  split_by = allotment.new_wood.map(new => "{new.split_by}") else ""
  [order.date_text(allotment.ready), split_by, sources.join(", ")]
}

fn add_work(edit out: Report, work: [Work]) {
  var rows: List<List<Text>> = [["Split by", "Wood", "Solid m³"]]
  for row in work { rows.push(["{row.day}", "{row.kind}", logs_text(row.logs)]) }
  if rows.size > 1 { out.tabulate(rows, [:left, :left, :right]) }
}

fn add_balances(edit out: Report, lines: [Balance]) {
  var rows: List<List<Text>> = [["Species", "To split", "Logs", "To buy", "Buy by"]]
  for line in lines {
    rows.push([
      line.species,
      line.purchase.map(known => logs_text(known.to_split)) else "unknown",
      logs_text(line.logs),
      line.purchase.map(known => logs_text(known.to_buy)) else "unknown",
      line.purchase?.buy_by.map(day => "{day}") else "",
    ])
  }

  if lines.is_empty() {
    out.say("There's nothing to split.")
  } else {
    out.tabulate(rows, [:left, :right, :right, :right, :left])
  }
}
