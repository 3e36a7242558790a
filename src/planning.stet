// The report of what to split, by when, and what to buy.
import time { Date }
import ./batches { SplitDate }
import ./new_wood { missing_figures }
import ./report { Report }
import ./sharing { Allotment, Request, allotments, requests }
import ./yard { Yard }

// There are open orders, but the book takes no splitting on the report's day.
pub data TooLate {}

pub fn report(yard: Yard, date: Date) -> Report {
  var out = Report {}
  out.say("Splitting plan on {date}")
  if yard.orders.all((_, order) => order.due == 0) {
    out.say("There are no open orders.")
    return out
  }

  today = SplitDate.of(date) else fail TooLate {}
  open = requests(yard, today)
  for request in open {
    out.gaps.extend(missing_figures(request.fresh, request.order))
  }

  add_orders(edit out, open, allotments(yard, today))
  out
}

fn add_orders(edit out: Report, open: [Request], served: [Allotment]) {
  cells_by_name = Map.of(served, one => (one.name, allotment_cells(one)))
  var rows: List<List<Text>> = [
    ["Order", "Wood", "To deliver", "Wanted", "Ready", "Split by", "From"],
  ]
  for request in open {
    rows.push(
      request.order.cells(request.name) + (cells_by_name.get(request.name) else ["unknown"])
    )
  }

  out.tabulate(rows, [])
}

// The columns Ready, Split by and From.
fn allotment_cells(allotment: Allotment) -> List<Text> {
  order = allotment.order
  var sources = allotment.draws.map(draw => "{draw.batch} {order.measure.figure(draw.amount)}")
  if allotment.new_wood is some(new) { sources.push("new wood {order.measure.figure(new.amount)}") }
  split_by = allotment.new_wood.map(new => "{new.split_by}") else ""
  [order.date_text(allotment.ready), split_by, sources.join(", ")]
}
