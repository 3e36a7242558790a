// Shares the batches out among the open orders for `plan`, and makes up the rest with new wood.
import time { Date }
import ./batches { Batch, Kind, SplitDate }
import ./forecast { Draw, draws_of, lots_to_draw_on }
import ./measures { Amount, Solid, to_solid }
import ./new_wood { missing_figures, ready_on, split_by, split_today }
import ./orders { Order }
import ./schedule { Lot, reserve_on }
import ./yard { Yard }

// What the batches leave of an order: `amount` in the order's measure, which takes `wood`.
pub data NewWood { kind: Kind, amount: Amount, wood: Solid, split_by: SplitDate }

// The wood that the plan gives one order.
pub data Allotment { name: Text, order: Order, ready: Date, draws: List<Draw>, new_wood: NewWood? }

// An open order, with the batch that splitting its kind of wood today would make.
pub data Request { name: Text, order: Order, fresh: Batch }

// Lists the open orders as they were placed.
pub fn requests(yard: Yard, today: SplitDate) -> List<Request> {
  yard.orders.entry_list().filter(one => one.value.due > 0).map(one => {
    Request { name: one.key, order: one.value, fresh: split_today(yard, one.value.kind, today) }
  })
}

// The kinds that lack a figure that one of their open orders needs.
pub fn unknown_kinds(open: [Request]) -> Set<Kind> {
  lacking = open.filter(one => not missing_figures(one.fresh, one.order).is_empty())
  Set.of(lacking.map(one => one.order.kind))
}

// Serves every open order whose kind isn't unknown, and lists them as they were served.
pub fn allotments(yard: Yard, today: SplitDate) -> List<Allotment> {
  open = requests(yard, today)
  unknown = unknown_kinds(open)
  var lots_by_kind = lots_to_draw_on(yard, today), all = List<Allotment>()

  var waiting = List<Request>()
  for request in open.filter(one => not unknown.has(one.order.kind)) {
    edit lots = lots_by_kind.get_or_insert(request.order.kind, [])
    if early_date(lots, request) is some(date) {
      all.push(allot(edit lots, request, date))
    } else {
      waiting.push(request)
    }
  }

  // The sort is stable, so those with the same day stay as they were placed.
  waiting.sort_by(one => split_by(one.fresh, one.order))
  for request in waiting {
    edit lots = lots_by_kind.get_or_insert(request.order.kind, [])
    all.push(allot(edit lots, request, ready_on(request.fresh, request.order)))
  }

  all
}

// Returns a dry order's date from the lots alone, if that's before wood split today would be dry.
fn early_date(lots: [Lot], request: Request) -> Date? {
  (order, fresh) = (request.order, request.fresh)
  if not order.needs_dry { return none }
  date = Date.from_day_number(try schedule.plan(lots, order, order.start(fresh.split_on)).day)
  if fresh.is_dry(date) { none } else { date }
}

// Gives an order all that it can have of the lots on its Ready day, and new wood for the rest.
fn allot(edit lots: List<Lot>, request: Request, ready: Date) -> Allotment {
  proved require lots.all_distinct(lot => lot.batch.name)

  amounts = reserve_on(edit lots, request.order, ready.day_number())
  rest = request.order.due - amounts.sum()
  new_wood: NewWood? = if rest > 0 { new_wood_for(request, rest) } else { none }
  draws = draws_of(lots, amounts)
  Allotment { name: request.name, order: request.order, ready, draws, new_wood }
}

fn new_wood_for(request: Request, amount: Amount) -> NewWood {
  (order, fresh) = (request.order, request.fresh)
  factor = fresh.factor(order.measure) else panic("an order that lacks a figure isn't planned")
  wood = to_solid(amount, factor)
  NewWood { kind: order.kind, amount, wood, split_by: split_by(fresh, order) }
}
