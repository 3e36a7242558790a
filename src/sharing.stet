// Shares the batches out among the open orders for `plan`, and makes up the rest with new wood.
part proofs/sharing

import time { Date }
import ./batches { Kind, SplitDate }
import ./measures { Amount, Solid, to_solid }
import ./new_wood {
  Fresh, is_ready_day, lacks_figure, missing_figures, ready_on, split_by, split_today, will_do,
}
import ./orders { Order }
import ./plan_rules {
  as_promise, as_promises, figures_of, is_filled, is_served, is_unknown, takes_all,
}
import ./pool {
  Draw, Pool, date_is_right, draws_of, is_drawn_from, is_in_step, is_taken_out, none_is_overdrawn,
  pool_of, stays_in_step, supply_is_whole, supply_of,
}
import ./promises { first_day, has_right_wood, left }
import ./schedule { Spare, reserve_on }
import ./yard { Yard }

// What the batches leave of an order: `amount` in the order's measure, which takes `wood`.
pub data NewWood { kind: Kind, amount: Amount, wood: Solid, split_by: SplitDate }

// The wood that the plan gives one order.
pub data Allotment { name: Text, order: Order, ready: Date, draws: List<Draw>, new_wood: NewWood? }

// An open order, with its kind of wood as it would be if it were split today.
pub data Request { name: Text, order: Order, fresh: Fresh }

pub data Shares {
  // As they were placed.
  open: List<Request>,
  // The kinds that lack a figure that one of their open orders needs.
  unknown: Set<Kind>,
  // The open orders of every other kind, as they were served.
  served: List<Allotment>,
}

pub fn share_out(yard: Yard, today: SplitDate) -> Shares {
  // Each open order whose kind isn't unknown is served once, and no other.
  claim every one in result.served { yard.orders.get(one.name) == one.order }
  claim every name, order in yard.orders {
    result.served.count(one => one.name == name)
      == if order.due > 0 and not is_unknown(yard, order.kind) { 1 } else { 0 }
  }

  // It's filled in full on its Ready day, with wood that will do by then.
  claim every at, one in result.served {
    is_served(yard, as_promises(result.served[..at]), today, one)
  }

  // All the orders together get no more than a batch holds.
  claim every _, batch in yard.batches.by_name {
    left(yard, as_promises(result.served), batch) >= 0
  }

  open = requests(yard, today)
  unknown = unknown_kinds(open)
  known = open.filter(one => not unknown.has(one.order.kind))
  proof unknown_is_right(open, unknown, yard, today)
  prove every name, order in yard.orders {
    known.count(one => one.name == name)
      == if order.due > 0 and not unknown.has(order.kind) { 1 } else { 0 }
  } by {
    is_listed_once(open, unknown, yard, today, name)
  }

  var pool = pool_of(yard, today), served = List<Allotment>()
  waiting = serve_early(edit pool, edit served, known, proof_only(yard), proof_only(today))
  serve_waiting(edit pool, edit served, waiting, proof_only(yard), proof_only(today))
  proof none_is_overdrawn(pool, yard, as_promises(served))
  Shares { open, unknown, served }
}

fn requests(yard: Yard, today: SplitDate) -> List<Request> {
  claim are_requests(result, yard, today)

  yard.orders.entry_list().filter(one => one.value.due > 0).map(one => {
    Request { name: one.key, order: one.value, fresh: split_today(yard, one.value.kind, today) }
  })
}

fn unknown_kinds(open: [Request]) -> Set<Kind> {
  claim every kind: Kind {
    result.has(kind) == any one in open {
      one.order.kind == kind and lacks_figure(one.fresh.figures, one.order)
    }
  }

  lacking = open.filter(one => not missing_figures(one.fresh, one.order).is_empty())
  Set.of(lacking.map(one => one.order.kind))
}

// Serves the dry orders that the batches can fill early. Returns the others, which hold nothing
// yet.
fn serve_early(
  edit pool: Pool,
  edit served: List<Allotment>,
  known: [Request],
  yard: ProofOnly<Yard>,
  today: ProofOnly<SplitDate>,
) -> List<Request> {
  proved require is_sound(pool, served, yard, today)
  proved require every one in known { is_request(one, yard, today) }
  claim is_sound(pool, served, yard, today)
  claim every one in result { is_request(one, yard, today) }
  claim every name: Text {
    turns(served, result, name) == turns(old served, known, name)
  }

  var waiting = List<Request>()
  for at, request in known {
    invariant is_sound(pool, served, yard, today)
    invariant every name: Text {
      turns(served, waiting, name) == turns(old served, known[..at], name)
    }

    spec before = pool
    edit spares = pool.get_or_insert(request.order.kind, [])
    if early_date(spares, request) is some(date) {
      next = allot(edit spares, request, date)
      proof allotment_is_right(before, pool, yard, served, next)
      proof date_is_right(
        before.get(request.order.kind) else [],
        yard,
        as_promises(served),
        as_promise(next),
        today,
      )
      proof one_more(yard, today, served, next)
      served.push(next)
    } else {
      waiting.push(request)
    }
  }

  waiting
}

// Serves the other orders on their Ready days, beginning with the earliest day to split by.
fn serve_waiting(
  edit pool: Pool,
  edit served: List<Allotment>,
  take waiting: List<Request>,
  yard: ProofOnly<Yard>,
  today: ProofOnly<SplitDate>,
) {
  proved require is_sound(pool, served, yard, today)
  proved require every one in waiting { is_request(one, yard, today) }
  claim is_sound(pool, served, yard, today)
  claim every name: Text {
    turns(served, [], name) == turns(old served, old waiting, name)
  }

  // The sort is stable, so those with the same day stay as they were placed.
  waiting.sort_by(one => split_by(one.fresh, one.order))
  for at, request in waiting {
    invariant is_sound(pool, served, yard, today)
    invariant every name: Text {
      turns(served, waiting[at..], name) == turns(old served, old waiting, name)
    }

    spec before = pool
    edit spares = pool.get_or_insert(request.order.kind, [])
    next = allot(edit spares, request, ready_on(request.fresh, request.order))
    proof allotment_is_right(before, pool, yard, served, next)
    proof one_more(yard, today, served, next)
    served.push(next)
  }
}

// Returns a dry order's date from the spares alone, if that's before wood split today would be dry.
fn early_date(spares: [Spare], request: Request) -> Date? {
  claim if result is some(date) {
    request.order.needs_dry
      and not will_do(request.fresh.figures, request.order, request.fresh.split_on, date)
      and date.day_number() >= first_day(request.order, request.fresh.split_on)
      and supply_of(spares, request.order, date.day_number()) >= request.order.due
      and every day in first_day(request.order, request.fresh.split_on)..date.day_number() {
        supply_of(spares, request.order, day) < request.order.due
      }
  }

  (order, fresh) = (request.order, request.fresh)
  if not order.needs_dry { return none }
  date = Date.from_day_number(
    try schedule.reservation_for(spares, order, order.start(fresh.split_on)).day
  )
  if fresh.dry_on() is some(dry_on) and dry_on <= date { none } else { date }
}

// Gives an order all that it can have of the spares on its Ready day, and new wood for the rest.
fn allot(edit spares: List<Spare>, request: Request, ready: Date) -> Allotment {
  proved require spares.all_distinct(spare => spare.batch.name)
  claim result.name == request.name and result.order == request.order and result.ready == ready
  claim is_allotted(old spares, spares, result)
  claim if result.new_wood is none
      or is_ready_day(request.fresh.figures, request.order, request.fresh.split_on, ready) {
    is_filled(request.fresh.figures, request.fresh.split_on, result)
  }

  claim (result.new_wood is none) == (result.draws.sum(draw => draw.amount) == request.order.due)

  amounts = reserve_on(edit spares, request.order, ready.day_number())
  rest = request.order.due - amounts.sum()
  new_wood: NewWood? = if rest > 0 { new_wood_for(request, rest) } else { none }
  draws = draws_of(spares, amounts)
  Allotment { name: request.name, order: request.order, ready, draws, new_wood }
}

fn new_wood_for(request: Request, amount: Amount) -> NewWood {
  (order, fresh) = (request.order, request.fresh)
  factor =
    fresh.figures.factor(order.measure) else panic("an order that lacks a figure isn't planned")
  wood = to_solid(amount, factor)
  NewWood { kind: order.kind, amount, wood, split_by: split_by(fresh, order) }
}
