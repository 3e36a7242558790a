// What the plan's sharing out has to keep to, in terms of the yard itself. `share_out` is proved
// against these rules, and none of them is ever run.
import ./batches { Figures, Kind, SplitDate }
import ./new_wood { is_last_day, is_ready_day, lacks_figure, will_do }
import ./promises { Promise, has_right_wood, is_earliest, supply }
import ./sharing { Allotment }
import ./yard { Yard }

pub spec fn figures_of(yard: Yard, kind: Kind) -> Figures {
  yard.batches.standards.get(kind) else Figures {}
}

// An open order needs a figure that its species and length lacks.
pub spec fn is_unknown(yard: Yard, kind: Kind) -> Bool {
  any _, order in yard.orders {
    order.due > 0 and order.kind == kind and lacks_figure(figures_of(yard, kind), order)
  }
}

// What an order takes of the batches, without its new wood.
pub spec fn as_promise(one: Allotment) -> Promise {
  Promise { order: one.order, date: one.ready, draws: one.draws }
}

pub spec fn as_promises(all: [Allotment]) -> [Promise] { all.map(one => as_promise(one)) }

// The batches and the new wood add up to the order. The new wood is counted by the factor of the
// order's own species and length, and will do just if it's split by its day, which hasn't passed.
pub spec fn is_filled(figures: Figures, today: SplitDate, one: Allotment) -> Bool {
  (order, drawn) = (one.order, one.draws.sum(draw => draw.amount))
  new = one.new_wood else return drawn == order.due
  factor = if order.measure is :solid { 1 } else { figures.factors.get(order.measure) else 0 }
  drawn + new.amount == order.due
    and new.kind == order.kind
    and new.wood.units == new.amount.units * factor.units > 0
    and new.split_by >= today
    and is_last_day(figures, order, one.ready, new.split_by)
}

// It takes all that it can of what the orders before it left that will do on its Ready day.
pub spec fn takes_all(yard: Yard, earlier: [Promise], one: Allotment) -> Bool {
  one.draws.sum(draw => draw.amount)
    == min(one.order.due, supply(yard, earlier, one.order, one.ready.day_number()))
}

// It's a dry order that's dated as in `orders`, and before wood that's split today would be dry.
pub spec fn is_early(yard: Yard, earlier: [Promise], today: SplitDate, one: Allotment) -> Bool {
  one.order.needs_dry
    and is_earliest(yard, earlier, as_promise(one), today)
    and not will_do(figures_of(yard, one.order.kind), one.order, today, one.ready)
}

pub spec fn is_served(yard: Yard, earlier: [Promise], today: SplitDate, one: Allotment) -> Bool {
  figures = figures_of(yard, one.order.kind)
  is_filled(figures, today, one)
    and has_right_wood(yard, as_promise(one))
    and takes_all(yard, earlier, one)
    and (is_early(yard, earlier, today, one) or is_ready_day(figures, one.order, today, one.ready))
}
