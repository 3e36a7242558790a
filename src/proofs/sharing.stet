// Why `share_out` keeps the rules in plan_rules.stet.
part of sharing

spec fn is_request(request: Request, yard: Yard, today: SplitDate) -> Bool {
  yard.orders.get(request.name) == request.order
    and request.order.due > 0
    and request.fresh.split_on == today
    and identical(request.fresh.figures, figures_of(yard, request.order.kind))
}

spec fn are_requests(open: [Request], yard: Yard, today: SplitDate) -> Bool {
  open.map(one => one.name)
      == yard.orders.entry_list().filter(one => one.value.due > 0).map(one => one.key)
    and every one in open { is_request(one, yard, today) }
}

spec fn are_served(yard: Yard, today: SplitDate, all: [Allotment]) -> Bool {
  every at, one in all { is_served(yard, as_promises(all[..at]), today, one) }
}

// This holds from one order to the next, in both passes.
spec fn is_sound(pool: Pool, served: [Allotment], yard: Yard, today: SplitDate) -> Bool {
  is_in_step(pool, yard, as_promises(served))
    and are_served(yard, today, served)
    and every one in served { yard.orders.get(one.name) == one.order }
}

// How many times an order has been served or is waiting to be.
spec fn turns(served: [Allotment], waiting: [Request], name: Text) -> Int {
  served.count(one => one.name == name) + waiting.count(one => one.name == name)
}

// This is what `allot` can know of the batches.
spec fn is_allotted(before: [Spare], after: [Spare], one: Allotment) -> Bool {
  is_drawn_from(before, as_promise(one))
    and is_taken_out(before, after, as_promise(one))
    and one.draws.sum(draw => draw.amount)
      == min(one.order.due, supply_of(before, one.order, one.ready.day_number()))
}

proof fn allotment_is_right(
  before: Pool,
  after: Pool,
  yard: Yard,
  all: [Allotment],
  next: Allotment,
) {
  require is_in_step(before, yard, as_promises(all))
  require is_allotted(before.get(next.order.kind) else [], after.get(next.order.kind) else [], next)
  require every kind: Kind {
    kind == next.order.kind or identical(after.get(kind), before.get(kind))
  }

  claim is_in_step(after, yard, as_promises(all + [next]))
  claim has_right_wood(yard, as_promise(next)) and takes_all(yard, as_promises(all), next)

  (spares, earlier) = (before.get(next.order.kind) else [], as_promises(all))
  supply_is_whole(spares, yard, earlier, next.order, next.ready.day_number())
  stays_in_step(before, after, yard, earlier, as_promise(next))
}

proof fn one_more(yard: Yard, today: SplitDate, all: [Allotment], next: Allotment) {
  require are_served(yard, today, all), is_served(yard, as_promises(all), today, next)
  claim are_served(yard, today, all + [next])
}

proof fn is_listed_once(
  open: [Request],
  unknown: Set<Kind>,
  yard: Yard,
  today: SplitDate,
  name: Text,
) {
  require are_requests(open, yard, today), yard.orders.has(name)
  claim open.count(one => one.name == name) == if yard.orders[name].due > 0 { 1 } else { 0 }
  claim open.filter(one => not unknown.has(one.order.kind)).count(one => one.name == name)
    == if unknown.has(yard.orders[name].kind) { 0 } else { open.count(one => one.name == name) }

  prove open.count(one => one.name == name) == open.map(one => one.name).count(one => one == name)
}

proof fn unknown_is_right(open: [Request], unknown: Set<Kind>, yard: Yard, today: SplitDate) {
  require are_requests(open, yard, today)
  require every kind: Kind {
    unknown.has(kind) == any one in open {
      one.order.kind == kind and lacks_figure(one.fresh.figures, one.order)
    }
  }

  claim every kind: Kind { unknown.has(kind) == is_unknown(yard, kind) }

  prove every name, order in yard.orders {
    if order.due > 0 {
      any one in open { one.name == name }
    }
  }
}
