// The split wood that `orders` and `plan` both share out, and what one order draws from it.
part proofs/pool

import time { Date }
import ./batches { Batch, Kind }
import ./measures { Amount, Measure }
import ./orders { Order }
import ./promises {
  Promise, drawn, first_day, has_right_wood, is_dry_in_time, is_earliest, left, share, supply,
}
import ./schedule { Spare, last_day, usable }
import ./yard { Yard }

// The spare wood of each kind's batches, in the order in which they're drawn on.
pub type Pool = Map<Kind, List<Spare>>

// Some of an order, in the order's measure.
pub data Draw { batch: Text, amount: Amount }

// Returns all the split wood, before any of it is promised.
pub fn pool_of(yard: Yard, today: Date) -> Pool {
  claim is_in_step(result, yard, [])

  var spares = spares_in_stock(yard)
  spec unsorted = spares

  // An order takes the wettest wood that will do, which leaves later orders their earliest dates.
  // Batches that are already dry tie, so the oldest of those goes first.
  spares.sort_by(spare => -days_to_dry(spare.batch, today))
  by_kind = spares.group_by(spare => spare.batch.kind)
  prove every kind: Kind { are_spares(by_kind.get(kind) else [], kind, yard, []) } by {
    spares_start(unsorted, spares, kind, yard)
  }

  by_kind
}

fn spares_in_stock(yard: Yard) -> List<Spare> {
  claim are_all_spares(result, yard)

  piles = yard.ledger.piles_by_name()
  var spares = List<Spare>()
  for name, batch in yard.batches.by_name {
    invariant identical(
      spares.map(spare => spare.batch)
        + _rest.entry_list().map(one => one.value).filter(one => yard.ledger.stock(one.name) > 0),
      yard.batches.by_name.values().filter(one => yard.ledger.stock(one.name) > 0),
    )
    invariant every spare in spares { is_spare(spare, spare.batch.kind, yard, []) }
    invariant every spare in spares { not _rest.has(spare.batch.name) }
    invariant spares.all_distinct(spare => spare.batch.name)

    kept = piles.get(name) else continue
    spares.push(Spare { batch, free: kept.sum(((_, wood)) => wood) })
  }

  spares
}

// A batch with no drying months counts as the wettest.
fn days_to_dry(batch: Batch, today: Date) -> Int {
  dry_on = batch.dry_on() else return Int.max_value()
  max(time.days_between(today, dry_on), 0)
}

// Names the batch of each amount that was reserved, and leaves out those that gave nothing.
pub fn draws_of(spares: [Spare], amounts: [Amount]) -> List<Draw> {
  proved require amounts.size == spares.size, every amount in amounts { amount >= 0 }
  proved require spares.all_distinct(spare => spare.batch.name)
  claim every at, spare in spares { drawn(result, spare.batch.name) == amounts[at] }
  claim result.sum(draw => draw.amount) == amounts.sum()
  claim every draw in result {
    any at, spare in spares {
      draw.batch == spare.batch.name and draw.amount == amounts[at] > 0
    }
  }

  var draws = List<Draw>()
  for at, amount in amounts {
    invariant every other, spare in spares {
      drawn(draws, spare.batch.name) == if other < at { amounts[other] } else { 0 }
    }

    if amount > 0 { draws.push(Draw { batch: spares[at].batch.name, amount }) }
  }

  draws
}

// Writes each draw as the From column has it. `measure` is the order's.
pub fn draw_texts(draws: [Draw], measure: Measure) -> List<Text> {
  draws.map(draw => "{draw.batch} {measure.format(draw.amount)}")
}
