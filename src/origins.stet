// When joined wood may count as dry.
//
// Joined wood counts as dry when its new batch does. So two entries could let an order for dry wood
// get it wet: the join itself, and drying months that the batch is given later. Both are checked
// here. For the second, each batch keeps a list of where its wood came from.
import time { Date }
import ./batches { Batch, Months, SplitDate }
import ./effects
import ./entries { Join }
import ./ledger { Ledger }
import ./missing { missing_drying }
import ./words { mistake }

// The wood of one splitting, in whichever batch it is now.
pub data Origin {
  split_on: SplitDate,
  // The day on which this wood is really dry. It's noted once, when the wood first leaves a batch
  // that has drying months, and is that batch's dry day.
  dry_on: Date? = none,
}

pub type Origins {
  // What's gone into each batch since it was last empty. The book can't tell which of it has left.
  pub readonly by_batch: Map<Text, List<Origin>> = Map(),
}

pub fn Origins.new() -> Origins { Origins {} }

pub fn Origins.start(edit self, batch: Str, split_on: SplitDate) {
  @by_batch[batch] = [Origin { split_on }]
}

// Refuses a join if the source's wood would count as dry in the target while it's still wet.
pub fn check_dries_in_time(source: Batch, target: Batch, date: Date) {
  if source.is_dry(date) { return }
  match (source.dry_on(), target.dry_on()) {
    (some(dry_on), some(counted_on)) => if dry_on > counted_on {
      fail mistake(
        "{source.name} isn't dry until {dry_on}, but in {target.name} it would count as dry sooner. "
          + "Join the drier batch into the wetter one, or wait until then"
      )
    }
    // Both will get the first drying months that are entered for their kind.
    (none, none) if source.split_on <= target.split_on => {}
    (none, _) => fail mistake(missing_drying(source))
    (_, none) => fail mistake(missing_drying(target))
  }
}

// Follows the wood of a join. `dry_on` is the source's, and `ledger` has to be as it was before the
// wood was moved.
pub fn Origins.hand_over(edit self, join: Join, dry_on: Date?, ledger: Ledger) {
  moved =
    @by_batch[join.source].map(origin => Origin { ..origin, dry_on: origin.dry_on else dry_on })
  @by_batch[join.source] = []
  if not ledger.has_wood(join.target) { @by_batch[join.target].clear() }
  @by_batch[join.target].append(moved)
}

// Refuses months by which younger wood in the batch would count as dry while it's still wet. They
// count from the batch's own day of splitting, so they say nothing of that wood.
pub fn Origins.check_own_months(self, batch: Batch, months: Months, date: Date, ledger: Ledger) {
  claim fails == effects.hurries_younger_wood(self, ledger, batch, months, date)

  younger = @by_batch[batch.name].filter(origin => origin.split_on > batch.split_on)
  dry_on = younger.filter_map(origin => origin.dry_on).max() else return
  counted_on = batch.split_on.plus_months(months) else panic("that's before the calendar ends")
  if dry_on > date and dry_on > counted_on and ledger.has_wood(batch.name) {
    fail mistake(
      "{batch.name} has taken in wood that was split later and isn't dry until {dry_on}, "
        + "but these months would count it as dry sooner"
    )
  }
}
