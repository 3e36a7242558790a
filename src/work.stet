// The logs that have to be split for the plan's new wood.
import time { Date }
import ./batches { Kind }
import ./sharing { NewWood }

// The percentage of the logs that's lost in splitting.
pub type Loss = Int where 0 <= it <= 99

// Solid litres of logs. Nothing limits the orders' total, so it may be too much for a Solid.
pub type Logs = i128

pub data Work { day: Date, kind: Kind, logs: Logs }

// Returns a row for each day and kind. Rows go by day, and then in the order of `kinds`.
pub fn work_for(needs: [NewWood], kinds: [Kind], loss: Loss) -> List<Work> {
  var rows = needs.group_by(need => (need.split_by, need.kind)).map((key, group) => {
    Work { day: key.0, kind: key.1, logs: logs_for(group, loss) }
  })

  var turns = Map<Kind, Int>()
  for at, kind in kinds { _ = turns.get_or_insert(kind, at) }
  rows.sort_by(row => (row.day, turns[row.kind]))
  rows
}

// Returns the fewest tenths of a cubic metre of logs that yield all this wood.
fn logs_for(needs: [NewWood], loss: Loss) -> Logs {
  // A tenth is a million of a Solid's units.
  yield_of_tenth = 10_000 * (100 - loss)
  wood = needs.sum(need => i128(need.wood.units))
  tenths = wood.div_round(yield_of_tenth, :ceiling) else never
  tenths * 100
}

// Writes cubic metres, with three decimals.
pub fn logs_text(logs: Logs) -> Text { "{logs / 1000}.{Int(logs % 1000).zero_pad(3)}" }
