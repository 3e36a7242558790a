// The logs that have to be split for the plan's new wood.
import time { Date }
import ./batches { Kind }
import ./sharing { NewWood }

// The percentage of the logs that's lost in splitting.
pub type Loss = Int where 0 <= it <= 99

// Solid litres of logs. Nothing limits the orders' total, so it may be too much for a Solid.
pub type Logs = i128

pub data Work { day: Date, kind: Kind, logs: Logs }

// These logs yield all that new wood after the loss, and a tenth of a cubic metre less wouldn't.
spec fn is_just_enough(logs: Int, needs: [NewWood], loss: Loss) -> Bool {
  wood = needs.sum(need => need.wood.units)
  logs % 100 == 0
    and (logs - 100) * 10_000 * (100 - loss) < wood * 100 <= logs * 10_000 * (100 - loss)
}

spec fn is_for(row: Work, need: NewWood) -> Bool {
  row.day == need.split_by and row.kind == need.kind
}

// Returns a row for each day and kind. Rows go by day, and then in the order of `kinds`.
pub fn work_for(needs: [NewWood], kinds: [Kind], loss: Loss) -> List<Work> {
  // All new wood has a row, and just one. No row is for nothing.
  claim every need in needs {
    any row in result { is_for(row, need) }
  }

  claim result.all_distinct(row => (row.day, row.kind))
  claim every row in result {
    any need in needs { is_for(row, need) }
  }

  claim every row in result {
    is_just_enough(row.logs, needs.filter(need => is_for(row, need)), loss)
  }

  claim every at in 1..result.size { result[at - 1].day <= result[at].day }

  groups = needs.group_by(need => (need.split_by, need.kind))
  var rows = groups.map((key, group) => {
    Work { day: key.0, kind: key.1, logs: logs_for(group, loss) }
  })

  prove every row in rows {
    identical(needs.filter(need => is_for(row, need)), groups[(row.day, row.kind)])
  }

  prove every row in rows {
    is_just_enough(row.logs, needs.filter(need => is_for(row, need)), loss)
  }

  var turns = Map<Kind, Int>()
  for at, kind in kinds { _ = turns.get_or_insert(kind, at) }
  rows.sort_by(row => (row.day, turns[row.kind]))
  rows
}

// Returns the fewest tenths of a cubic metre of logs that yield all this wood.
fn logs_for(needs: [NewWood], loss: Loss) -> Logs {
  claim is_just_enough(result, needs, loss)

  // A tenth is a million of a Solid's units.
  yield_of_tenth = 10_000 * (100 - loss)
  wood = needs.sum(need => i128(need.wood.units))
  tenths = wood.div_round(yield_of_tenth, :ceiling) else never
  tenths * 100
}

// Writes cubic metres, with three decimals.
pub fn logs_text(logs: Logs) -> Text { "{logs / 1000}.{Int(logs % 1000).zero_pad(3)}" }
