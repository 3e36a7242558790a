// The logs that have to be bought for the plan's work.
import time { Date }
import ./batches { Kind }
import ./ledger { Pile }
import ./measures { Solid, from_solid }
import ./work { Logs, Work }
import ./yard { Yard }

pub data Purchase { to_split: Logs, to_buy: Logs, buy_by: Date? }

// `purchase` is none if some length of the species is unknown.
pub data Balance { species: Text, logs: Logs, purchase: Purchase? }

// Returns a line for each species that has work or is unknown, in the order of `kinds`.
pub fn balances(yard: Yard, work: [Work], kinds: [Kind], unknown: Set<Kind>) -> List<Balance> {
  stocks = logs_by_species(yard)
  work_by_species = work.group_by(row => row.kind.species)
  unknown_species = Set.of(unknown.keys().map(kind => kind.species))
  listed = Set.of(kinds.map(kind => kind.species))
    .keys()
    .filter(species => work_by_species.has(species) or unknown_species.has(species))

  listed.map(species => {
    logs: Logs = from_solid(stocks.get(species) else 0, :solid, 1).units
    purchase: Purchase? = if unknown_species.has(species) {
      none
    } else {
      purchase_for(work_by_species[species], logs)
    }

    Balance { species, logs, purchase }
  })
}

fn logs_by_species(yard: Yard) -> Map<Text, Solid> {
  var stocks = Map<Text, Solid>()
  for name, species in yard.logs {
    stocks.get_or_insert(species, 0) += yard.ledger.held(Pile { name, measure: :solid })
  }

  stocks
}

// The rows use up the logs in turn, whatever their length.
fn purchase_for(work: [Work], logs: Logs) -> Purchase {
  var to_split: Logs = 0, buy_by: Date? = none
  for row in work {
    to_split += row.logs
    if buy_by is none and to_split > logs { buy_by = row.day }
  }

  Purchase { to_split, to_buy: max(to_split - logs, 0), buy_by }
}
