// The logs that have to be bought for the plan's work.
import time { Date }
import ./batches { Kind }
import ./ledger { Pile }
import ./measures { Solid, from_solid }
import ./work { Logs, Work }
import ./yard { Yard }

pub data Purchase { to_split: Logs, to_buy: Logs, buy_by: Date? }

// `purchase` is none if some length of the species is unknown.
pub data Balance { species: Text, logs: Logs, purchase: Purchase? }

spec fn logs_of(yard: Yard, species: Text) -> Solid {
  yard.logs.entry_list().sum(lot => {
    if lot.value == species { yard.ledger.held(Pile { name: lot.key, measure: :solid }) } else { 0 }
  })
}

spec fn is_unknown(unknown: Set<Kind>, species: Text) -> Bool {
  any kind in unknown.keys() { kind.species == species }
}

spec fn total(work: [Work]) -> Int { work.sum(row => row.logs) }

// I buy just what the logs leave of the work, by the day of the first row that they don't cover.
spec fn is_right(purchase: Purchase, work: [Work], logs: Int) -> Bool {
  purchase.to_split == total(work)
    and purchase.to_buy == max(total(work) - logs, 0)
    and is_first_short(purchase.buy_by, work, logs)
}

spec fn is_first_short(day: Date?, work: [Work], logs: Int) -> Bool {
  if day is none { return are_covered(work, logs) }
  any at, row in work {
    day == row.day and are_covered(work[..at], logs) and total(work[..at + 1]) > logs
  }
}

spec fn are_covered(work: [Work], logs: Int) -> Bool {
  every count in 1..=work.size { total(work[..count]) <= logs }
}

// Returns a line for each species that has work or is unknown, in the order of `kinds`.
pub fn balances(yard: Yard, work: [Work], kinds: [Kind], unknown: Set<Kind>) -> List<Balance> {
  // A species has one line at most, so its logs count once. They're rounded down to a litre.
  claim result.all_distinct(line => line.species)
  claim every line in result { line.logs == logs_of(yard, line.species).units / 10_000 }

  claim every kind in kinds {
    (any line in result { line.species == kind.species })
      == (is_unknown(unknown, kind.species) or any row in work { row.kind.species == kind.species })
  }

  claim every line in result { (line.purchase is none) == is_unknown(unknown, line.species) }

  claim every line in result {
    if line.purchase is some(purchase) {
      is_right(purchase, work.filter(row => row.kind.species == line.species), line.logs)
    }
  }

  stocks = logs_by_species(yard)
  work_by_species = work.group_by(row => row.kind.species)
  unknown_species = Set.of(unknown.keys().map(kind => kind.species))
  listed = Set.of(kinds.map(kind => kind.species))
    .keys()
    .filter(species => work_by_species.has(species) or unknown_species.has(species))

  listed.map(species => {
    logs: Logs = from_solid(stocks.get(species) else 0, :solid, 1).units
    purchase: Purchase? = if unknown_species.has(species) {
      none
    } else {
      purchase_for(work_by_species[species], logs)
    }

    Balance { species, logs, purchase }
  })
}

fn logs_by_species(yard: Yard) -> Map<Text, Solid> {
  claim every species: Text { (result.get(species) else 0) == logs_of(yard, species) }

  var stocks = Map<Text, Solid>()
  for name, species in yard.logs {
    invariant every one: Text {
      (stocks.get(one) else 0) + _rest.entry_list().sum(lot => {
        if lot.value == one { yard.ledger.held(Pile { name: lot.key, measure: :solid }) } else { 0 }
      }) == logs_of(yard, one)
    }

    stocks.get_or_insert(species, 0) += yard.ledger.held(Pile { name, measure: :solid })
  }

  stocks
}

// The rows use up the logs in turn, whatever their length.
fn purchase_for(work: [Work], logs: Logs) -> Purchase {
  claim is_right(result, work, logs)

  var to_split: Logs = 0, buy_by: Date? = none
  for row in work {
    to_split += row.logs
    if buy_by is none and to_split > logs { buy_by = row.day }
  }

  Purchase { to_split, to_buy: max(to_split - logs, 0), buy_by }
}
