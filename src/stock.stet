// The report of what's in the yard, in a measure of the owner's choice.
import time { Date }
import ./batches { Batch, Kind }
import ./ledger { Pile }
import ./measures { Amount, Measure, Solid, from_solid }
import ./missing { missing_drying, missing_factor }
import ./report { Report }
import ./yard { Yard }

// A batch that has wood. `amount` is none if it has no factor for the report's measure.
data Holding { name: Text, kind: Kind, is_dry: Bool, amount: Amount? }

// The dry wood and all the wood, of one kind or of every kind.
data Totals { kind: Kind?, dry: Amount?, all: Amount? }

fn holdings_of(yard: Yard, date: Date, measure: Measure) -> List<Holding> {
  claim result.map(holding => holding.name)
    == yard.batches.by_name.keys().filter(name => yard.ledger.stock(name) > 0)
  claim every holding in result { is_true(holding, yard, date, measure) }

  piles = yard.ledger.piles_by_name()
  var holdings = List<Holding>()
  for name, batch in yard.batches.by_name {
    invariant holdings.map(holding => holding.name)
        + _rest.keys().filter(one => yard.ledger.stock(one) > 0)
      == yard.batches.by_name.keys().filter(one => yard.ledger.stock(one) > 0)
    invariant every holding in holdings { is_true(holding, yard, date, measure) }

    kept = piles.get(name) else continue
    amount = batch.convert(kept.sum(((_, wood)) => wood), measure)
    holdings.push(Holding { name, kind: batch.kind, is_dry: batch.is_dry(date), amount })
  }

  holdings
}

// The amount is all of the batch's wood by its own factor, short of a last litre or bag.
spec fn is_true(holding: Holding, yard: Yard, date: Date, measure: Measure) -> Bool {
  batch = yard.batches.by_name.get(holding.name) else return false
  if holding.kind != batch.kind or holding.is_dry != batch.is_dry(date) { return false }
  factor = batch.factor(measure) else return holding.amount is none
  amount = holding.amount else return false
  over = yard.ledger.stock(holding.name).units - amount.units * factor.units
  0 <= over < measure.step().units * factor.units
}

fn totals_of(holdings: [Holding]) -> List<Totals> {
  // Every kind has a line, and the last line is for all of them.
  claim every holding in holdings {
    any totals in result { totals.kind == holding.kind }
  }

  claim result.last() is some(last) and last.kind is none
  claim every totals in result { are_totals(totals, holdings) }

  groups = holdings.group_by(holding => holding.kind)
  var lines = List<Totals>()
  for kind, group in groups {
    invariant every totals in lines { are_totals(totals, holdings) }
    invariant every holding in holdings {
      _rest.has(holding.kind) or any totals in lines { totals.kind == holding.kind }
    }

    lines.push(add_up(kind, group))
  }

  lines.push(add_up(none, holdings))
  lines
}

spec fn are_totals(totals: Totals, holdings: [Holding]) -> Bool {
  own = holdings.filter(holding => totals.kind is none or totals.kind == holding.kind)
  is_sum(totals.all, own) and is_sum(totals.dry, own.filter(holding => holding.is_dry))
}

// A total that left a batch out would look like the whole stock, so there's none.
spec fn is_sum(total: Amount?, holdings: [Holding]) -> Bool {
  if any holding in holdings { holding.amount is none } { return total is none }
  total is some(sum) and sum == holdings.sum(holding => holding.amount else 0)
}

fn add_up(kind: Kind?, holdings: [Holding]) -> Totals {
  Totals { kind, dry: total(holdings.filter(holding => holding.is_dry)), all: total(holdings) }
}

fn total(holdings: [Holding]) -> Amount? {
  claim is_sum(result, holdings)

  var sum: Amount = 0
  for holding in holdings { sum += try holding.amount }
  sum
}

pub fn report(yard: Yard, date: Date, measure: Measure) -> Report {
  var out = Report {}
  out.say("Stock on {date}, in {unit(measure)}")
  piles = yard.ledger.piles_by_name()
  holdings = holdings_of(yard, date, measure)

  var rows: List<List<Text>> = [["Batch", "Wood", "Split", "Months", "Dry on", "Kept as", "Amount"]]
  for holding in holdings {
    name = holding.name
    batch = yard.batches.by_name[name]
    if holding.amount is none { _ = out.warnings.add(missing_factor(batch, measure)) }
    for (packing, _) in piles[name] {
      if batch.factor(packing) is none { _ = out.warnings.add(missing_factor(batch, packing)) }
    }

    if batch.dry_on() is none { _ = out.warnings.add(missing_drying(batch)) }
    rows.push([
      name,
      "{batch.kind}",
      "{batch.split_on}",
      months_text(batch, date),
      batch.dry_on().map(day => "{day}") else "unknown",
      piles[name].map(((packing, wood)) => pile_text(batch, packing, wood)).join(", "),
      amount_text(holding.amount, measure),
    ])
  }

  if holdings.is_empty() {
    out.say("There's no split wood.")
  } else {
    out.tabulate(rows, [:left, :left, :left, :left, :left, :left, :right])
    out.tabulate(total_rows(holdings, measure), [:left, :right, :right])
  }

  add_logs(edit out, yard)
  out
}

fn unit(measure: Measure) -> Text {
  if measure is :bags(litres) { "bags of {litres} litres" } else { "{measure} m³" }
}

fn months_text(batch: Batch, date: Date) -> Text {
  dried = batch.months_dried(date)
  if batch.figures.drying_months is some(needed) { "{dried} of {needed}" } else { "{dried}" }
}

fn pile_text(batch: Batch, measure: Measure, wood: Solid) -> Text {
  amount = batch.convert(wood, measure) else return "{measure}"
  "{measure.format(amount)} {measure}"
}

fn amount_text(amount: Amount?, measure: Measure) -> Text {
  amount.map(known => measure.format(known)) else "no factor"
}

fn total_rows(holdings: [Holding], measure: Measure) -> List<List<Text>> {
  var rows: List<List<Text>> = [["Wood", "Dry", "Total"]]
  for totals in totals_of(holdings) {
    title = totals.kind.map(kind => "{kind}") else "all"
    rows.push([title, amount_text(totals.dry, measure), amount_text(totals.all, measure)])
  }

  rows
}

// Logs haven't been cut to a length, so no factor applies to them.
fn add_logs(edit out: Report, yard: Yard) {
  var rows: List<List<Text>> = [["Logs", "Species", "Solid m³"]]
  for name, species in yard.logs {
    wood = yard.ledger.held(Pile { name, measure: :solid })
    if wood > 0 { rows.push([name, species, "{from_solid(wood, :solid, 1)}"]) }
  }

  if rows.size > 1 { out.tabulate(rows, [:left, :left, :right]) }
}
