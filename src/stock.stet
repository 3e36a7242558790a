// The report of what's in the yard, in a measure of the owner's choice.
import time { Date }
import ./batches { Batch, Kind }
import ./ledger { Pile }
import ./measures { Amount, Measure, Solid, from_solid }
import ./report { Report }
import ./yard { Yard, missing_drying, missing_factor }

// `amount` is none if the batch has no factor for the report's measure.
data Holding { kind: Kind, is_dry: Bool, amount: Amount? }

pub fn report(yard: Yard, date: Date, measure: Measure) -> Report {
  var out = Report {}
  out.say("Stock on {date}, in {unit(measure)}")
  piles = yard.ledger.piles_by_name()

  var holdings = List<Holding>()
  var rows: List<List<Text>> = [["Batch", "Wood", "Split", "Months", "Dry on", "Kept as", "Amount"]]
  for name, batch in yard.batches.by_name {
    kept = piles.get(name) else continue
    amount = batch.convert(kept.sum(((_, wood)) => wood), measure)
    if amount is none { _ = out.gaps.add(missing_factor(batch, measure)) }
    if batch.dry_on() is none { _ = out.gaps.add(missing_drying(batch)) }
    holdings.push(Holding { kind: batch.kind, is_dry: batch.is_dry(date), amount })
    rows.push([
      name,
      "{batch.kind}",
      "{batch.split_on}",
      months_text(batch, date),
      batch.dry_on().map(day => "{day}") else "unknown",
      kept.map(((packing, wood)) => pile_text(batch, packing, wood)).join(", "),
      amount.map(known => measure.figure(known)) else "no factor",
    ])
  }

  if holdings.is_empty() {
    out.say("There's no split wood.")
  } else {
    out.tabulate(rows, [:left, :left, :left, :left, :left, :left, :right])
    out.tabulate(totals(holdings, measure), [:left, :right, :right])
  }

  add_logs(edit out, yard)
  out
}

fn unit(measure: Measure) -> Text {
  if measure is :bags(litres) { "bags of {litres} litres" } else { "{measure} m³" }
}

fn months_text(batch: Batch, date: Date) -> Text {
  dried = batch.months_dried(date)
  if batch.figures.drying_months is some(needed) { "{dried} of {needed}" } else { "{dried}" }
}

fn pile_text(batch: Batch, measure: Measure, wood: Solid) -> Text {
  amount = batch.convert(wood, measure) else return "{measure}"
  "{measure.figure(amount)} {measure}"
}

fn totals(holdings: [Holding], measure: Measure) -> List<List<Text>> {
  var rows: List<List<Text>> = [["Wood", "Dry", "Total"]]
  for kind, group in holdings.group_by(holding => holding.kind) {
    rows.push(total_row("{kind}", group, measure))
  }

  rows.push(total_row("all", holdings, measure))
  rows
}

fn total_row(title: Str, holdings: [Holding], measure: Measure) -> List<Text> {
  dry = holdings.filter(holding => holding.is_dry)
  [title, total_text(dry, measure), total_text(holdings, measure)]
}

// A total that left a batch out would look like the whole stock, so there's none.
fn total_text(holdings: [Holding], measure: Measure) -> Text {
  var total: Amount = 0
  for holding in holdings { total += holding.amount else return "no factor" }
  measure.figure(total)
}

// Logs haven't been cut to a length, so no factor applies to them.
fn add_logs(edit out: Report, yard: Yard) {
  var rows: List<List<Text>> = [["Logs", "Species", "Solid m³"]]
  for name, species in yard.logs {
    wood = yard.ledger.held(Pile { name, measure: :solid })
    if wood > 0 { rows.push([name, species, "{from_solid(wood, :solid, 1)}"]) }
  }

  if rows.size > 1 { out.tabulate(rows, [:left, :left, :right]) }
}
