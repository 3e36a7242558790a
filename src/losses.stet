// The report of every loss, and of how the wood that was bought adds up.
import time { Date }
import ./ledger { Difference, Ledger }
import ./measures { Solid, solid_text }
import ./report { Report }

pub fn report(ledger: Ledger, date: Date) -> Report {
  var out = Report {}
  out.say("Losses up to {date}, in solid m³")
  if ledger.losses.is_empty() {
    out.say("There are no losses.")
  } else {
    add_lines(edit out, ledger.losses, "Lost", "UNEXPLAINED")
  }

  add_balance(edit out, ledger)
  if not ledger.surpluses.is_empty() {
    out.say("Measured above the book, and not added to the stock:")
    add_lines(edit out, ledger.surpluses, "Over", "")
  }

  out
}

fn add_lines(edit out: Report, lines: [Difference], title: Str, no_reason: Str) {
  volumes = column(lines.map(line => line.wood))
  var rows: List<List<Text>> = [["Date", "From", "How", title, "Reason"]]
  for index, line in lines {
    rows.push([
      "{line.occasion.date}",
      "{line.pile.name} {line.pile.measure}",
      line.occasion.activity.text,
      volumes[index],
      line.occasion.reason else no_reason,
    ])
  }

  out.tabulate(rows, [:left, :left, :left, :right, :left])
}

fn balance(ledger: Ledger) -> List<(Str, Solid)> {
  claim result.size == 5
  claim result[0] == ("In the yard", ledger.in_yard())
  claim result[1] == ("Delivered", ledger.delivered)

  // A loss is unexplained just when the owner gave no reason for it.
  claim result[2].0 == "Explained losses" and result[3].0 == "Unexplained losses"
  claim result[3].1
    == ledger.losses.sum(loss => if loss.occasion.reason is none { loss.wood } else { 0 })

  // The first four add up to the last, so no loss is left out or counted twice.
  claim result[4] == ("Bought", ledger.bought)
  claim result[0].1 + result[1].1 + result[2].1 + result[3].1 == result[4].1

  explained = ledger.losses.filter(loss => loss.occasion.reason is not none)
  unexplained = ledger.losses.filter(loss => loss.occasion.reason is none)
  [
    ("In the yard", ledger.in_yard()),
    ("Delivered", ledger.delivered),
    ("Explained losses", explained.sum(loss => loss.wood)),
    ("Unexplained losses", unexplained.sum(loss => loss.wood)),
    ("Bought", ledger.bought),
  ]
}

fn add_balance(edit out: Report, ledger: Ledger) {
  lines = balance(ledger)
  volumes = column(lines.map(line => line.1))
  var rows = List<List<Text>>()
  for index, (title, _) in lines { rows.push([title, volumes[index]]) }
  out.tabulate(rows, [:left, :right])
}

// Nothing is rounded, so that the smallest loss shows and the balance adds up as it's printed.
// Zeros are added to line up the decimal points.
fn column(volumes: [Solid]) -> List<Text> {
  texts = volumes.map(wood => solid_text(wood))
  most = texts.map(text => decimals(text)).max() else return []
  texts.map(text => text + "0".repeat(most - decimals(text)))
}

fn decimals(number: Str) -> Size { (number.cut('.').1 else "").size }
