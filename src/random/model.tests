// Compares random books with the plain model, and expects the same piles, losses, promises and
// printed reports. The refusals are compared as each book is made, in books.tests.
import time { Date }
import ../book { Book }
import ../forecast
import ../ledger { Difference, Pile }
import ../losses
import ../report { Report }
import ../stock
import ./books { Books, busy_books, measure_of, random_books }
import ./dice { Dice }
import ./plain { Form, PlainLoss, replay }
import ./plain_plan
import ./printout { Printout }
import ./reading { rows_of }

fn plain_loss(loss: Difference) -> PlainLoss {
  PlainLoss {
    date: loss.occasion.date,
    name: loss.pile.name,
    form: Form.from_name("{loss.pile.measure}") else panic("that's a form"),
    how: loss.occasion.activity.text,
    wood: loss.wood.units,
    reason: loss.occasion.reason,
  }
}

fn Books.compare(self, date: Date) {
  (real, plain) = (Book.parse(@text).yard_on(date), replay(@entries, date))
  for name in plain.logs.keys() + plain.batches.keys() {
    for form in Form.all {
      expect real.ledger.held(Pile { name, measure: measure_of(form) }).units
        == plain.held(name, form)
    }
  }

  expect real.ledger.losses.map(plain_loss) == plain.losses

  expect @promises(date) == plain.promises(date)

  expect_report(forecast.report(real, date), printout.orders(plain, date))
  expect_report(losses.report(real.ledger, date), printout.losses(plain, date))
  for form in Form.all {
    expect_report(stock.report(real, date, measure_of(form)), printout.stock(plain, date, form))
  }
}

fn expect_report(report: Report, expected: Printout) {
  expect rows_of(report.text) == expected.rows
  lacking = report.warnings.map(warning => Text(warning.cut_text(" by this date").0))
  expect Set.of(lacking) == expected.lacking
}

test "the yard agrees with a plain model" (seed: u32) {
  set_time_limit(120s)
  var dice = Dice(seed)
  books = random_books(edit dice)
  for days in [-100, 0, 200] { books.compare(dice.day(books.last_day, days)) }
}

test "the plan agrees with a plain model" (seed: u32) {
  set_time_limit(120s)
  var dice = Dice(seed)
  books = busy_books(edit dice)
  for days in [-100, 0, 200] {
    (date, loss) = (dice.day(books.last_day, days), dice.pick([0, 0, 7, 50, 99]))
    expect_report(books.plan(date, loss), plain_plan.plan(replay(books.entries, date), date, loss))
  }
}
