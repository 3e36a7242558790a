// What the owner is told of missing factors and drying months, on random books. These tests don't
// rest on the model: the figures are entered, to see what changes.
import time { Date }
import ../adding
import ../book { Book }
import ../forecast
import ../losses
import ../planning
import ../report { Report }
import ../stock
import ../yard { Yard }
import ./books { Books, measure_of, random_books, refusal_of }
import ./dice { Dice }
import ./plain { Dated, Form, Step, end_of_time }
import ./reading { earliest_column }

// A report that says nothing about a missing factor mustn't have needed it.
fn Books.expect_told(self, make: fn(Yard, Date) -> Report) {
  yard = Book.parse(@text).yard_on(@last_day)
  report = make(yard, @last_day)
  var text = @text
  for name, batch in yard.batches.by_name {
    for form in Form.all {
      is_told =
        report.warnings.any(warning => warning.starts_with("{name} has no {form.name} factor"))
      if batch.factor(measure_of(form)) is none and not is_told {
        text.add("{@last_day} factor {name} {form.name} 0.03\n")
      }
    }
  }

  expect make(Book.parse(text).yard_on(@last_day), @last_day).text == report.text
}

test "a report names every missing factor that would change it" (seed: u32) {
  set_time_limit(120s)
  var dice = Dice(seed)
  books = random_books(edit dice)
  books.expect_told(forecast.report)
  books.expect_told((yard, date) => planning.report(yard, date, 0))
  books.expect_told((yard, date) => losses.report(yard.ledger, date))
  for form in Form.all {
    books.expect_told((yard, date) => stock.report(yard, date, measure_of(form)))
  }
}

test "a date or a shortfall that isn't unsure stays as missing factors are entered" (seed: u32) {
  set_time_limit(120s)
  var dice = Dice(seed)
  books = random_books(edit dice)
  today = books.last_day
  var text = books.text, told = earliest_column(text, today)
  for name, batch in books.yard.batches {
    for form in Form.all.filter(form => batch.factor(form) is none) {
      factor = dice.factor(form)
      step = dice.pick([Step.own_factor(name, form, factor), :factor(batch.wood, form, factor)])

      // The factor of a species and length may have reached this batch by now.
      had = Book.parse(text).yard_on(today).batches.by_name[name].factor(measure_of(form))
      if had is not none { continue }

      text.add("{Dated { date: dice.pick([batch.split_on, today]), step }.line()}\n")
      now = earliest_column(text, today)
      for order, earliest in told {
        if earliest != "unknown" and not earliest.ends_with(" unsure") {
          expect now[order] == earliest
        }
      }

      told = now
    }
  }
}

// Returns the book after the owner has typed what a message tells him to, long after its entries.
fn as_advised(text: Str, message: Str) -> Text? {
  advice = try message.cut_text("Enter: ").1
  entry = advice.replace("FACTOR", "0.03").replace("N months", "6 months")
  "{text}{adding.dated(entry, () => end_of_time)}\n"
}

fn warnings_of(text: Str, date: Date) -> Set<Text> {
  yard = Book.parse(text).yard_on(date)
  stock.report(yard, date, :bags(40)).warnings
    .union(forecast.report(yard, date).warnings)
    .union(planning.report(yard, date, 0).warnings)
}

test "a missing figure that's entered as advised isn't asked for again" (seed: u32) {
  set_time_limit(120s)
  var dice = Dice(seed)
  books = random_books(edit dice)
  date = dice.day(books.last_day, -60)
  for warning in warnings_of(books.text, date) {
    mended = as_advised(books.text, warning) else panic("every warning has advice")
    expect not warnings_of(mended, date).has(warning)
  }

  for _ in 0..40 {
    text = "{books.text}{Dated { date, step: dice.step(books.yard, date) }.line()}\n"
    refusal = refusal_of(text) else continue
    if as_advised(text, refusal) is some(mended) { expect refusal_of(mended) != refusal }
  }
}
