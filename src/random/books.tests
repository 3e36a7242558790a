// Random books, for the tests in this folder. Each entry is made in a real book and in the plain
// model, and both have to take it or refuse it.
import time { Date }
import ../adding
import ../book { Book }
import ../entries
import ../forecast
import ../measures { Measure }
import ../planning
import ../report { Report }
import ./dice { Dice }
import ./plain { Change, Dated, Form, PlainYard, Promise, Refused, Step, Wood, end_of_time, replay }
import ./reading { rows_of }

pub const first_day = Date { year: 2027, month: 8, day: 1 }  // 29 February is half a year away.

// A real book and a plain one, with the same entries.
pub data Books {
  text: Text = "",
  entries: List<Dated> = [],
  yard: PlainYard = PlainYard {},
  last_day: Date = first_day,
}

// Returns whether the entry was taken, which both books have to agree on.
pub fn Books.enter(edit self, date: Date, step: Step) -> Bool {
  entry = Dated { date, step }
  plain: PlainYard? = replay(@entries + [entry], end_of_time) catch Refused(_) { none }
  added: Text? = adding.add(@text, entry.line()).book catch _ { none }
  longer = "{@text}{entry.line()}\n"
  expect added == plain.map(_ => longer)

  @yard = plain else return false
  @text = longer
  @entries.push(entry)
  @last_day = max(@last_day, date)
  true
}

pub fn random_books(edit dice: Dice) -> Books {
  var books = Books {}
  for form in [Form.stacked, :loose, :bag40, :bag500] {
    if dice.one_in(5) { continue }
    birch = Wood { species: "birch", length: 50 }
    expect books.enter(first_day, :factor(birch, form, dice.factor(form)))
  }

  expect books.enter(first_day, dice.purchase(books.yard))
  for _ in 0..80 {
    days = dice.pick([0, 0, 0, 0, 20, 20, -60])
    date = if days == 0 { books.last_day } else { dice.day(books.last_day, days) }
    _ = books.enter(date, dice.step(books.yard, date))
  }

  books
}

// A random book with more figures and orders at its end, so that its plan has much to share out.
pub fn busy_books(edit dice: Dice) -> Books {
  var books = random_books(edit dice)
  today = books.last_day
  for at in 0..10 {
    form = dice.packing()
    expect books.enter(today, :factor(dice.wood(), form, dice.factor(form)))
    expect books.enter(today, :drying(dice.wood(), dice.pick([0, 1, 2, 6, 6, 12])))
    expect books.enter(today, :order("P{at}", dice.order(dice.day(today, 200))))
  }

  books
}

pub fn measure_of(form: Form) -> Measure { Measure.read(form.name) else panic("that's a measure") }

pub fn Books.promises(self, date: Date) -> List<Promise> {
  forecast.forecasts(Book.parse(@text).yard_on(date), date).map(one => {
    draws = one.draws.map(draw => (draw.batch, draw.amount.units))
    Promise { name: one.name, date: one.date, draws, uncounted: one.gaps.map(gap => gap.batch) }
  })
}

pub fn Books.plan(self, date: Date, loss: Int) -> Report {
  planning.report(Book.parse(@text).yard_on(date), date, loss)
}

pub fn refusal_of(text: Str) -> Text? {
  _ = Book.parse(text).yard_on(end_of_time) catch bad { return bad.message }
  none
}

// Names what's worth trying about an entry.
fn features(step: Step) -> List<Text> {
  match step {
    :factor(_, _, _) => ["factor"]
    :drying(_, _) => ["drying"]
    :own_factor(_, _, _) => ["own factor"]
    :own_drying(_, _) => ["own drying"]
    :buy(_, _, _) => ["buy"]
    :split(_, _, length, change) => ["split {length}cm", "split {shape(change)}"]
    :move(_, change) => ["move {shape(change)}", "from {change.from.name}"]
    :join(_, _) => ["join"]
    :measure(_, _, _, _) => ["measure"]
    :lose(_, part, _) => [if part is :all { "lose all" } else { "lose some" }]
    :order(_, _) => ["order"]
    :deliver(_, sent, _, _) => [if sent is none { "deliver the rest" } else { "deliver some" }]
    :cancel(_) => ["cancel"]
  }
}

fn shape(change: Change) -> Str {
  match (change.taken, change.made) {
    (:amount(_), some(_)) => "some into some"
    (:amount(_), none) => "some"
    (:all, some(_)) => "all into some"
    (:all, none) => "all"
    (:left_out, _) => "into some"
  }
}

// The other tests would still pass if the dice drew little but entries that are refused.
test "the random books have every sort of entry and forecast" {
  set_time_limit(120s)
  var seen = Set<Text>()
  for seed in 0..20 {
    var dice = Dice(u32(seed))
    books = random_books(edit dice)
    for entry in books.entries { seen.extend(features(entry.step)) }
    for at, entry in books.entries {
      :join(from, onto) = entry.step else continue
      yard = replay(books.entries[..at], entry.date)
      if yard.held(from, :bag40) + yard.held(from, :bag500) > 0 { _ = seen.add("join bags") }
      if not yard.batches[from].is_dry(entry.date) { _ = seen.add("join wet wood") }
      if yard.stock(onto) == 0 { _ = seen.add("join into an empty batch") }
    }

    if not books.entries.map(entry => entry.date).is_sorted() { _ = seen.add("backdated") }
    for promise in books.yard.promises(books.last_day) {
      start = max(books.last_day, books.yard.orders[promise.name].wanted_on else books.last_day)
      if promise.date is some(date) and date > start { _ = seen.add("waits") }
      if promise.date is none and promise.draws.size > 0 { _ = seen.add("short") }
      if promise.uncounted.size > 0 { _ = seen.add("not counted") }
      if promise.draws.size > 1 { _ = seen.add("several batches") }
    }

    for one in forecast.forecasts(Book.parse(books.text).yard_on(books.last_day), books.last_day) {
      if one.is_unsure and one.gaps.is_empty() { _ = seen.add("unsure after another") }
    }
  }

  expected = """
    factor, drying, own factor, own drying, buy, measure, lose all, lose some, order, cancel
    split 30cm, split 50cm, from stacked, from loose, from bag40, from bag500
    split some into some, split some, split all into some, split all, split into some
    move some into some, move some, move all into some, move all, move into some
    deliver the rest, deliver some, backdated, waits, short, not counted, several batches
    unsure after another, join, join bags, join wet wood, join into an empty batch
    """
  expect seen.keys().sorted().join(", ")
    == expected.replace("\n", ", ").split_text(", ").list().sorted().join(", ")
}

// The plan's tests would still pass if nearly every order were unknown.
test "the busy books have every sort of plan" {
  set_time_limit(120s)
  var seen = Set<Text>()
  for seed in 0..20 {
    var dice = Dice(u32(seed))
    books = busy_books(edit dice)
    for row in rows_of(books.plan(books.last_day, 0).text) {
      last = row[row.size - 1]
      if books.yard.orders.has(row[0]) {
        _ = seen.add(match (books.yard.batches.has(last.cut(' ').0), last.contains("new wood")) {
          (true, true) => "batches and new wood"
          (true, false) => "batches"
          (false, true) => "new wood"
          (false, false) => last
        })
      } else if row[0] is "birch" | "alder" {
        _ = seen.add(if row.size == 5 { "buy" } else { "{last} to buy" })
      }
    }
  }

  expect seen.keys().sorted().join(", ")
    == "0.000 to buy, batches, batches and new wood, buy, new wood, unknown, unknown to buy"
}
