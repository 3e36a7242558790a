// Makes random entries in a real book and in the plain model, and expects the same refusals, piles,
// losses, promises and printed reports.
import time { Date }
import ../adding
import ../book { Book }
import ../entries
import ../forecast
import ../ledger { Difference, Pile }
import ../losses
import ../planning
import ../report { Report }
import ../stock
import ../words { Mistake }
import ../yard { Yard }
import ./books { Books, busy_books, first_day, measure_of, random_books, refusal_of }
import ./dice { Dice }
import ./plain { Change, Dated, Form, PlainLoss, PlainYard, Step, decimal, end_of_time, replay }
import ./plain_plan
import ./printout { Printout }
import ./reading { earliest_column, litres_of, rows_of, shown_as, table_of }

fn plain_loss(loss: Difference) -> PlainLoss {
  PlainLoss {
    date: loss.occasion.date,
    name: loss.pile.name,
    form: Form.from_name("{loss.pile.measure}") else panic("that's a form"),
    how: loss.occasion.activity.text,
    wood: loss.wood.units,
    reason: loss.occasion.reason,
  }
}

fn Books.compare(self, date: Date) {
  (real, plain) = (Book.parse(@text).yard_on(date), replay(@entries, date))
  for name in plain.logs.keys() + plain.batches.keys() {
    for form in Form.all {
      expect real.ledger.held(Pile { name, measure: measure_of(form) }).units
        == plain.held(name, form)
    }
  }

  expect real.ledger.losses.map(plain_loss) == plain.losses

  expect @promises(date) == plain.promises(date)

  expect_report(forecast.report(real, date), printout.orders(plain, date))
  expect_report(losses.report(real.ledger, date), printout.losses(plain, date))
  for form in Form.all {
    expect_report(stock.report(real, date, measure_of(form)), printout.stock(plain, date, form))
  }
}

fn expect_report(report: Report, expected: Printout) {
  expect rows_of(report.text) == expected.rows
  expect Set.of(report.gaps.map(gap => Text(gap.cut_text(" by this date").0))) == expected.lacking
}

test "the yard agrees with a plain model" (seed: u32) {
  set_time_limit(120s)
  var dice = Dice(seed)
  books = random_books(edit dice)
  for days in [-100, 0, 200] { books.compare(dice.day(books.last_day, days)) }
}

// Returns the book after all of its split wood has been restacked.
fn Books.restacked(self) -> Text {
  var text = @text
  for (name, form), wood in @yard.piles {
    if wood > 0 and form is not :solid | :stacked {
      text.add("{@last_day} move {name} all {form.name} into stacked\n")
    }
  }

  text
}

// This doesn't rest on the model's idea of a forecast: the book itself judges the deliveries.
test "every order that has a date can be delivered on it, all together" (seed: u32) {
  set_time_limit(120s)
  var dice = Dice(seed)
  books = random_books(edit dice)
  (yard, promises) = (books.yard, books.promises(books.last_day))

  var text = books.restacked()
  for promise in promises {
    date = promise.date else continue
    for (batch, amount) in promise.draws {
      sent = yard.orders[promise.name].form.quantity(amount)
      text.add("{date} deliver {promise.name} {sent} from {batch} stacked\n")
    }
  }

  expect Book.parse(text).yard_on(end_of_time).orders.filter((_, order) => order.due > 0).keys()
    == promises.filter(promise => promise.date is none).map(promise => promise.name)
}

// This doesn't rest on the model's idea of the order of entries: each book is compared with itself.
test "an entry that isn't backdated rewrites no batch's figures and no earlier loss" (seed: u32) {
  set_time_limit(120s)
  var dice = Dice(seed), text = "", before = Book.parse("").yard_on(end_of_time)
  for entry in random_books(edit dice).entries.sorted_by(one => one.date) {
    text.add("{entry.line()}\n")
    after = Book.parse(text).yard_on(end_of_time)
    expect after.ledger.losses.first_items(before.ledger.losses.size) == before.ledger.losses
    for name, batch in before.batches.by_name {
      if entry.step is :own_factor(own, _, _) | :own_drying(own, _) and own == name { continue }
      (had, has) = (batch.figures, after.batches.by_name[name].figures)
      expect had.factors.all((measure, factor) => has.factors.get(measure) == factor)
      expect had.drying_months is none or has.drying_months == had.drying_months
    }

    before = after
  }
}

fn dry_wood(yard: Yard, date: Date) -> Int {
  dry = yard.ledger.piles_by_name().filter((name, _) => {
    yard.batches.by_name.get(name) is some(batch) and batch.is_dry(date)
  })

  dry.values().sum(piles => piles.sum(((_, wood)) => wood.units))
}

// This doesn't rest on the rule for joining: the book is compared with and without the join.
test "a join makes no more wood dry on any day, whatever months were missing" (seed: u32) {
  set_time_limit(120s)
  var dice = Dice(seed)
  books = random_books(edit dice)
  today = books.last_day
  for name, batch in books.yard.batches {
    join = "{today} join {name} into {dice.pick(books.yard.batches.keys())}\n"
    later = "{dice.day(today, 60)} drying {batch.wood.text()} {dice.pick([0, 3, 14])} months\n"
    if refusal_of(books.text + join) is not none { continue }
    apart = Book.parse(books.text + later).yard_on(end_of_time)
    joined = Book.parse(books.text + join + later).yard_on(end_of_time)
    expect joined.ledger.in_yard() == apart.ledger.in_yard()
    for _, one in joined.batches.by_name {
      day = max(one.dry_on() else today, today)
      expect dry_wood(joined, day) <= dry_wood(apart, day)
    }
  }
}

// An entry for a yard of small batches of one kind, which are often joined or given other months.
fn mixing_step(edit dice: Dice, yard: PlainYard) -> Step {
  (names, months) = (yard.batches.keys(), dice.pick([0, 2, 3, 4, 6, 6, 12, 18]))
  stocked = names.filter(name => yard.stock(name) > 0)
  if stocked.size < 2 or (stocked.size < 4 and dice.one_in(3)) {
    change = Change { taken: :amount(1000), from: :solid, made: none, onto: :loose, reason: none }
    return :split("L", "B{names.size}", 50, change)
  }

  name = dice.pick(if dice.one_in(4) { names } else { stocked })
  if dice.one_in(12) { return :drying(yard.batches[name].wood, months) }
  if dice.one_in(12) { return :lose(name, :all, :loose) }
  if dice.one_in(2) { :own_drying(name, months) } else { :join(dice.pick(stocked), name) }
}

// The first day from this one on which a batch counts as dry.
fn dry_from(yard: Yard, name: Str, date: Date) -> Date {
  max(yard.batches.by_name[name].dry_on() else end_of_time, date)
}

// This doesn't rest on the rules for refusing: the wood of each splitting is followed through the
// book, under the name of its first batch.
test "no entry makes joined wood dry early by months from before it was split" (seed: u32) {
  set_time_limit(120s)
  var dice = Dice(seed), books = Books {}, before = Yard.new()
  var kept_in = Map<Text, Text>(), really_dry = Map<Text, Date>()
  expect books.enter(first_day, :buy("L", "birch", 100_000))
  for _ in 0..100 {
    date = if dice.one_in(4) { dice.day(books.last_day, 20) } else { books.last_day }
    step = mixing_step(edit dice, books.yard)
    if not books.enter(date, step) { continue }
    after = Book.parse(books.text).yard_on(date)
    if step is :split(_, name, _, _) { kept_in[name] = name }
    if step is :lose(name, _, _) { kept_in.retain((_, batch) => batch != name) }
    for wood, edit batch in kept_in {
      had = before.batches.by_name.get(batch) else continue
      if step is :join(from, onto) and from == batch {
        if had.dry_on() is some(day) { _ = really_dry.get_or_insert(wood, day) }
        batch = onto
      }

      if after.batches.by_name[batch].split_on < after.batches.by_name[wood].split_on {
        expect dry_from(after, batch, date)
          >= min(dry_from(before, had.name, date), really_dry[wood])
      }
    }

    before = after
  }
}

// This doesn't rest on the model: what `add` says is compared with `stock` before and after it.
test "add tells of a batch's own factor just when it changes an amount in stock" (seed: u32) {
  set_time_limit(120s)
  var dice = Dice(seed)
  books = random_books(edit dice)
  for name, batch in books.yard.batches {
    for form in [Form.stacked, :loose, :bag40, :bag500] {
      date = dice.pick([batch.split_on, dice.day(batch.split_on, 60), books.last_day])
      line = Dated { date, step: :own_factor(name, form, dice.factor(form)) }.line()
      added = adding.add(books.text, line) catch _ { continue }
      told = match (
        shown_as(books.text, date, name, form),
        shown_as(added.book, date, name, form),
      ) {
        (some(was), some(now)) if was != now =>
          "{name}'s {was} now count as {now}. If you measured that wood, measure it again\n"
        else => ""
      }

      expect added.receipt == "Added line {books.entries.size + 1}: {line}\n{told}"
    }
  }
}

// A report that says nothing about a missing factor mustn't have needed it.
fn Books.expect_told(self, make: fn(Yard, Date) -> Report) {
  yard = Book.parse(@text).yard_on(@last_day)
  report = make(yard, @last_day)
  var text = @text
  for name, batch in yard.batches.by_name {
    for form in Form.all {
      is_told = report.gaps.any(gap => gap.starts_with("{name} has no {form.name} factor"))
      if batch.factor(measure_of(form)) is none and not is_told {
        text.add("{@last_day} factor {name} {form.name} 0.03\n")
      }
    }
  }

  expect make(Book.parse(text).yard_on(@last_day), @last_day).text == report.text
}

test "a report names every missing factor that would change it" (seed: u32) {
  set_time_limit(120s)
  var dice = Dice(seed)
  books = random_books(edit dice)
  books.expect_told(forecast.report)
  books.expect_told((yard, date) => planning.report(yard, date, 0))
  books.expect_told((yard, date) => losses.report(yard.ledger, date))
  for form in Form.all {
    books.expect_told((yard, date) => stock.report(yard, date, measure_of(form)))
  }
}

// This doesn't rest on the rule for the mark: the factors are entered, to see what moves.
test "a date or a shortfall that isn't unsure stays as missing factors are entered" (seed: u32) {
  set_time_limit(120s)
  var dice = Dice(seed)
  books = random_books(edit dice)
  today = books.last_day
  var text = books.text, told = earliest_column(text, today)
  for name, batch in books.yard.batches {
    for form in Form.all.filter(form => batch.factor(form) is none) {
      factor = dice.factor(form)
      step = dice.pick([Step.own_factor(name, form, factor), :factor(batch.wood, form, factor)])

      // The factor of a species and length may have reached this batch by now.
      had = Book.parse(text).yard_on(today).batches.by_name[name].factor(measure_of(form))
      if had is not none { continue }

      text.add("{Dated { date: dice.pick([batch.split_on, today]), step }.line()}\n")
      now = earliest_column(text, today)
      for order, earliest in told {
        if earliest != "unknown" and not earliest.ends_with(" unsure") {
          expect now[order] == earliest
        }
      }

      told = now
    }
  }
}

// Returns the book after the owner has typed what a message tells him to, long after its entries.
fn as_advised(text: Str, message: Str) -> Text? {
  advice = try message.cut_text("Enter: ").1
  entry = advice.replace("FACTOR", "0.03").replace("N months", "6 months")
  "{text}{adding.dated(entry, () => end_of_time)}\n"
}

fn warnings_of(text: Str, date: Date) -> Set<Text> {
  yard = Book.parse(text).yard_on(date)
  stock.report(yard, date, :bags(40)).gaps
    .union(forecast.report(yard, date).gaps)
    .union(planning.report(yard, date, 0).gaps)
}

test "a missing figure that's entered as advised isn't asked for again" (seed: u32) {
  set_time_limit(120s)
  var dice = Dice(seed)
  books = random_books(edit dice)
  date = dice.day(books.last_day, -60)
  for warning in warnings_of(books.text, date) {
    mended = as_advised(books.text, warning) else panic("every warning has advice")
    expect not warnings_of(mended, date).has(warning)
  }

  for _ in 0..40 {
    text = "{books.text}{Dated { date, step: dice.step(books.yard, date) }.line()}\n"
    refusal = refusal_of(text) else continue
    if as_advised(text, refusal) is some(mended) { expect refusal_of(mended) != refusal }
  }
}

// Each amount of each entry is written as the sides of one or two piles of just that size.
test "sides stand for any amount, unless it's solid volume" (seed: u32) {
  set_time_limit(120s)
  var dice = Dice(seed)
  for entry in random_books(edit dice).entries {
    line = entry.line()
    parts = line.words().map(word => Text(word))
    for at in 2..parts.size - 1 {
      form = Form.from_name(parts[at + 1]) else continue
      if not parts[at].bytes.all(byte => byte.is_digit() or byte == '.') { continue }

      var with_sides = copy parts
      with_sides[at] = dice.pick(["{parts[at]}x2x0.5", "1x{parts[at]}x0,5+0.5x1x{parts[at]}"])
      if form == :solid {
        expect entries.parse(with_sides.join(" ")) fails Mistake { .. }
      } else {
        expect entries.parse(with_sides.join(" ")) == entries.parse(line)
      }
    }
  }
}

test "the plan agrees with a plain model" (seed: u32) {
  set_time_limit(120s)
  var dice = Dice(seed)
  books = busy_books(edit dice)
  for days in [-100, 0, 200] {
    (date, loss) = (dice.day(books.last_day, days), dice.pick([0, 0, 7, 50, 99]))
    expect_report(books.plan(date, loss), plain_plan.plan(replay(books.entries, date), date, loss))
  }
}

// This doesn't rest on the model: the owner does as the printed plan says, and the book judges it.
test "after the plan's work, every order can be delivered in full on its Ready day" (seed: u32) {
  set_time_limit(120s)
  var dice = Dice(seed)
  books = busy_books(edit dice)
  (today, loss) = (books.last_day, dice.pick([0, 0, 7, 50, 99]))
  plan = books.plan(today, loss).text

  var text = books.restacked(), new_batches = Map<(Text, Text), Text>()
  for at, row in table_of(plan, "Split by") {
    [day, wood, logs] = row else panic("a row of work has three cells")
    (species, some(length)) = wood.cut(' ') else panic("that's a species and a length")
    on = dice.pick([day, day, "{today}"])
    lost = decimal(litres_of(logs) * loss / 100, 3)
    text.add("{today} buy M{at} {species} {logs} solid\n")
    if loss > 0 {
      text.add("{today} lose M{at} {lost} solid because sawdust\n")
    }

    // Some rows are begun today as a batch of their own, which is joined to the rest.
    early = (litres_of(logs) - litres_of(lost)) / 3
    in_two_goes = early > 0 and dice.one_in(2)
    if in_two_goes {
      text.add("{today} split M{at} {decimal(early, 3)} solid into E{at} {length} stacked\n")
    }

    text.add("{on} split M{at} all solid into N{at} {length} stacked\n")
    if in_two_goes { text.add("{on} join E{at} into N{at}\n") }
    new_batches[(day, wood)] = "N{at}"
  }

  var unknown = List<Text>()
  for row in table_of(plan, "Order") {
    (name, from) = (row[0], row[row.size - 1])
    if from == "unknown" {
      unknown.push(name)
      continue
    }

    order = books.yard.orders[name]
    ready = row[if order.wanted_on is none { 3 } else { 4 }].trim_suffix(" late")
    for source in from.split_text(", ") {
      (given, some(amount)) = source.cut_last(' ') else panic("that's a batch and an amount")
      batch: Text = if given == "new wood" {
        new_batches[(row[row.size - 2], order.wood.text())]
      } else {
        given
      }

      text.add("{ready} deliver {name} {amount} {order.form.name} from {batch} stacked\n")
    }
  }

  expect Book.parse(text).yard_on(end_of_time).orders.filter((_, order) => order.due > 0).keys()
    == unknown
}

// This doesn't rest on the model either: the logs are used up a row of work at a time.
test "the logs last through the plan's work, if I buy what it says on its day" (seed: u32) {
  set_time_limit(120s)
  var dice = Dice(seed)
  books = busy_books(edit dice)
  (yard, plan) = (books.yard, books.plan(books.last_day, dice.pick([0, 7, 50])).text)
  for line in table_of(plan, "Species").filter(line => line[1] != "unknown") {
    (species, bought, buy_by) = (line[0], litres_of(line[3]) * 10_000, line.get(4))
    var logs = yard.logs.filter((_, own) => own == species).keys().sum(name => yard.stock(name))
    for row in table_of(plan, "Split by").filter(row => row[1].starts_with(species)) {
      logs -= litres_of(row[2]) * 10_000
      expect logs + (if buy_by is some(day) and day <= row[0] { bought } else { 0 }) >= 0
    }
  }
}
