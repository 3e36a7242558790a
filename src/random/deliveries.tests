// The owner does as `orders` or `plan` says, on random books. These tests don't rest on the model's
// idea of either report, since the book itself judges what he enters.
import ../book { Book }
import ./books { Books, busy_books, random_books }
import ./dice { Dice }
import ./plain { decimal, end_of_time }
import ./reading { litres_of, table_of }

// Returns the book after all of its split wood has been restacked.
fn Books.restacked(self) -> Text {
  var text = @text
  for (name, form), wood in @yard.piles {
    if wood > 0 and form is not :solid | :stacked {
      text.add("{@last_day} move {name} all {form.name} into stacked\n")
    }
  }

  text
}

test "every order that has a date can be delivered on it, all together" (seed: u32) {
  set_time_limit(120s)
  var dice = Dice(seed)
  books = random_books(edit dice)
  (yard, promises) = (books.yard, books.promises(books.last_day))

  var text = books.restacked()
  for promise in promises {
    date = promise.date else continue
    for (batch, amount) in promise.draws {
      sent = yard.orders[promise.name].form.quantity(amount)
      text.add("{date} deliver {promise.name} {sent} from {batch} stacked\n")
    }
  }

  expect Book.parse(text).yard_on(end_of_time).orders.filter((_, order) => order.due > 0).keys()
    == promises.filter(promise => promise.date is none).map(promise => promise.name)
}

test "after the plan's work, every order can be delivered in full on its Ready day" (seed: u32) {
  set_time_limit(120s)
  var dice = Dice(seed)
  books = busy_books(edit dice)
  (today, loss) = (books.last_day, dice.pick([0, 0, 7, 50, 99]))
  plan = books.plan(today, loss).text

  var text = books.restacked(), new_batches = Map<(Text, Text), Text>()
  for at, row in table_of(plan, "Split by") {
    [day, wood, logs] = row else panic("a row of work has three cells")
    (species, some(length)) = wood.cut(' ') else panic("that's a species and a length")
    on = dice.pick([day, day, "{today}"])
    lost = decimal(litres_of(logs) * loss / 100, 3)
    text.add("{today} buy M{at} {species} {logs} solid\n")
    if loss > 0 {
      text.add("{today} lose M{at} {lost} solid because sawdust\n")
    }

    // Some rows are begun today as a batch of their own, which is joined to the rest.
    early = (litres_of(logs) - litres_of(lost)) / 3
    in_two_goes = early > 0 and dice.one_in(2)
    if in_two_goes {
      text.add("{today} split M{at} {decimal(early, 3)} solid into E{at} {length} stacked\n")
    }

    text.add("{on} split M{at} all solid into N{at} {length} stacked\n")
    if in_two_goes { text.add("{on} join E{at} into N{at}\n") }
    new_batches[(day, wood)] = "N{at}"
  }

  var unknown = List<Text>()
  for row in table_of(plan, "Order") {
    (name, from) = (row[0], row[row.size - 1])
    if from == "unknown" {
      unknown.push(name)
      continue
    }

    order = books.yard.orders[name]
    ready = row[if order.wanted_on is none { 3 } else { 4 }].trim_suffix(" late")
    for source in from.split_text(", ") {
      (given, some(amount)) = source.cut_last(' ') else panic("that's a batch and an amount")
      batch: Text = if given == "new wood" {
        new_batches[(row[row.size - 2], order.wood.text())]
      } else {
        given
      }

      text.add("{ready} deliver {name} {amount} {order.form.name} from {batch} stacked\n")
    }
  }

  expect Book.parse(text).yard_on(end_of_time).orders.filter((_, order) => order.due > 0).keys()
    == unknown
}

// The logs are used up a row of work at a time.
test "the logs last through the plan's work, if I buy what it says on its day" (seed: u32) {
  set_time_limit(120s)
  var dice = Dice(seed)
  books = busy_books(edit dice)
  (yard, plan) = (books.yard, books.plan(books.last_day, dice.pick([0, 7, 50])).text)
  for line in table_of(plan, "Species").filter(line => line[1] != "unknown") {
    (species, bought, buy_by) = (line[0], litres_of(line[3]) * 10_000, line.get(4))
    var logs = yard.logs.filter((_, own) => own == species).keys().sum(name => yard.stock(name))
    for row in table_of(plan, "Split by").filter(row => row[1].starts_with(species)) {
      logs -= litres_of(row[2]) * 10_000
      expect logs + (if buy_by is some(day) and day <= row[0] { bought } else { 0 }) >= 0
    }
  }
}
