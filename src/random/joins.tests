// Joined wood never counts as dry too soon, on random books. These tests look for that harm, and
// don't rest on the rules for refusing a join or a batch's own months.
import time { Date }
import ../book { Book }
import ../yard { Yard }
import ./books { Books, first_day, random_books, refusal_of }
import ./dice { Dice }
import ./plain { Change, PlainYard, Step, end_of_time }

fn dry_wood(yard: Yard, date: Date) -> Int {
  dry = yard.ledger.piles_by_name().filter((name, _) => {
    yard.batches.by_name.get(name) is some(batch) and batch.is_dry(date)
  })

  dry.values().sum(piles => piles.sum(((_, wood)) => wood.units))
}

// The book is compared with and without the join.
test "a join makes no more wood dry on any day, whatever months were missing" (seed: u32) {
  set_time_limit(120s)
  var dice = Dice(seed)
  books = random_books(edit dice)
  today = books.last_day
  for name, batch in books.yard.batches {
    join = "{today} join {name} into {dice.pick(books.yard.batches.keys())}\n"
    later = "{dice.day(today, 60)} drying {batch.wood.text()} {dice.pick([0, 3, 14])} months\n"
    if refusal_of(books.text + join) is not none { continue }
    apart = Book.parse(books.text + later).yard_on(end_of_time)
    joined = Book.parse(books.text + join + later).yard_on(end_of_time)
    expect joined.ledger.in_yard() == apart.ledger.in_yard()
    for _, one in joined.batches.by_name {
      day = max(one.dry_on() else today, today)
      expect dry_wood(joined, day) <= dry_wood(apart, day)
    }
  }
}

// An entry for a yard of small batches of one kind, which are often joined or given other months.
fn mixing_step(edit dice: Dice, yard: PlainYard) -> Step {
  (names, months) = (yard.batches.keys(), dice.pick([0, 2, 3, 4, 6, 6, 12, 18]))
  stocked = names.filter(name => yard.stock(name) > 0)
  if stocked.size < 2 or (stocked.size < 4 and dice.one_in(3)) {
    change = Change { taken: :amount(1000), from: :solid, made: none, onto: :loose, reason: none }
    return :split("L", "B{names.size}", 50, change)
  }

  name = dice.pick(if dice.one_in(4) { names } else { stocked })
  if dice.one_in(12) { return :drying(yard.batches[name].wood, months) }
  if dice.one_in(12) { return :lose(name, :all, :loose) }
  if dice.one_in(2) { :own_drying(name, months) } else { :join(dice.pick(stocked), name) }
}

// The first day from this one on which a batch counts as dry.
fn dry_from(yard: Yard, name: Str, date: Date) -> Date {
  max(yard.batches.by_name[name].dry_on() else end_of_time, date)
}

// The wood of each splitting is followed through the book, under the name of its first batch.
test "no entry makes joined wood dry early by months from before it was split" (seed: u32) {
  set_time_limit(120s)
  var dice = Dice(seed), books = Books {}, before = Yard.new()
  var kept_in = Map<Text, Text>(), really_dry = Map<Text, Date>()
  expect books.enter(first_day, :buy("L", "birch", 100_000))
  for _ in 0..100 {
    date = if dice.one_in(4) { dice.day(books.last_day, 20) } else { books.last_day }
    step = mixing_step(edit dice, books.yard)
    if not books.enter(date, step) { continue }
    after = Book.parse(books.text).yard_on(date)
    if step is :split(_, name, _, _) { kept_in[name] = name }
    if step is :lose(name, _, _) { kept_in.retain((_, batch) => batch != name) }
    for wood, edit batch in kept_in {
      had = before.batches.by_name.get(batch) else continue
      if step is :join(from, onto) and from == batch {
        if had.dry_on() is some(day) { _ = really_dry.get_or_insert(wood, day) }
        batch = onto
      }

      if after.batches.by_name[batch].split_on < after.batches.by_name[wood].split_on {
        expect dry_from(after, batch, date)
          >= min(dry_from(before, had.name, date), really_dry[wood])
      }
    }

    before = after
  }
}
