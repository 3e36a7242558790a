// What one entry does and says, on random books. These tests don't rest on the model: the real code
// is compared with itself, before and after the entry or with the entry written another way.
import ../adding
import ../book { Book }
import ../entries
import ../words { Mistake }
import ./books { random_books }
import ./dice { Dice }
import ./plain { Dated, Form, end_of_time }
import ./reading { shown_as }

test "an entry that isn't backdated rewrites no batch's figures and no earlier loss" (seed: u32) {
  set_time_limit(120s)
  var dice = Dice(seed), text = "", before = Book.parse("").yard_on(end_of_time)
  for entry in random_books(edit dice).entries.sorted_by(one => one.date) {
    text.add("{entry.line()}\n")
    after = Book.parse(text).yard_on(end_of_time)
    expect after.ledger.losses.first_items(before.ledger.losses.size) == before.ledger.losses
    for name, batch in before.batches.by_name {
      if entry.step is :own_factor(own, _, _) | :own_drying(own, _) and own == name { continue }
      (had, has) = (batch.figures, after.batches.by_name[name].figures)
      expect had.factors.all((measure, factor) => has.factors.get(measure) == factor)
      expect had.drying_months is none or has.drying_months == had.drying_months
    }

    before = after
  }
}

// What `add` says is compared with `stock` before and after it.
test "add tells of a batch's own factor just when it changes an amount in stock" (seed: u32) {
  set_time_limit(120s)
  var dice = Dice(seed)
  books = random_books(edit dice)
  for name, batch in books.yard.batches {
    for form in [Form.stacked, :loose, :bag40, :bag500] {
      date = dice.pick([batch.split_on, dice.day(batch.split_on, 60), books.last_day])
      line = Dated { date, step: :own_factor(name, form, dice.factor(form)) }.line()
      added = adding.add(books.text, line) catch _ { continue }
      told = match (
        shown_as(books.text, date, name, form),
        shown_as(added.book, date, name, form),
      ) {
        (some(was), some(now)) if was != now =>
          "{name}'s {was} now count as {now}. If you measured that wood, measure it again\n"
        else => ""
      }

      expect added.receipt.text(new_book: none)
        == "Added line {books.entries.size + 1}: {line}\n{told}"
    }
  }
}

// Each amount of each entry is written as the sides of one or two piles of just that size.
test "sides stand for any amount, unless it's solid volume" (seed: u32) {
  set_time_limit(120s)
  var dice = Dice(seed)
  for entry in random_books(edit dice).entries {
    line = entry.line()
    parts = line.words().map(word => Text(word))
    for at in 2..parts.size - 1 {
      form = Form.from_name(parts[at + 1]) else continue
      if not parts[at].bytes.all(byte => byte.is_digit() or byte == '.') { continue }

      var with_sides = copy parts
      with_sides[at] = dice.pick(["{parts[at]}x2x0.5", "1x{parts[at]}x0,5+0.5x1x{parts[at]}"])
      if form == :solid {
        expect entries.parse(with_sides.join(" ")) fails Mistake { .. }
      } else {
        expect entries.parse(with_sides.join(" ")) == entries.parse(line)
      }
    }
  }
}
