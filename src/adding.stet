// Adds an entry to the text of a book, if the whole book still holds with it.
import time { Date }
import unicode
import ./book { Book, Effect, Resizing }
import ./measures { solid_text }

pub data NotAdded { message: Text }

// The book's new text, and what to tell the owner.
pub data Added { book: Text, receipt: Text }

// An entry that doesn't begin with a date is for today. Only then is `today` called, since it can
// fail.
pub fn dated<E>(entry: Str, today: fn() -> Date fails E) -> Text {
  line = entry.trim()
  if line.get(0) is some(first) and first.is_digit() { line } else { "{today()} {line}" }
}

pub fn add(text: Str, line: Str) -> Added {
  claim if succeeds { result.book.starts_with(text) }

  // The book gains just this entry, on a line of its own.
  claim if succeeds {
    ending = if text.is_empty() or text.ends_with("\n") { "" } else { "\n" }
    result.book == text + ending + line + "\n"
  }

  if line.chars.any(char => char.is_unsafe_to_print()) {
    fail NotAdded { message: "an entry has to be one line of plain text" }
  }

  // The book takes any # to begin a comment, so one in a name or a reason would cut the entry
  // short.
  if unicode.words(line).first_where(word => word.has('#')) is some(word) and word != "#" {
    message = "found a # in '{word}', but a comment begins with a # that stands alone"
    fail NotAdded { message }
  }

  var longer = Text(text)
  if not text.is_empty() and not text.ends_with("\n") { longer.add("\n") }
  number = longer.count("\n") + 1
  longer.add("{line}\n")
  effect = Book.parse(longer).check(number) catch bad {
    place = if bad.line == number { "" } else { "line {bad.line} wouldn't hold: " }
    fail NotAdded { message: place + bad.message }
  }

  Added { book: longer, receipt: "Added line {number}: {line}\n" + effect_text(effect) }
}

fn effect_text(effect: Effect) -> Text {
  var text = ""
  for loss in effect.losses {
    text.add("Lost {solid_text(loss.wood)} solid m³: {loss.occasion.reason else "unexplained"}\n")
  }

  for surplus in effect.surpluses {
    text.add("That's {solid_text(surplus.wood)} solid m³ above the book, and isn't added to it\n")
  }

  if effect.resizing is some(Resizing { pile, before, after }) {
    (was, now) = (pile.measure.figure(before), pile.measure.figure(after))
    text.add("{pile.name}'s {was} {pile.measure} now count as {now} {pile.measure}. ")
    text.add("If you measured that wood, measure it again\n")
  }

  text
}
