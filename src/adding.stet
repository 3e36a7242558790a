// Adds an entry to the text of a book, if the whole book still holds with it.
import time { Date }
import unicode
import ./book { Book }
import ./receipt { Receipt }
import ./yard { Yard }

pub data NotAdded { message: Text }

// The book's new text, and what to tell the owner.
pub data Added { book: Text, receipt: Receipt }

// An entry that doesn't begin with a date is for today. Only then is `today` called, since it can
// fail.
pub fn dated<E>(entry: Str, today: fn() -> Date fails E) -> Text {
  line = entry.trim()
  if line.get(0) is some(first) and first.is_digit() { line } else { "{today()} {line}" }
}

pub fn add(text: Str, line: Str) -> Added {
  claim if succeeds { result.book.starts_with(text) }

  // The book gains just this entry, on a line of its own.
  claim if succeeds {
    ending = if text.is_empty() or text.ends_with("\n") { "" } else { "\n" }
    result.book == text + ending + line + "\n"
  }

  if line.chars.any(char => char.is_unsafe_to_print()) {
    fail NotAdded { message: "an entry has to be one line of plain text" }
  }

  // The book takes any # to begin a comment, so one in a name or a reason would cut the entry
  // short.
  if unicode.words(line).first_where(word => word.has('#')) is some(word) and word != "#" {
    message = "found a # in '{word}', but a comment begins with a # that stands alone"
    fail NotAdded { message }
  }

  var longer = Text(text)
  if not text.is_empty() and not text.ends_with("\n") { longer.add("\n") }
  number = longer.count("\n") + 1
  longer.add("{line}\n")
  receipt = check(Book.parse(longer), number, line) catch bad {
    place = if bad.line == number { "" } else { "line {bad.line} wouldn't hold: " }
    fail NotAdded { message: place + bad.message }
  }

  Added { book: longer, receipt }
}

// Checks every entry, whatever its date, and returns the receipt for the one on this line.
fn check(book: Book, number: Int, typed: Str) -> Receipt {
  var yard = Yard.new(), receipt = Receipt(number, typed)
  for line in book.lines {
    if line.number == number {
      receipt.apply_and_note(line, edit yard)
    } else {
      line.apply_to(edit yard)
    }
  }

  receipt
}
