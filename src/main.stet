// firewood BOOK COMMAND
//
// The command line, the book's file and the clock. The other modules use no ports.
import cli
import io
import system
import time { Date }
import zone
import ./adding { NotAdded }
import ./book { BadLine, Book }
import ./entries { Verb }
import ./forecast
import ./losses
import ./measures { Measure }
import ./planning { TooLate }
import ./report { Report }
import ./stock
import ./work { Loss }
import ./yard { Yard }

// Follows firewood from logs to stacks, loose loads and bags. BOOK is a text file of entries.
data Options { book: cli.File, command: Command }

type Command =
  | add(AddOptions)      // check an entry and add it to the book. With none, list their forms
  | stock(StockOptions)  // print what's in the yard
  | losses(DayOption)    // print every loss, and which are unexplained
  | orders(DayOption)    // print the earliest delivery date for each open order
  | plan(PlanOptions)    // print what to split, by when, and what to buy

data AddOptions { entry: List<Word> }

// A `--` needs a case of its own, or it would only end the options and be lost from the entry.
type Word = plain(Text) | dashes

data StockOptions {
  measure: Measure = :solid,  // solid, stacked, loose or a bag size such as bag40
  on: Date?,                  // the day to report on, if not today
}

data PlanOptions {
  on: Date?,       // the day to report on, if not today
  loss: Loss = 0,  // how much of the logs is lost in splitting
}

data DayOption {
  on: Date?,  // the day to report on, if not today
}

Options is cli.Cli { book as "BOOK", command as "COMMAND" }
Word is cli.Cli { plain as "ENTRY", dashes as "--" }
AddOptions is cli.Cli {}
StockOptions is cli.Cli { measure as "--in MEASURE", on as "--on DATE" }
PlanOptions is cli.Cli { on as "--on DATE", loss as "--loss PERCENT" }
DayOption is cli.Cli { on as "--on DATE" }

const refused: u8 = 1
const cannot_run: u8 = 2
const incomplete: u8 = 3

// A `--` that comes before the entry is no part of it.
fn AddOptions.words(self) -> List<Text> {
  typed = if @entry is [:dashes, ..] { @entry[1..] } else { @entry[..] }
  typed.map(word => if word is :plain(text) { text } else { "--" })
}

fn today() -> Date { zone.local(system.time_zone()).to_local(Clock.now()).date }

fn warn(message: Str) { io.print_error("firewood: {message}") }

fn print_report<E>(path: Path, on: Date?, make: fn(Yard, Date) -> Report fails E) -> u8 {
  date = on else today()
  book = Book.parse(io.read_text(path))
  report = make(book.yard_on(date), date)
  io.write_stdout(report.text)

  // A mistyped year would otherwise hide an entry without a word.
  if on is none and book.first_line_after(date) is some(line) {
    warn("entries dated after today were left out, beginning with line {line}")
  }

  for warning in report.warnings { warn(warning) }
  if report.warnings.is_empty() { 0 } else { incomplete }
}

fn add_entry(file: cli.File, entry: Str) {
  path = file.path()
  line = adding.dated(entry, today)
  var receipt = ""
  io.update(path, saved => {
    text = (saved else []).utf8() else fail io.error(path, :not_utf8)
    added = adding.add(text, line)
    receipt = added.receipt.text(new_book: if saved is none { file.text() } else { none })
    added.book.into_bytes()
  })

  // This mustn't fail the command, or the owner would add the entry a second time.
  io.write_stdout(receipt) catch e { warn("the entry was added, but can't be shown: {e}") }
}

fn print_forms() {
  forms = Verb.all.map(verb => "[DATE] {verb.name} {verb.form}\n").join("")
  io.write_stdout(forms + "\nMEASURE is stacked, loose or a bag size such as bag40.\n")
}

fn run(file: cli.File, command: Command) -> u8 {
  // Only `add` changes the book, and only by one `io.update`, which saves it whole or not at all.
  claim never uses files except [io.read_text, io.update, today]
  claim if command is :add(_) { io.update.calls.size <= 1 } else { io.update never called }

  path = file.path()
  match command {
    :add(options) => {
      words = options.words()
      if words.is_empty() { print_forms() } else { add_entry(file, words.join(" ")) }
      0
    }
    :stock(options) =>
      print_report(path, options.on, (yard, date) => stock.report(yard, date, options.measure))
    :losses(options) =>
      print_report(path, options.on, (yard, date) => losses.report(yard.ledger, date))
    :orders(options) => print_report(path, options.on, forecast.report)
    :plan(options) =>
      print_report(path, options.on, (yard, date) => planning.report(yard, date, options.loss))
  }
}

fn main() -> u8 {
  options = cli.read<Options>("firewood") catch e { return cli.report(e) }
  run(options.book, options.command) catch failure {
    (code, message) = match failure {
      BadLine(bad) => (refused, "{options.book.text()}, line {bad.line}: {bad.message}")
      NotAdded(e) => (refused, "not added: {e.message}")
      TooLate(_) => (cannot_run, "there's no plan, since wood has to be split before the year 9900")
      io.Error(e) => (cannot_run, "{e}")
      zone.UnknownZone(e) => (cannot_run, "{e}")
    }

    warn(message)
    code
  }
}
