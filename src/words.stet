// Reads the words of one line of the book, from left to right.
import time { Date }
import ./batches { Centimetres, Months }
import ./ledger { Reason }
import ./measures { Amount, Entered, Factor, Measure, Ratio }

// Why an entry is refused, in words for the owner.
pub data Mistake { message: Text }

pub fn mistake(take message: Text) -> Mistake { Mistake { message } }

pub data Quantity { amount: Entered, measure: Measure }

pub Quantity is Shown {
  fn text(self) -> Text { "{@measure.format(@amount)} {@measure}" }
}

pub type Words { words: List<Text>, at: Size = 0 }

// A # begins a comment.
pub fn Words.new(line: Str) -> Words {
  Words { words: line.cut('#').0.words().map(word => Text(word)) }
}

pub fn Words.left(self) -> Int { @words.size - @at }

pub fn Words.peek(self) -> Str? { try @words.get(@at) }

pub fn Words.is_at_number(self) -> Bool { @peek() is some(word) and word[0].is_digit() }

// Moves past the next word if it's this one.
pub fn Words.skip(edit self, keyword: Str) -> Bool {
  if @peek() != keyword { return false }
  @at += 1
  true
}

// `wanted` describes the word, for the message if it's missing or `read` doesn't accept it.
pub fn Words.next<T: Owned>(edit self, wanted: Str, read: fn(Str) -> T?) -> T {
  word = @words.get(@at) else fail mistake("expected {wanted}, but the line ends")
  value = read(word) else fail mistake("expected {wanted}, but found '{word}'")
  @at += 1
  value
}

pub fn Words.keyword(edit self, keyword: Str) {
  _ = @next("'{keyword}'", word => if word == keyword { true } else { none })
}

pub fn Words.end(self) {
  if @peek() is some(word) { fail mistake("expected the line to end, but found '{word}'") }
}

pub fn Words.name(edit self, wanted: Str) -> Text { @next(wanted, word => Text(word)) }

pub fn Words.date(edit self) -> Date {
  @next("a date such as 2027-03-01", word => Date.parse(word))
}

pub fn Words.length(edit self) -> Centimetres {
  @next("a log length such as 50cm", word => {
    Centimetres.of(try (try word.strip_suffix("cm")).parse_digits(10))
  })
}

pub fn Words.months(edit self) -> Months {
  months = @next("0 to 1200 whole months", word => Months.of(try word.parse_digits(10)))
  if not @skip("month") { @keyword("months") }
  months
}

pub fn Words.measure(edit self) -> Measure {
  @next("solid, stacked, loose or a bag size such as bag40", word => Measure.read(word))
}

// Reads a measure that split wood can be kept in.
pub fn Words.packing(edit self) -> Measure {
  @next("stacked, loose or a bag size such as bag40", word => {
    measure = try Measure.read(word)
    if measure is :solid { none } else { measure }
  })
}

// The upper limit catches a factor that's given upside down, such as 1.43 in place of 0.7.
pub fn Words.factor(edit self, measure: Measure) -> Factor {
  most = measure.capacity().text().without_trailing_zeros()
  @next("the solid m³ in 1 {measure}, from 0.0001 to {most} with up to 4 decimals", word => {
    ratio = try read_number<Ratio>(word)
    if ratio > measure.capacity() { none } else { Factor.of(ratio) }
  })
}

// Reads an amount and its measure. The amount may be zero.
pub fn Words.reading(edit self) -> Quantity {
  wanted = "an amount such as 12.5 or 6x2x0.5, of at most a billion and with up to 3 decimals"
  (amount, has_sides) = @next(wanted, word => (try read_amount(word), is_sides(word)))
  measure = @measure()
  if measure is :solid and has_sides {
    fail mistake("sides don't give solid volume, since a pile has air in it")
  }

  if measure is :bags(_) and amount % 1 != 0 { fail mistake("bags are counted whole") }
  Quantity { amount, measure }
}

pub fn Words.quantity(edit self) -> Quantity {
  quantity = @reading()
  if quantity.amount == 0 { fail mistake("the amount has to be more than 0") }
  quantity
}

// Reads the rest of the line, if it begins with "because".
pub fn Words.reason(edit self) -> Reason? {
  if not @skip("because") { return none }
  rest = @words[@at..].join(" ")
  reason = Reason.of(rest) else fail mistake("expected a reason, but the line ends")
  @at = @words.size
  reason
}

// Estonians write a decimal comma, so that's accepted as well as a point.
fn read_number<D: Decimal>(word: Str) -> D? {
  if not word.bytes.all(byte => byte.is_digit() or byte is '.' | ',') { return none }
  D.read(word.replace(",", "."))
}

fn is_sides(word: Str) -> Bool { word.contains("x") }

// Reads a number, or the metres of stacks, as in 6x2x0.5+4x1.8x0.5, rounded down to a litre.
fn read_amount(word: Str) -> Entered? {
  if not is_sides(word) { return Entered.of(try read_number<Amount>(word)) }

  var cubic_millimetres = 0
  for stack in word.split('+') {
    sides = stack.split('x').map(side => read_number<Amount>(side))
    [some(length), some(height), some(depth)] = sides else return none
    volume = try (try length.units.checked_mul(height.units)).checked_mul(depth.units)
    cubic_millimetres = try cubic_millimetres.checked_add(volume)
  }

  Entered.of(Amount.units(cubic_millimetres / 1_000_000))
}
