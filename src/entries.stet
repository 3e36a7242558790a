// The entries of the yard book, and how each is written.
import time { Date }
import unicode
import ./batches { Centimetres, Figure, Kind }
import ./ledger { Reason }
import ./measures { Entered, Measure }
import ./orders { Order }
import ./words { Quantity, Words, mistake }

// What a factor or a drying time is given for. `spelled` is the species as it was written.
pub type Subject = kind(Kind, spelled: Text) | batch(Text)

// The wood that's taken from a pile. `as_needed` is just enough to make what it goes into.
pub type Portion = amount(Entered) | all | as_needed
pub data Source { portion: Portion, measure: Measure }

// What the wood goes into. With no amount, it wasn't measured afterwards.
pub data Target { amount: Entered?, measure: Measure }

pub data Split {
  logs: Text,
  source: Source,
  batch: Text,
  length: Centimetres,
  target: Target,
  reason: Reason?,
}

// Restacking, bagging or throwing loose.
pub data Move { batch: Text, source: Source, target: Target, reason: Reason? }

// All the wood of the batch `source` becomes that of the batch `target`.
pub data Join { source: Text, target: Text }

// With no quantity, it's all that the order still needs. `packing` is how that wood was kept.
pub data Delivery { order: Text, quantity: Quantity?, batch: Text, packing: Measure }

pub type Action =
  | figure(Subject, Figure)
  | buy(logs: Text, species: Text, solid: Entered)
  | split(Split)
  | move(Move)
  | join(Join)
  | measure(name: Text, found: Quantity, reason: Reason?)
  | lose(name: Text, source: Source, reason: Reason)
  | order(name: Text, Order)
  | deliver(Delivery)
  | cancel(order: Text)

pub data Entry { date: Date, action: Action }

pub table Verb | form: Str {
  factor       | "SPECIES LENGTH MEASURE FACTOR, or BATCH MEASURE FACTOR"
  drying       | "SPECIES LENGTH N months, or BATCH N months"
  buy          | "LOGS SPECIES AMOUNT solid"
  split        | "LOGS [AMOUNT|all] solid into BATCH LENGTH [AMOUNT] MEASURE [because REASON]"
  move         | "BATCH [AMOUNT|all] MEASURE into [AMOUNT] MEASURE [because REASON]"
  join         | "BATCH into BATCH"
  measure      | "BATCH|LOGS AMOUNT MEASURE [because REASON]"
  lose         | "BATCH|LOGS AMOUNT|all MEASURE because REASON"
  order        | "ORDER SPECIES LENGTH AMOUNT MEASURE dry|any [for DATE]"
  deliver      | "ORDER [AMOUNT MEASURE] from BATCH MEASURE"
  cancel       | "ORDER"
}

// These write an entry, without its date, for a message that says what to enter. They take text, so
// that a word such as FACTOR can stand in for what the owner has to fill in.
pub fn factor_text<S: Shown>(subject: S, measure: Measure, factor: Str) -> Text {
  "factor {subject} {measure} {factor}"
}

pub fn drying_text<S: Shown>(subject: S, months: Str) -> Text { "drying {subject} {months} months" }

// Writes the entry that gives one batch this figure.
pub fn own_figure_text(batch: Str, figure: Figure) -> Text {
  match figure {
    :factor(measure, factor) => factor_text(batch, measure, factor.text().without_trailing_zeros())
    :drying(months) => drying_text(batch, "{months}")
  }
}

// Returns none for a line that's blank or has only a comment.
pub fn parse(line: Str) -> Entry? {
  var words = Words(line)
  if words.left() == 0 { return none }
  date = words.date()
  verbs = Verb.all.map(verb => verb.name).join(", ")
  verb = words.next("one of {verbs}", word => Verb.from_name(word))
  action = read_action(verb, edit words) catch e {
    fail mistake("{e.message}. Write: {verb.name} {verb.form}")
  }

  Entry { date, action }
}

fn read_action(verb: Verb, edit words: Words) -> Action {
  action: Action = match verb {
    :factor => {
      subject = read_subject(edit words)
      measure = words.packing()
      :figure(subject, :factor(measure, words.factor(measure)))
    }
    :drying => :figure(read_subject(edit words), :drying(words.months()))
    :buy => read_purchase(edit words)
    :split => :split(read_split(edit words))
    :move => :move(read_move(edit words))
    :join => :join(read_join(edit words))
    :measure => :measure(words.name("a batch"), words.reading(), words.reason())
    :lose => {
      name = words.name("a batch")
      source = read_source(edit words)
      :lose(name, source, words.reason() else fail mistake("expected 'because' and a reason"))
    }
    :order => :order(words.name("a name for the order"), read_order(edit words))
    :deliver => :deliver(read_delivery(edit words))
    :cancel => :cancel(words.name("an order"))
  }

  words.end()
  action
}

// "Mänd" and "mänd" are one species, however the ä was typed.
fn read_species(edit words: Words) -> Text { unicode.name_key(words.name("a species")) }

fn read_kind(edit words: Words) -> Kind {
  Kind { species: read_species(edit words), length: words.length() }
}

// Two words follow the subject, so there's a length if more than three are left.
fn read_subject(edit words: Words) -> Subject {
  if words.left() <= 3 { return :batch(words.name("a species or a batch")) }
  spelled: Text = words.peek() else panic("there are words left")
  :kind(read_kind(edit words), spelled)
}

fn read_purchase(edit words: Words) -> Action {
  logs = words.name("a name for the logs")
  species = read_species(edit words)
  quantity = words.quantity()
  if quantity.measure is not :solid { fail mistake("logs are bought by solid volume") }
  :buy(logs, species, quantity.amount)
}

fn read_source(edit words: Words) -> Source {
  if words.is_at_number() {
    quantity = words.quantity()
    return Source { portion: :amount(quantity.amount), measure: quantity.measure }
  }

  Source { portion: if words.skip("all") { :all } else { :as_needed }, measure: words.measure() }
}

fn read_target(edit words: Words) -> Target {
  if not words.is_at_number() { return Target { amount: none, measure: words.packing() } }
  quantity = words.quantity()
  if quantity.measure is :solid { fail mistake("split wood is kept stacked, loose or in bags") }
  Target { amount: quantity.amount, measure: quantity.measure }
}

fn read_split(edit words: Words) -> Split {
  logs = words.name("the name of the logs")
  source = read_source(edit words)
  words.keyword("into")
  batch = words.name("a name for the batch")
  length = words.length()
  Split { logs, source, batch, length, target: read_target(edit words), reason: words.reason() }
}

fn read_move(edit words: Words) -> Move {
  batch = words.name("a batch")
  source = read_source(edit words)
  words.keyword("into")
  Move { batch, source, target: read_target(edit words), reason: words.reason() }
}

fn read_join(edit words: Words) -> Join {
  source = words.name("a batch")
  words.keyword("into")
  Join { source, target: words.name("a batch") }
}

fn read_order(edit words: Words) -> Order {
  kind = read_kind(edit words)
  quantity = words.quantity()
  needs_dry = words.next("'dry' or 'any'", word => {
    if word is "dry" | "any" { word == "dry" } else { none }
  })

  wanted_on: Date? = if words.skip("for") { words.date() } else { none }
  Order { kind, due: quantity.amount, measure: quantity.measure, needs_dry, wanted_on }
}

fn read_delivery(edit words: Words) -> Delivery {
  order = words.name("an order")
  quantity: Quantity? = if words.is_at_number() { words.quantity() } else { none }
  words.keyword("from")
  Delivery { order, quantity, batch: words.name("a batch"), packing: words.packing() }
}
