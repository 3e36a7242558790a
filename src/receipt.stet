// What `add` tells the owner about the entry that it has added.
import ./book { Line }
import ./entries { Entry }
import ./ledger { Difference, Pile }
import ./measures { Amount, from_solid, solid_text }
import ./yard { Yard }

// A pile that has the same wood as before, but is shown as another amount.
data Resizing { pile: Pile, before: Amount, after: Amount }

pub type Receipt {
  line_number: Int,
  typed: Text,
  losses: List<Difference> = [],
  surpluses: List<Difference> = [],
  resizing: Resizing? = none,
}

pub fn Receipt.new(line_number: Int, typed: Str) -> Receipt { Receipt { line_number, typed } }

// Applies the added line to the yard, and notes what it found missing or over, and what it resized.
pub fn Receipt.apply_and_note(edit self, line: Line, edit yard: Yard) {
  (losses, surpluses) = (yard.ledger.losses.size, yard.ledger.surpluses.size)
  @resizing = resizing_by(line.entry, yard)
  line.apply_to(edit yard)
  @losses.extend(yard.ledger.losses[losses..])
  @surpluses.extend(yard.ledger.surpluses[surpluses..])
}

// Returns what this entry would resize, if it's a batch's own factor and were to be applied next.
fn resizing_by(entry: Entry, yard: Yard) -> Resizing? {
  :figure(:batch(name), :factor(measure, factor)) = entry.action else return none
  pile = Pile { name, measure }
  wood = yard.ledger.held(pile)
  before = try (try yard.batches.by_name.get(name)).convert(wood, measure)
  after = from_solid(wood, measure, factor)
  if after == before { none } else { Resizing { pile, before, after } }
}

// `new_book` is the name of the book's file, if this entry created it.
pub fn Receipt.text(self, new_book: Text?) -> Text {
  var text = "Added line {@line_number}: {@typed}\n"
  for loss in @losses {
    text.add("Lost {solid_text(loss.wood)} solid m³: {loss.occasion.reason else "unexplained"}\n")
  }

  for surplus in @surpluses {
    text.add("That's {solid_text(surplus.wood)} solid m³ above the book, and isn't added to it\n")
  }

  if @resizing is some(Resizing { pile, before, after }) {
    (was, now) = (pile.measure.format(before), pile.measure.format(after))
    text.add("{pile.name}'s {was} {pile.measure} now count as {now} {pile.measure}. ")
    text.add("If you measured that wood, measure it again\n")
  }

  if new_book is some(name) { text.add("Started a new book: {name}\n") }
  text
}
