// The measures that firewood comes in, and the arithmetic between them.
//
// All wood is counted as solid volume. That has as many decimal places as an amount and a factor
// together, so converting to it is exact, and only converting from it has to round.

// Cubic metres, or a count of bags.
pub type Amount = Decimal(3)

// Solid cubic metres.
pub type Solid = Decimal(7)

// The solid cubic metres in one stacked or loose cubic metre, or in one bag.
pub type Ratio = Decimal(4)

// These limits are far beyond any yard. They keep an amount times a factor inside a Solid.
pub const max_amount: Amount = 1_000_000_000
pub type Entered = Amount where 0 <= it <= max_amount
pub type Factor = Ratio where 0 < it <= 100
pub type Litres = Int where 1 <= it <= 100_000

pub type Measure = solid | stacked | loose | bags(Litres)

pub Measure is Shown {
  fn text(self) -> Text {
    match self {
      :solid => "solid"
      :stacked => "stacked"
      :loose => "loose"
      :bags(litres) => "bag{litres}"
    }
  }
}

pub Measure is FromText {
  misfit = "must be solid, stacked, loose or a bag size such as bag40"

  fn read(text: Str) -> Measure? {
    match text {
      "solid" => :solid
      "stacked" => :stacked
      "loose" => :loose
      else => {
        litres = try (try text.strip_prefix("bag")).parse_digits(10)
        :bags(try Litres.of(litres))
      }
    }
  }
}

// The room that one unit takes up, in cubic metres. No factor can be larger than this.
pub fn Measure.capacity(self) -> Ratio {
  if self is :bags(litres) { Ratio.units(litres * 10) } else { 1 }
}

// The smallest amount that can be handled: a litre, or a whole bag.
pub fn Measure.step(self) -> Amount {
  claim result.units == if self is :bags(_) { 1000 } else { 1 }

  if self is :bags(_) { 1 } else { 0.001 }
}

// Writes an amount without its measure. Bags have no decimals.
pub fn Measure.format(self, amount: Amount) -> Text {
  if self is :bags(_) { amount.text().without_trailing_zeros() } else { amount.text() }
}

pub fn to_solid(amount: Amount, factor: Factor) -> Solid {
  claim result.units == amount.units * factor.units

  Solid.units(amount.units * factor.units)
}

// Returns the most that this wood makes in a measure, in whole steps.
pub fn from_solid(wood: Solid, measure: Measure, factor: Factor) -> Amount {
  require wood >= 0
  claim result >= 0
  claim if measure is :bags(_) { result.units % 1000 == 0 }

  // Rounding never makes wood, and leaves less than one step over.
  claim result.units * factor.units <= wood.units
  claim wood.units < (result.units + measure.step().units) * factor.units

  step = measure.step().units
  Amount.units(wood.units / (factor.units * step) * step)
}

// Writes a solid volume exactly, with at least three decimals.
pub fn solid_text(wood: Solid) -> Text {
  text = wood.text()
  text[..max(text.without_trailing_zeros().size, text.size - 4)]
}
