// The account of all wood, in solid cubic metres. Only this module can change how much there is.
import time { Date }
import ./measures { Measure, Solid }

// The wood of one batch, or of one lot of logs, that's kept in one measure.
pub data Pile { name: Text, measure: Measure }

pub table Activity | text: Str {
  splitting        | "splitting"
  moving           | "moving"
  measuring        | "measuring"
  writing_off      | "written off"
}

// A loss is explained only by more than white space, of whatever kind.
pub type Reason = Text where not it.is_blank()

// When and how a difference came to light. A loss with no reason is unexplained.
pub data Occasion { date: Date, activity: Activity, reason: Reason? }
pub data Difference { pile: Pile, wood: Solid, occasion: Occasion }

pub type Refusal = not_enough | creates_wood | too_much

pub type Ledger {
  piles: Map<Pile, Solid> = Map(),
  pub readonly bought: Solid = 0,
  pub readonly delivered: Solid = 0,
  pub readonly losses: List<Difference> = [],
  // Measurements that were above the book. They're only listed, and are no part of the stock.
  pub readonly surpluses: List<Difference> = [],
}
  // All that was bought is in the yard, was delivered, or has a line among the losses.
  claim @bought == @piles.values().sum() + @delivered + @losses.sum(loss => loss.wood)
  claim every _, wood in @piles { wood >= 0 }
  claim @delivered >= 0 and every loss in @losses { loss.wood > 0 }
  // Only a purchase adds wood to the yard.
  claim every method except [buy] {
    @bought == old @bought and @piles.values().sum() <= (old @piles).values().sum()
  }

pub fn Ledger.new() -> Ledger { Ledger {} }

pub fn Ledger.held(self, pile: Pile) -> Solid {
  claim result >= 0

  @piles.get(pile) else 0
}

pub fn Ledger.in_yard(self) -> Solid { @piles.values().sum() }

// All the wood of one batch, or of one lot of logs, however it's kept.
pub spec fn Ledger.stock(self, name: Str) -> Solid {
  claim result >= 0

  @piles.entry_list().sum(pile => if pile.key.name == name { pile.value } else { 0 })
}

// Lists the piles that have wood in them, by name, in the order in which they were started.
pub fn Ledger.piles_by_name(self) -> Map<Text, List<(Measure, Solid)>> {
  claim every name: Text { result.has(name) == (@stock(name) > 0) }
  claim every name, kept in result { kept.sum(((_, wood)) => wood) == @stock(name) }

  var by_name = Map<Text, List<(Measure, Solid)>>()
  for pile, wood in @piles {
    invariant every name: Text {
      (by_name.get(name) else []).sum(((_, kept)) => kept)
          + _rest.entry_list().sum(left => if left.key.name == name { left.value } else { 0 })
        == @stock(name)
    }

    if wood > 0 {
      by_name.get_or_insert(pile.name, []).push((pile.measure, wood))
    }
  }

  by_name
}

// Lists the measures in which a batch has wood, in the order in which its piles were started.
pub fn Ledger.measures_of(self, name: Str) -> List<Measure> {
  claim every measure: Measure { result.has(measure) == (@held(Pile { name, measure }) > 0) }
  claim result.is_empty() == (@stock(name) == 0)

  var measures = List<Measure>()
  for pile, wood in @piles {
    invariant every measure: Measure {
      measures.has(measure)
        == (not _rest.has(Pile { name, measure }) and @held(Pile { name, measure }) > 0)
    }

    if wood > 0 and pile.name == name { measures.push(pile.measure) }
  }

  measures
}

pub fn Ledger.has_wood(self, name: Str) -> Bool {
  claim result == (@stock(name) > 0)

  @piles.any((pile, wood) => wood > 0 and pile.name == name)
}

pub fn Ledger.buy(edit self, pile: Pile, wood: Solid) {
  require wood >= 0
  claim if succeeds {
    @bought == old @bought + wood and @held(pile) == (old self).held(pile) + wood
  }

  @bought = @bought.checked_add(wood) else fail Refusal.too_much
  @piles.get_or_insert(pile, 0) += wood
}

// Takes wood from one pile and puts what arrived on another, or back on the same one.
pub fn Ledger.transfer(
  edit self,
  source: Pile,
  taken: Solid,
  target: Pile,
  arrived: Solid,
  occasion: Occasion,
) {
  require taken >= 0, arrived >= 0
  claim fails == (taken > (old self).held(source) or arrived > taken)
  claim if fails { identical(self, old self) }
  claim if succeeds {
    every pile: Pile {
      @held(pile)
        == (old self).held(pile)
          - (if pile == source { taken } else { 0 })
          + (if pile == target { arrived } else { 0 })
    }
  }

  claim if source.name == target.name {
    every name: Text { @stock(name) <= (old self).stock(name) }
  }

  // What didn't arrive gets a line of its own.
  claim if succeeds and arrived < taken {
    @losses == old @losses + [Difference { pile: source, wood: taken - arrived, occasion }]
  } else {
    @losses == old @losses
  }

  if taken > @held(source) { fail Refusal.not_enough }
  if arrived > taken { fail Refusal.creates_wood }
  @piles.get_or_insert(source, 0) -= taken
  @piles.get_or_insert(target, 0) += arrived
  if arrived < taken {
    @losses.push(Difference { pile: source, wood: taken - arrived, occasion })
  }
}

// Gives all of a pile to another batch, which keeps it in the same measure.
pub fn Ledger.hand_over(edit self, pile: Pile, name: Str) {
  claim @in_yard() == (old self).in_yard()
  claim every other: Text { other == name or @stock(other) <= (old self).stock(other) }

  wood = @held(pile)
  @piles.get_or_insert(pile, 0) -= wood
  @piles.get_or_insert(Pile { name, measure: pile.measure }, 0) += wood
}

pub fn Ledger.write_off(edit self, pile: Pile, wood: Solid, occasion: Occasion) {
  require 0 <= wood <= @held(pile)

  @transfer(pile, wood, pile, 0, occasion) catch _ { panic("the pile holds that much") }
}

// Compares a pile with what it was measured to hold.
pub fn Ledger.reconcile(edit self, pile: Pile, found: Solid, occasion: Occasion) {
  require found >= 0
  claim @held(pile) == min(found, (old self).held(pile))
  claim if found < (old self).held(pile) {
    @losses == old @losses + [Difference { pile, wood: (old self).held(pile) - found, occasion }]
  } else {
    @losses == old @losses
  }

  held = @held(pile)
  if found > held {
    @surpluses.push(Difference { pile, wood: found - held, occasion })
  } else {
    @write_off(pile, held - found, occasion)
  }
}

pub fn Ledger.deliver(edit self, pile: Pile, wood: Solid) {
  require wood >= 0
  claim fails == (wood > (old self).held(pile))
  claim if succeeds {
    @delivered == old @delivered + wood and @held(pile) == (old self).held(pile) - wood
  }

  claim @losses == old @losses
  claim every name: Text { @stock(name) <= (old self).stock(name) }

  if wood > @held(pile) { fail Refusal.not_enough }
  @piles.get_or_insert(pile, 0) -= wood
  @delivered += wood
}
