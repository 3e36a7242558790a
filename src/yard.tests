import ./adding
import ./book { Book }
import ./samples { birch }

// B1 is 10 stacked, and is dry from 1 September. The alder's factor is there not to be borrowed.
const opening = birch + """
  2026-03-01 factor alder 30cm stacked 0.72
  2026-03-01 buy L1 birch 20 solid
  2026-03-01 split L1 7 solid into B1 50cm stacked

  """

const may_day = Date { year: 2026, month: 5, day: 1 }

// Returns the yard on 1 May 2026, after the opening entries and then these. Each is made on that
// day, unless it begins with an earlier date.
pub fn yard_after(entries: [Str]) -> Yard {
  lines = entries.map(entry => adding.dated(entry, () => may_day))
  Book.parse(opening + lines.join("\n")).yard_on(may_day)
}

pub fn refusal(entries: [Str]) -> Text {
  _ = yard_after(entries) catch e { return e.message }
  "accepted"
}

fn Yard.held(self, name: Str, measure: Measure) -> Solid { @ledger.held(Pile { name, measure }) }
fn Yard.lost(self) -> List<Solid> { @ledger.losses.map(loss => loss.wood) }

test "what doesn't come out of splitting is a loss" {
  yard = yard_after(["split L1 10 solid into B2 50cm 13.5 stacked"])
  expect yard.held("L1", :solid) == 3 and yard.held("B2", :stacked) == 9.45
  expect yard.lost() == [0.55]
}

test "splitting with only one amount loses nothing" {
  yard =
    yard_after(["split L1 solid into B2 50cm 5 loose", "split L1 all solid into B3 25cm loose"])
  expect yard.held("B2", :loose) == 2 and yard.held("B3", :loose) == 11
  expect yard.lost() == []
}

test "what fills no whole bag stays where it was" {
  yard = yard_after(["split L1 0.11 solid into B2 50cm bag40"])
  expect yard.held("B2", :bags(40)) == 0.1 and yard.held("L1", :solid) == 12.9
  expect refusal(["split L1 0.02 solid into B2 50cm bag40"]).starts_with("that's too little wood")
}

test "splitting can't make wood, or use logs that aren't there" {
  expect refusal(["split L1 7 solid into B2 50cm 10.001 stacked"])
    .starts_with("that would create wood: 7.000 solid was taken, but 7.0007 came out")
  expect refusal(["split L1 13.001 solid into B2 50cm stacked"]) == "L1 has only 13.000 solid"
  expect refusal(["split L9 1 solid into B2 50cm loose"]) == "there are no logs L9 by this date"
  expect refusal(["split L1 1 loose into B2 50cm loose"]) == "L1 is logs, which are only solid"
  expect refusal(["split L1 solid into B2 50cm loose"]).starts_with("give the amount")
}

test "a missing factor stops the entry" {
  expect refusal(["split L1 7 solid into B2 30cm 9 stacked"])
    == "B2 has no stacked factor by this date. Enter: 2026-05-01 factor birch 30cm stacked FACTOR"
}

test "logs and batches each have a name of their own" {
  expect refusal(["buy B1 alder 1 solid"]) == "the name B1 is taken"
  expect refusal(["split L1 1 solid into L1 50cm loose"]) == "the name L1 is taken"
  expect refusal(["drying L1 3 months"]) == "L1 is logs, and not a batch of split wood"
  expect refusal(["drying B9 3 months"]) == "there's no batch B9 by this date"
}

test "a new factor changes neither the wood nor the count of filled bags" {
  expect yard_after(["factor B1 stacked 0.5"]).held("B1", :stacked) == 7
  expect refusal(["split L1 solid into B2 50cm 4 bag40", "factor B2 bag40 0.02"])
    == "B2 has such bags filled, and a new factor would change their count"
}

test "bagging takes what the bags need, or loses what the stack gave beyond that" {
  yard = yard_after(["move B1 stacked into 40 bag40", "move B1 2 stacked into 50 bag40"])
  expect yard.held("B1", :stacked) == 4.6 and yard.held("B1", :bags(40)) == 2.25
  expect yard.lost() == [0.15]
}

test "restacking and bagging can't make wood" {
  expect refusal(["move B1 all stacked into 10.4 stacked"]).starts_with("that would create wood")
  expect refusal(["move B1 1 stacked into 29 bag40"]).starts_with("that would create wood")
  expect refusal(["move B1 stacked into 281 bag40"]) == "B1 has only 10.000 stacked"
  expect yard_after(["move B1 all stacked into 9.5 stacked"]).lost() == [0.35]
}

test "only a batch's own wood can be moved" {
  expect refusal(["move L1 1 solid into loose"]) == "L1 is logs, and not a batch of split wood"
  expect refusal(["move B1 1 solid into loose"]) == "B1 is kept stacked, loose or in bags"
  expect refusal(["move B1 all loose into stacked"]) == "B1 has no loose wood"
  expect refusal(["move B1 1 stacked into bag60"]).starts_with("B1 has no bag60 factor")
}

test "bags are emptied whole" {
  bagging = "move B1 stacked into 40 bag40"
  expect refusal([bagging, "move B1 bag40 into 1 stacked"]) == "accepted"
  expect refusal([bagging, "move B1 bag40 into 0.1 stacked"]).starts_with("that would leave part")
}

test "each short measurement and each write-off is a loss of its own" {
  yard = yard_after([
    "measure B1 9.5 stacked",
    "measure B1 9.5 stacked",
    "lose B1 1 stacked because rot",
    "measure B1 8x2x0.5 stacked because it settled",
    "lose L1 all solid because stolen",
  ])
  expect yard.ledger.losses.map(loss => (loss.wood, loss.occasion.reason))
    == [(0.35, none), (0.7, "rot"), (0.35, "it settled"), (13, "stolen")]
  expect yard.ledger.in_yard() == 5.6
}

test "a stack that measures more is no more wood" {
  yard = yard_after(["measure B1 11 stacked", "measure B1 1 loose"])
  expect yard.held("B1", :stacked) == 7 and yard.held("B1", :loose) == 0
  expect yard.ledger.surpluses.map(surplus => surplus.wood) == [0.7, 0.4]
}

test "a write-off needs wood, an amount and a reason" {
  expect refusal(["lose B1 11 stacked because rot"]) == "B1 has only 10.000 stacked"
  expect refusal(["lose B1 stacked because rot"]) == "say how much was lost, or 'all'"
  expect refusal(["lose B1 1 stacked"]).starts_with("expected 'because' and a reason")
}

const any_order = "order Mari birch 50cm 5 loose any"
const dry_order = "order Mari birch 50cm 5 loose dry"

test "a delivery is converted by the batch's factor for the order's measure" {
  part = yard_after([any_order, "deliver Mari 2 loose from B1 stacked"])
  expect part.held("B1", :stacked) == 6.2 and part.orders["Mari"].due == 3
  whole =
    yard_after([any_order, "deliver Mari 2 loose from B1 stacked", "deliver Mari from B1 stacked"])
  expect whole.ledger.delivered == 2 and whole.orders["Mari"].due == 0 and whole.lost() == []
}

test "dry wood is only delivered from a batch that's dry that day" {
  delivery = "deliver Mari from B1 stacked"
  expect refusal([dry_order, delivery])
    == "the order is for dry wood, but B1 isn't dry until 2026-09-01"
  expect refusal([dry_order, "drying B1 2 months", delivery]) == "accepted"
  expect refusal([
    "split L1 1 solid into B2 30cm loose",
    "order Jaan birch 30cm 1 solid dry",
    "deliver Jaan from B2 loose",
  ]).starts_with("B2 has no drying months")
}

test "a delivery has to fit its order and its pile" {
  expect refusal([any_order, "deliver Mari 6 loose from B1 stacked"])
    == "the order has 5.000 loose to go, which doesn't cover 6.000 loose"
  expect refusal([any_order, "deliver Mari 1 stacked from B1 stacked"]).contains("doesn't cover")
  expect refusal([any_order, "deliver Mari from B1 loose"]) == "B1 has only 0.000 loose"
  expect refusal(["order Jaan alder 50cm 1 solid any", "deliver Jaan from B1 stacked"])
    == "the order is for alder 50cm, but B1 is birch 50cm"
  expect refusal(["order Jaan birch 50cm 1 bag60 any", "deliver Jaan from B1 stacked"])
    .starts_with("B1 has no bag60 factor")
}

test "an entry that would leave part of a bag is accepted after what its refusal advises" {
  (bagging, factor) = ("move B1 stacked into 40 bag40", "factor B1 bag60 0.037")
  (from_bags, from_loose) = each(
    ("move B1 10 bag40 into bag60", "move B1 all loose into bag60"),
    ("deliver Mari 0.1 loose from B1 bag40", "deliver Mari 0.1 loose from B1 loose"),
  )
  expect refusal([bagging, factor, any_order, from_bags])
    == "that would leave part of a bag. Move whole bags into loose first, and take it from there"
  expect refusal([bagging, factor, any_order, "move B1 10 bag40 into loose", from_loose])
    == "accepted"
}

test "an order is placed once, and closed once" {
  expect refusal([any_order, any_order]) == "there's already an order Mari"
  expect refusal(["cancel Mari"]) == "there's no order Mari by this date"
  expect refusal([any_order, "cancel Mari", each("cancel Mari", "deliver Mari from B1 stacked")])
    == "order Mari has been filled or cancelled"
}

pub const second_batch = "split L1 2 solid into B2 50cm stacked"
pub const joining = "join B2 into B1"

test "a join moves the solid volume of each pile, and leaves all else as it was" {
  entries = [
    second_batch,
    "split L1 1 solid into B3 50cm stacked",
    "factor B2 stacked 0.63",
    "drying B2 1 month",
    "move B2 stacked into 1 loose",
    "move B2 stacked into 4 bag40",
    "lose B2 1 bag40 because torn",
    "move B1 stacked into 8 bag40",
    joining,
  ]
  (before, yard) = (yard_after(entries[..entries.size - 1]), yard_after(entries))
  piles = yard.ledger.piles_by_name()
  expect piles["B1"] == [(:stacked, 8.3), (:bags(40), 0.275), (:loose, 0.4)]
  expect not piles.has("B2") and piles["B3"] == [(:stacked, 1)]
  expect yard.batches == before.batches and yard.ledger.losses == before.ledger.losses
}

// B2 is dry at once, so its wood is never wetter than B1's.
fn with_dry_batch(entries: [Str]) -> List<Str> { [second_batch, "drying B2 0 months"] + entries }

test "a batch that was empty, or lacks a factor, can be joined into" {
  expect yard_after(with_dry_batch(["lose B1 all stacked because fire", joining]))
      .held("B1", :stacked)
    == 2
  expect yard_after([
    "split L1 1 solid into B2 30cm loose",
    "split L1 2 solid into B3 30cm stacked",
    "join B2 into B3",
  ]).ledger.piles_by_name()["B3"] == [(:stacked, 2), (:loose, 1)]
}

test "a batch that was joined into another is empty, and keeps its name" {
  expect refusal(with_dry_batch([joining, joining])) == "B2 has no wood"
  expect refusal(with_dry_batch([joining, second_batch])) == "the name B2 is taken"
  expect yard_after(with_dry_batch([joining, "drying B2 6 months", "join B1 into B2"]))
      .held("B2", :stacked)
    == 9
}

test "a join needs two batches of one species and length" {
  expect refusal([each("join B9 into B1", "join B1 into B9")]) == "there's no batch B9 by this date"
  expect refusal([each("join L1 into B1", "join B1 into L1")])
    == "L1 is logs, and not a batch of split wood"
  expect refusal(["join B1 into B1"]) == "B1 can't be joined into itself"
  expect refusal(["split L1 1 solid into B2 30cm loose", joining])
    == "B2 is birch 30cm, but B1 is birch 50cm"
  expect refusal(["buy L2 alder 1 solid", "split L2 all solid into B2 50cm loose", joining])
    == "B2 is alder 50cm, but B1 is birch 50cm"
}

test "filled bags are joined only into a batch that has the same factor for them" {
  (other, bagging) = ("factor B2 bag40 0.02", "move B2 stacked into 4 bag40")
  expect refusal(with_dry_batch([other, bagging, joining]))
    == "B2 has filled bag40, for which B1 has another factor"
  expect refusal(with_dry_batch(["factor B2 bag60 0.04", "move B2 stacked into 4 bag60", joining]))
    == "B1 has no bag60 factor by this date. Enter: 2026-03-01 factor birch 50cm bag60 FACTOR"
  expect refusal(with_dry_batch([other, bagging, "move B2 all bag40 into loose", joining]))
    == "accepted"
  expect refusal(with_dry_batch([other, "move B1 stacked into 4 bag40", joining])) == "accepted"
}
