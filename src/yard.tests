import ./book { Book }

const opening = """
  2026-03-01 factor birch 50cm stacked 0.7
  2026-03-01 factor birch 50cm loose 0.4
  2026-03-01 factor birch 50cm bag40 0.025
  2026-03-01 factor alder 30cm stacked 0.72
  2026-03-01 drying birch 50cm 6 months
  2026-03-01 buy L1 birch 20 solid
  2026-03-01 split L1 7 solid into B1 50cm stacked
  """

// Returns the yard after the opening entries and then these, which are all made on 1 May 2026.
fn yard_after(entries: [Str]) -> Yard {
  text = opening + entries.map(entry => "\n2026-05-01 {entry}").join("")
  Book.parse(text).yard_on(Date { year: 2026, month: 5, day: 1 })
}

fn refusal(entries: [Str]) -> Text {
  _ = yard_after(entries) catch e { return e.message }
  "accepted"
}

fn Yard.held(self, name: Str, measure: Measure) -> Solid { @ledger.held(Pile { name, measure }) }
fn Yard.lost(self) -> List<Solid> { @ledger.losses.map(loss => loss.wood) }

test "what doesn't come out of splitting is a loss" {
  yard = yard_after(["split L1 10 solid into B2 50cm 13.5 stacked"])
  expect yard.held("L1", :solid) == 3 and yard.held("B2", :stacked) == 9.45
  expect yard.lost() == [0.55]
}

test "splitting with only one amount loses nothing" {
  yard =
    yard_after(["split L1 solid into B2 50cm 5 loose", "split L1 all solid into B3 25cm loose"])
  expect yard.held("B2", :loose) == 2 and yard.held("B3", :loose) == 11
  expect yard.lost() == []
}

test "what fills no whole bag stays where it was" {
  yard = yard_after(["split L1 0.11 solid into B2 50cm bag40"])
  expect yard.held("B2", :bags(40)) == 0.1 and yard.held("L1", :solid) == 12.9
  expect refusal(["split L1 0.02 solid into B2 50cm bag40"]).starts_with("that's too little wood")
}

test "splitting can't make wood, or use logs that aren't there" {
  expect refusal(["split L1 7 solid into B2 50cm 10.001 stacked"])
    .starts_with("that would create wood: 7.000 solid was taken, but 7.0007 came out")
  expect refusal(["split L1 13.001 solid into B2 50cm stacked"]) == "L1 has only 13.000 solid"
  expect refusal(["split L9 1 solid into B2 50cm loose"]) == "there are no logs L9 by this date"
  expect refusal(["split L1 1 loose into B2 50cm loose"]) == "L1 is logs, which are only solid"
  expect refusal(["split L1 solid into B2 50cm loose"]).starts_with("give the amount")
}

test "a missing factor stops the entry" {
  expect refusal(["split L1 7 solid into B2 30cm 9 stacked"])
    == "B2 has no stacked factor. Enter: factor birch 30cm stacked FACTOR"
}

test "logs and batches each have a name of their own" {
  expect refusal(["buy B1 alder 1 solid"]) == "the name B1 is taken"
  expect refusal(["split L1 1 solid into L1 50cm loose"]) == "the name L1 is taken"
  expect refusal(["drying L1 3 months"]) == "L1 is logs, and not a batch of split wood"
  expect refusal(["drying B9 3 months"]) == "there's no batch B9 by this date"
}

test "a new factor changes neither the wood nor the count of filled bags" {
  expect yard_after(["factor B1 stacked 0.5"]).held("B1", :stacked) == 7
  expect refusal(["split L1 solid into B2 50cm 4 bag40", "factor B2 bag40 0.02"])
    == "B2 has such bags filled, and a new factor would change their count"
}
