// These start from the yard of yard.tests, whose B1 was split on 1 March and is dry on 1 September.
import ./entries { Action, Entry }
import ./yard { joining, refusal, second_batch, yard_after }

test "wood isn't joined into a batch in which it would count as dry while it's wet" {
  expect refusal([second_batch, joining]).starts_with("B2 isn't dry until 2026-11-01")
  expect refusal([second_batch, "lose B1 all stacked because fire", joining])
    .starts_with("B2 isn't dry until 2026-11-01")
  expect refusal([second_batch, "drying B1 9 months", "join B1 into B2"])
    .starts_with("B1 isn't dry until 2026-12-01")
  expect refusal([second_batch, "join B1 into B2"]) == "accepted"
  expect refusal([second_batch, "drying B2 4 months", joining]) == "accepted"
}

test "a join asks for drying months just if it can't tell without them" {
  (older, younger) = ("split L1 1 solid into C1 30cm loose", "split L1 1 solid into C2 30cm loose")
  expect refusal([older, younger, each("join C1 into C2", "join C2 into C1")]) == "accepted"

  in_april = "2026-04-01 {older}"
  expect refusal([younger, in_april, "join C1 into C2"]) == "accepted"
  expect refusal([younger, in_april, "join C2 into C1"])
    == "C2 has no drying months by this date. Enter: 2026-05-01 drying birch 30cm N months"
  expect refusal([younger, in_april, "drying C2 0 months", "join C2 into C1"]) == "accepted"
  expect refusal([
    younger,
    in_april,
    "drying C2 6 months",
    each("join C1 into C2", "join C2 into C1"),
  ]).starts_with("C1 has no drying months")
}

// B1 was split on 1 March, and takes in B2, which was split on 1 May and is dry on 1 November.
fn with_younger_wood(entries: [Str]) -> List<Str> {
  [second_batch, "drying B1 12 months", joining] + entries
}

fn hurried(name: Str, dry_on: Str) -> Text {
  "{name} has taken in wood that was split later and isn't dry until {dry_on}, "
    + "but these months would count it as dry sooner"
}

test "a batch's own months have to last until all the younger wood in it is dry" {
  expect refusal(with_younger_wood(["drying B1 7 months"])) == hurried("B1", "2026-11-01")
  expect refusal(with_younger_wood(["drying B1 8 months"])) == "accepted"
  third = ["split L1 1 solid into B3 50cm loose", "drying B3 9 months", "join B3 into B1"]
  expect refusal(with_younger_wood(third + ["drying B1 0 months"])) == hurried("B1", "2027-02-01")

  // Months for the batch that was left empty say nothing of the wood that it had.
  expect refusal(with_younger_wood(["drying B2 0 months", "drying B1 7 months"]))
    == hurried("B1", "2026-11-01")
}

test "younger wood is no reason to refuse from the day that it's dry" {
  var yard = yard_after(with_younger_wood([]))
  action = Action.figure(:batch("B1"), :drying(0))
  expect yard.apply(Entry { date: Date { year: 2026, month: 10, day: 31 }, action }) fails _
  yard.apply(Entry { date: Date { year: 2026, month: 11, day: 1 }, action })
}

test "younger wood keeps its own dry day through several joins" {
  onward = [
    "2026-03-01 split L1 1 solid into B0 50cm loose",
    "drying B0 18 months",
    "join B1 into B0",
  ]
  expect refusal(with_younger_wood(onward + ["drying B0 7 months"])) == hurried("B0", "2026-11-01")
  expect refusal(with_younger_wood(onward + ["drying B0 8 months"])) == "accepted"
}

test "wood that was joined with no months has those that it had at its next join" {
  entries = [
    "2026-03-01 split L1 1 solid into C0 30cm loose",
    "2026-04-01 split L1 1 solid into C1 30cm loose",
    "split L1 1 solid into C2 30cm loose",
    "join C1 into C2",
    "drying C2 3 months",
    "drying C0 12 months",
    "join C2 into C0",
  ]
  expect refusal(entries + ["drying C0 4 months"]) == hurried("C0", "2026-08-01")
  expect refusal(entries + ["drying C0 5 months"]) == "accepted"
}

test "wood that was split on the same day, or has left the batch, is no reason to refuse" {
  (shorter, third) = ("drying B1 0 months", "split L1 1 solid into B3 50cm loose")
  expect refusal([second_batch, third, "join B3 into B2", "drying B2 0 months"]) == "accepted"
  expect refusal(with_younger_wood([third, "drying B3 12 months", "join B1 into B3", shorter]))
    == "accepted"

  burnt = "lose B1 all stacked because fire"
  older = "2026-03-01 split L1 1 solid into B0 50cm loose"
  expect refusal(with_younger_wood([burnt, shorter])) == "accepted"
  expect refusal(with_younger_wood([older, burnt, "join B0 into B1", shorter])) == "accepted"
  expect refusal(with_younger_wood(["lose B1 12 stacked because fire", shorter]))
    == hurried("B1", "2026-11-01")
}
