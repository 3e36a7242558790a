import ./words { Mistake }

fn action_of(text: Str) -> Action? { parse("2026-03-01 {text}")?.action }

fn refusal(line: Str) -> Text {
  _ = parse(line) catch e { return e.message }
  "accepted"
}

test "blank lines and comments aren't entries" {
  expect parse(each("", " \t", "# spring", "  # 2026-03-01 buy")) is none
}

test "a figure is for a species and length, or for a batch" {
  pine = Kind { species: "mänd", length: 50 }
  expect action_of("factor MÄND 50cm loose 0,4")
    == :figure(:kind(pine, "MÄND"), :factor(:loose, 0.4))
  expect action_of("factor B1 bag40 0.026") == :figure(:batch("B1"), :factor(:bags(40), 0.026))
  expect action_of("drying mänd 50cm 9 months") == :figure(:kind(pine, "mänd"), :drying(9))
  expect action_of("drying B1 1 month") == :figure(:batch("B1"), :drying(1))
}

test "a split may say what came out, and why some was lost" {
  expect action_of("split L1 10 solid into B1 50cm 13.5 stacked because bark and sawdust")
    == :split(Split {
      logs: "L1",
      source: Source { portion: :amount(10), measure: :solid },
      batch: "B1",
      length: 50,
      target: Target { amount: 13.5, measure: :stacked },
      reason: "bark and sawdust",
    })

  expect action_of("split L1 all solid into B1 50cm loose") is :split(split)
    and split.source.portion == :all
    and split.target.amount is none
}

test "a refusal says what was expected, and how the entry is written" {
  expect refusal("2026-02-30 buy") == "expected a date such as 2027-03-01, but found '2026-02-30'"
  expect refusal("2026-03-01 sell").starts_with("expected one of factor, drying, buy, split")
  expect refusal("2026-03-01 buy L1 birch 5 stacked")
    == "logs are bought by solid volume. Write: buy LOGS SPECIES AMOUNT solid"
  expect refusal("2026-03-01 buy L1 birch 0 solid").starts_with("the amount has to be more than 0")
  expect refusal("2026-03-01 buy L1 birch 5 solid now").starts_with("expected the line to end")
  expect refusal("2026-03-01 factor birch 50cm solid 0.9").starts_with("expected stacked, loose")
  expect refusal("2026-03-01 factor birch 50cm stacked 1.43").contains("from 0.0001 to 1 ")
  expect refusal("2026-03-01 split L1 1 solid into B1 50cm 1 solid").starts_with("split wood is")
}

test "a reason can't be empty, and wood is either dry or any" {
  expect refusal("2026-03-01 measure B1 1 loose because").starts_with("expected a reason")
  expect refusal("2026-03-01 order Mari birch 50cm 5 loose wet")
    .starts_with("expected 'dry' or 'any', but found 'wet'")
}

test "any text after a verb is read or refused" (verb: Verb, rest: Text) {
  _ = action_of("{verb.name} {rest}") catch Mistake(e) { expect e.message.contains("Write: ") }
}

test "an order has to say whether it's for dry wood" {
  expect action_of("order Mari birch 50cm 5 loose dry for 2026-11-01") is :order("Mari", order)
    and order.needs_dry
    and order.wanted_on == Date.of(2026, 11, 1)
  expect action_of("order Mari birch 50cm 5 loose any") is :order(_, other) and not other.needs_dry
  expect refusal("2026-03-01 order Mari birch 50cm 5 loose").starts_with("expected 'dry' or 'any'")
}

test "a join names two batches, and nothing more" {
  expect action_of("join B2 into B1") == :join(Join { source: "B2", target: "B1" })
  expect refusal("2026-03-01 join B2 B1")
    == "expected 'into', but found 'B1'. Write: join BATCH into BATCH"
  expect refusal("2026-03-01 join B2 into").starts_with("expected a batch, but the line ends")
  expect refusal("2026-03-01 join B2 into B1 stacked").starts_with("expected the line to end")
}
