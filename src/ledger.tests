const stack = Pile { name: "B1", measure: :stacked }
const heap = Pile { name: "B1", measure: :loose }

const occasion = Occasion {
  date: Date { year: 2026, month: 5, day: 1 },
  activity: :moving,
  reason: none,
}

fn ten_in_a_stack() -> Ledger {
  var ledger = Ledger.new()
  ledger.buy(stack, 10)
  ledger
}

test "each transfer that loses wood gets its own line" {
  var ledger = ten_in_a_stack()
  ledger.transfer(stack, 4, heap, 3.5, occasion)
  ledger.transfer(stack, 1, heap, 1, occasion)
  ledger.transfer(stack, 2, stack, 1.9, occasion)
  expect ledger.losses.map(loss => loss.wood) == [0.5, 0.1]
  expect ledger.held(stack) == 4.9 and ledger.held(heap) == 4.5 and ledger.in_yard() == 9.4
}

test "wood that isn't there can't be moved, made, lost or delivered" {
  var ledger = ten_in_a_stack()
  expect ledger.transfer(stack, 4, heap, 4.0000001, occasion) fails :creates_wood
  expect ledger.transfer(stack, 11, heap, 4, occasion) fails :not_enough
  expect ledger.transfer(heap, 1, heap, 0, occasion) fails :not_enough
  expect ledger.deliver(stack, 10.0000001) fails :not_enough
  expect ledger.in_yard() == 10
}

test "a measurement can lower the stock, but not raise it" {
  var ledger = ten_in_a_stack()
  ledger.reconcile(stack, 9, occasion)
  ledger.reconcile(stack, 9.25, occasion)
  expect ledger.held(stack) == 9
  expect ledger.losses.map(loss => loss.wood) == [1]
  expect ledger.surpluses.map(surplus => surplus.wood) == [0.25]
}

test "a pile that has been emptied isn't listed" {
  var ledger = ten_in_a_stack()
  ledger.transfer(stack, 10, heap, 10, occasion)
  expect ledger.piles_by_name()["B1"] == [(:loose, 10)]
}

test "a purchase that the totals can't hold is refused" {
  var ledger = ten_in_a_stack()
  ledger.buy(stack, 900_000_000_000)
  expect ledger.buy(heap, 900_000_000_000) fails :too_much
}
