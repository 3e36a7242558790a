import ./measures { Solid }

const birch = Kind { species: "birch", length: 50 }
const alder = Kind { species: "alder", length: 50 }

fn need(wood: Solid, kind: Kind = birch, month: time.Month = 1) -> NewWood {
  NewWood { kind, amount: 1, wood, split_by: Date { year: 2027, month, day: 1 } }
}

test "a row's logs are rounded up once, after the loss" {
  expect logs_for([need(0.03), need(0.07)], 0) == 100
  expect logs_for([need(0.1000001)], 0) == 200
  expect logs_for([need(9.5)], 5) == 10_000
  expect logs_for([need(9.5000001)], 5) == 10_100
  expect logs_for([need(0.001)], 99) == 100
}

test "a row can have more logs than any book" {
  expect logs_text(logs_for(List.filled(1000, need(100_000_000_000)), 99))
    == "10000000000000000.000"
}

test "rows go by day, and then by the first order of their kind" {
  needs = [need(1, alder, month: 2), need(2, alder), need(3), need(4, alder)]
  rows = work_for(needs, [birch, alder, birch], 0)
  expect rows.map(row => "{row.day} {row.kind} {logs_text(row.logs)}")
    == ["2027-01-01 birch 50cm 3.000", "2027-01-01 alder 50cm 6.000", "2027-02-01 alder 50cm 1.000"]
}
