import ./book { Book }
import ./samples { two_batches }

const today = Date { year: 2026, month: 10, day: 1 }

// Returns each order's Ready day and wood, as they were served. B1 and B2 are 35 loose each. B1 is
// dry, B2 will be on 1 December, and today's wood on 1 April.
fn served(entries: [Str]) -> List<Text> {
  book = two_batches + entries.map(entry => "2026-09-20 {entry}\n").join("")
  share_out(Book.parse(book).yard_on(today), today).served.map(one => {
    draws = one.draws.map(draw => ", {draw.batch} {draw.amount}").join("")
    rest = one.new_wood.map(new => ", {new.amount} split by {new.split_by}") else ""
    "{one.name} {one.ready}{draws}{rest}"
  })
}

test "a dry order that the batches can fill early comes first, and any other holds nothing yet" {
  expect served([
    "order Wet birch 50cm 10 loose any",
    "order Big birch 50cm 71 loose dry",
    "order Mari birch 50cm 40 loose dry",
  ])
    == [
      "Mari 2026-12-01, B2 35.000, B1 5.000",
      "Wet 2026-10-01, B1 10.000",
      "Big 2027-04-01, B1 20.000, 51.000 split by 2026-10-01",
    ]
}

test "an order isn't early if today's wood would be dry on its date" {
  wet = "order Wet birch 50cm 70 loose any"
  expect served([wet, "order Mari birch 50cm 1 loose dry for 2027-03-31"])[0]
    == "Mari 2027-03-31, B2 1.000"
  expect served([wet, "order Mari birch 50cm 1 loose dry for 2027-04-01"])[1]
    == "Mari 2027-04-01, 1.000 split by 2026-10-01"
}

test "the others are served by the day to split by, and not by their Ready day" {
  expect served([
    "order Wet birch 50cm 40 loose any for 2027-05-01",
    "order Dry birch 50cm 40 loose dry for 2027-10-01",
  ])
    == [
      "Dry 2027-10-01, B2 35.000, B1 5.000",
      "Wet 2027-05-01, B1 30.000, 10.000 split by 2027-05-01",
    ]
}

test "a batch that dries more slowly than new wood is left for a later order" {
  expect served([
    "drying B2 12 months",
    "order Mari birch 50cm 40 loose dry",
    "order Kool birch 50cm 5 loose dry for 2027-06-01",
  ]) == ["Mari 2027-04-01, B1 35.000, 5.000 split by 2026-10-01", "Kool 2027-06-01, B2 5.000"]
}

test "a kind that lacks a figure serves no order, whatever its batches have of their own" {
  entries = [
    "factor B1 bag50 0.025",
    "order Mari birch 50cm 1 loose dry",
    "order Shop birch 50cm 1 bag50 dry",
    "order Saun birch 30cm 1 solid any",
  ]
  expect served(entries) == ["Saun 2026-10-01, 1.000 split by 2026-10-01"]
  expect served(entries[..] + ["cancel Shop"])[0] == "Mari 2026-10-01, B1 1.000"
}
