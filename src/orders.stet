// A customer's order, and which wood may fill it.
import time { Date, DayNumber }
import ./batches { Batch, Kind }
import ./measures { Entered, Measure }

pub data Order {
  kind: Kind,
  // What's still to be delivered, which is 0 once the order is filled or cancelled.
  due: Entered,
  measure: Measure,
  needs_dry: Bool,
  // The customer doesn't want it before this day.
  wanted_on: Date?,
}

// The first day on which it could be delivered, if there were wood for it.
pub fn Order.start(self, today: Date) -> DayNumber {
  max(today.day_number(), (@wanted_on else today).day_number())
}

pub type Objection = other_kind | not_dry

// Returns why the order can't take wood from this batch on this day, or none if it can.
pub fn Order.objection(self, batch: Batch, date: Date) -> Objection? {
  if batch.kind != @kind { return :other_kind }
  if @needs_dry and not batch.is_dry(date) { :not_dry } else { none }
}

// The columns Order, Wood, To deliver and Wanted of a report.
pub fn Order.cells(self, name: Str) -> List<Text> {
  [
    name,
    "{@kind} {if @needs_dry { "dry" } else { "any" }}",
    "{@measure.format(@due)} {@measure}",
    @wanted_on.map(date => "{date}") else "",
  ]
}

// Writes a day of delivery, and marks it if it's after the day that the order is wanted.
pub fn Order.date_text(self, date: Date) -> Text {
  if @wanted_on is some(wanted) and wanted < date { "{date} late" } else { "{date}" }
}
