// Tells the owner of a factor or drying months that are missing, and what to enter. Refusals and
// the reports' warnings use the same words.
import time { Date }
import ./batches { Batch, Kind }
import ./entries { drying_text, factor_text }
import ./measures { Measure }

pub fn missing_factor(batch: Batch, measure: Measure) -> Text {
  ask_for_factor(batch.name, batch.kind, measure, batch.split_on)
}

pub fn missing_drying(batch: Batch) -> Text {
  ask_for_drying(batch.name, batch.kind, batch.split_on)
}

// Wood that's yet to be split has no batch, so it goes by its species and length.
pub fn missing_standard_factor(kind: Kind, measure: Measure, today: Date) -> Text {
  ask_for_factor("{kind}", kind, measure, today)
}

pub fn missing_standard_drying(kind: Kind, today: Date) -> Text {
  ask_for_drying("{kind}", kind, today)
}

fn ask_for_factor(name: Str, kind: Kind, measure: Measure, split_on: Date) -> Text {
  ask(name, "{measure} factor", split_on, factor_text(kind, measure, "FACTOR"))
}

fn ask_for_drying(name: Str, kind: Kind, split_on: Date) -> Text {
  ask(name, "drying months", split_on, drying_text(kind, "N"))
}

// With no date the entry would be for today, which is too late for whatever needed it earlier.
fn ask(name: Str, figure: Str, split_on: Date, entry: Str) -> Text {
  "{name} has no {figure} by this date. Enter: {split_on} {entry}"
}
