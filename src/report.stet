// What every report is made of.
import unicode { Align }

// `warnings` name the factors and drying months that the report lacked, and how to enter each.
pub data Report { text: Text = "", warnings: Set<Text> = Set() }

// Adds a paragraph.
pub fn Report.say(edit self, line: Str) {
  if not @text.is_empty() { @text.add("\n") }
  @text.add("{line}\n")
}

pub fn Report.tabulate(edit self, rows: [List<Text>], alignments: [Align]) {
  @say(unicode.format_table(rows, alignments).trim_end())
}
