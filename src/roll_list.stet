// The roll list, which tells whoever slits the sheet where each roll goes.
import csv

pub const file_name = "rolls.csv"

// Lanes and rolls count from 1. The orders are the first and last to unwind, and are empty if the
// roll has only a divider.
pub data Entry {
  file: Text,
  lane: Int,
  line: Text,
  roll: Int,
  of: Int,
  stickers: Int,
  dividers: Int,
  blanks: Int,
  first_order: Text,
  last_order: Text,
}

pub Entry is csv.Csv { is_saved = true }

// People open the list in a spreadsheet, so a name that could run as a formula is escaped.
pub fn encode(entries: [Entry]) -> Text {
  var writer = csv.Writer.for_people(',', line_ending: :lf)
  writer.write_header<Entry>()
  for entry in entries {
    writer.write_record(entry) catch _ { panic("an entry has only texts and numbers") }
  }

  writer.take_text()
}

pub fn decode(text: Str) -> List<Entry> {
  csv.decode<Entry>(text, ',', csv.RecordOptions { unescape_formulas: true })
}
