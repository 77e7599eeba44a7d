// The roll list, which tells whoever slits the sheet where each roll goes.
import csv

pub const file_name = "rolls.csv"

// Lanes and rolls count from 1. The orders are the first and last to unwind, and are empty if the
// roll has only a divider.
pub data Entry {
  file: Text,
  lane: Int,
  line: Text,
  roll: Int,
  of: Int,
  stickers: Int,
  dividers: Int,
  blanks: Int,
  first_order: Text,
  last_order: Text,
}

pub Entry is csv.Csv { is_saved = true }

// A Dutch Excel splits at semicolons, and needs a byte-order mark to show accents.
pub table Form | separator: csv.Separator | start: Str {
  plain        | ','                      | ""
  dutch        | ';'                      | "\u{feff}"
}

pub fn form_for(order_separator: csv.Separator) -> Form {
  if order_separator == ';' { :dutch } else { :plain }
}

// People open the list in a spreadsheet, so a name that could run as a formula is escaped.
pub fn encode(entries: [Entry], form: Form = :plain) -> Text {
  var writer = csv.Writer.for_people(form.separator, line_ending: :lf)
  writer.write_header<Entry>()
  for entry in entries {
    writer.write_record(entry) catch _ { panic("an entry has only texts and numbers") }
  }

  form.start + writer.take_text()
}

// Reads either form, with or without the mark. The header decides, since names can mislead a guess.
pub fn decode(text: Str) -> List<Entry> {
  form: Form = if known_columns(text, :dutch) > known_columns(text, :plain) {
    :dutch
  } else {
    :plain
  }

  csv.decode<Entry>(text, form.separator, csv.RecordOptions { unescape_formulas: true })
}

fn known_columns(text: Str, form: Form) -> Int {
  var reader = csv.reader(text, form.separator)
  _ = reader.next() catch _ { return 0 }
  csv.column_names<Entry>().count(name => reader.row.has(name))
}
