// The roll list, which tells whoever slits the sheet where each roll goes.
import csv

// A reprint's files have names of their own, so that it can't be taken for a job.
pub table Kind | list_name: Str | print_file_prefix: Str {
  job          | "rolls.csv"    | "run"
  reprint      | "reprint.csv"  | "reprint"
}

// Lanes and rolls count from 1. The orders are the first and last to unwind, and are empty if the
// roll has only a divider.
pub data Entry {
  file: Text,
  lane: Int,
  line: Text,
  roll: Int,
  of: Int,
  stickers: Int,
  dividers: Int,
  blanks: Int,
  first_order: Text,
  last_order: Text,
}

pub Entry is csv.Csv { is_saved = true }

// A reprint treats each damaged roll as a packing line of its own, which has this name in an Entry.
pub fn damaged_roll_name(line: Str, roll: Int) -> Text { "{line}, roll {roll}" }

// A row of a reprint's list, where that name is split into `line` and `replaces`.
pub data Replacement {
  file: Text,
  lane: Int,
  line: Text,
  replaces: Int,
  roll: Int,
  of: Int,
  stickers: Int,
  dividers: Int,
  blanks: Int,
  first_order: Text,
  last_order: Text,
}

pub Replacement is csv.Csv { is_saved = true }

fn Entry.replacement(self) -> Replacement {
  Entry { file, lane, line: name, roll, of, stickers, dividers, blanks, first_order, last_order } =
    self
  (start, number) = name.cut_last(' ')
  line = start.strip_suffix(", roll") else panic("a reprint's lines are damaged rolls")
  replaces = number?.to_int() else panic("a damaged roll's name ends with its number")
  Replacement {
    file,
    lane,
    line,
    replaces,
    roll,
    of,
    stickers,
    dividers,
    blanks,
    first_order,
    last_order,
  }
}

fn Replacement.entry(self) -> Entry {
  Replacement { file, lane, roll, of, stickers, dividers, blanks, first_order, last_order, .. } =
    self
  line = damaged_roll_name(@line, @replaces)
  Entry { file, lane, line, roll, of, stickers, dividers, blanks, first_order, last_order }
}

// A Dutch Excel splits at semicolons, and needs a byte-order mark to show accents.
pub table Form | separator: csv.Separator | start: Str {
  plain        | ','                      | ""
  dutch        | ';'                      | "\u{feff}"
}

pub fn form_for(order_separator: csv.Separator) -> Form {
  if order_separator == ';' { :dutch } else { :plain }
}

pub fn encode(entries: [Entry], form: Form = :plain, kind: Kind = :job) -> Text {
  match kind {
    :job => encode_rows(entries, form)
    :reprint => encode_rows(entries.map(entry => entry.replacement()), form)
  }
}

pub fn decode(text: Str, kind: Kind = :job) -> List<Entry> {
  match kind {
    :job => decode_rows<Entry>(text)
    :reprint => decode_rows<Replacement>(text).map(row => row.entry())
  }
}

// People open the list in a spreadsheet, so a name that could run as a formula is escaped.
fn encode_rows<Row: csv.Csv>(rows: [Row], form: Form) -> Text {
  var writer = csv.Writer.for_people(form.separator, line_ending: :lf)
  writer.write_header<Row>()
  for row in rows {
    writer.write_record(row) catch _ { panic("a row has only texts and numbers") }
  }

  form.start + writer.take_text()
}

// Reads either form, with or without the mark. The header decides, since names can mislead a guess.
fn decode_rows<Row: csv.Csv + Owned>(text: Str) -> List<Row> {
  form: Form = if known_columns<Row>(text, :dutch) > known_columns<Row>(text, :plain) {
    :dutch
  } else {
    :plain
  }

  csv.decode<Row>(text, form.separator, csv.RecordOptions { unescape_formulas: true })
}

fn known_columns<Row: csv.Csv>(text: Str, form: Form) -> Int {
  var reader = csv.reader(text, form.separator)
  _ = reader.next() catch _ { return 0 }
  csv.column_names<Row>().count(name => reader.row.has(name))
}
