// The roll list, which tells whoever slits the sheet where each roll goes.
import csv
import ./date_names { looks_like_date }
import ./destination { Destination }

// A reprint's files have names of their own, so that it can't be taken for a job.
pub table Kind | list_name: Str | print_file_prefix: Str {
  job          | "rolls.csv"    | "run"
  reprint      | "reprint.csv"  | "reprint"
}

// Lanes and rolls count from 1. The orders are the first and last to unwind, and are empty if the
// roll has only a divider.
pub data Entry {
  file: Text,
  lane: Int,
  line: Text,
  replaces: Int? = none,  // in a reprint, the number of the line's damaged roll
  roll: Int,
  of: Int,
  stickers: Int,
  dividers: Int,
  blanks: Int,
  first_order: Text,
  last_order: Text,
}

pub Entry is csv.Csv {
  is_saved = true
  skip replaces
}

pub fn Entry.destination(self) -> Destination { Destination { line: @line, replaces: @replaces } }

// An Entry as a reprint's list has it. A job's has no column `replaces`, and this one needs it.
pub data Replacement {
  file: Text,
  lane: Int,
  line: Text,
  replaces: Int,
  roll: Int,
  of: Int,
  stickers: Int,
  dividers: Int,
  blanks: Int,
  first_order: Text,
  last_order: Text,
}

pub Replacement is csv.Csv { is_saved = true }

fn Entry.replacement(self) -> Replacement {
  Entry { file, lane, line, roll, of, stickers, dividers, blanks, first_order, last_order, .. } =
    self
  replaces = @replaces else panic("each of a reprint's rolls replaces one")
  Replacement {
    file,
    lane,
    line,
    replaces,
    roll,
    of,
    stickers,
    dividers,
    blanks,
    first_order,
    last_order,
  }
}

fn Replacement.entry(self) -> Entry {
  Replacement { file, lane, line, replaces, roll, of, stickers, dividers, blanks, .. } = self
  Replacement { first_order, last_order, .. } = self
  Entry {
    file,
    lane,
    line,
    replaces,
    roll,
    of,
    stickers,
    dividers,
    blanks,
    first_order,
    last_order,
  }
}

// A Dutch Excel splits at semicolons, and needs a byte-order mark to show accents.
pub table Form | separator: csv.Separator | start: Str {
  plain        | ','                      | ""
  dutch        | ';'                      | "\u{feff}"
}

pub fn form_for(order_separator: csv.Separator) -> Form {
  if order_separator == ';' { :dutch } else { :plain }
}

pub fn encode(entries: [Entry], form: Form = :plain, kind: Kind = :job) -> Text {
  var header = csv.Writer.for_people(form.separator, line_ending: :lf)
  columns = match kind {
    :job => write_header<Entry>(edit header)
    :reprint => write_header<Replacement>(edit header)
  }

  var list = form.start + header.take_text()
  for entry in entries {
    // A writer has one format for each column, so each row needs a writer of its own.
    formats = columns.map(column => entry.format_for(column))
    var writer = csv.Writer.for_people(form.separator, formats, line_ending: :lf)
    writer.use_header(columns)
    {
      match kind {
        :job => writer.write_record(entry)
        :reprint => writer.write_record(entry.replacement())
      }
    } catch _ {
      panic("a row has only texts and numbers")
    }

    list.add(writer.take_text())
  }

  list
}

// Returns the columns' names.
fn write_header<Row: csv.Csv>(edit writer: csv.Writer) -> List<Text> {
  writer.write_header<Row>()
  csv.column_names<Row>()
}

// People open the list in a spreadsheet, so a name that it would run or change is marked with a '.
// The other columns hold nothing that anyone typed.
fn Entry.format_for(self, column: Str) -> csv.ColumnFormat {
  match column {
    "line" => format_for_name(@line)
    "first_order" => format_for_name(@first_order)
    "last_order" => format_for_name(@last_order)
    else => :general
  }
}

// The library only marks a date among :codes, where it marks every name with a digit.
fn format_for_name(name: Str) -> csv.ColumnFormat {
  if looks_like_date(name) { :codes } else { :words }
}

pub fn decode(text: Str, kind: Kind = :job) -> List<Entry> {
  match kind {
    :job => decode_rows<Entry>(text)
    :reprint => decode_rows<Replacement>(text).map(row => row.entry())
  }
}

// Reads either form, with or without the mark. The header decides, since names can mislead a guess.
fn decode_rows<Row: csv.Csv + Owned>(text: Str) -> List<Row> {
  form: Form = if known_columns<Row>(text, :dutch) > known_columns<Row>(text, :plain) {
    :dutch
  } else {
    :plain
  }

  csv.decode<Row>(text, form.separator, csv.RecordOptions { unescape_formulas: true })
}

fn known_columns<Row: csv.Csv>(text: Str, form: Form) -> Int {
  var reader = csv.reader(text, form.separator)
  _ = reader.next() catch _ { return 0 }
  csv.column_names<Row>().count(name => reader.row.has(name))
}
