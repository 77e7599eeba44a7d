// The roll list, which tells whoever slits the sheet where each roll goes.
import csv
import unicode

// A reprint's files have names of their own, so that it can't be taken for a job.
pub table Kind | list_name: Str | print_file_prefix: Str {
  job          | "rolls.csv"    | "run"
  reprint      | "reprint.csv"  | "reprint"
}

// Lanes and rolls count from 1. The orders are the first and last to unwind, and are empty if the
// roll has only a divider.
pub data Entry {
  file: Text,
  lane: Int,
  line: Text,
  roll: Int,
  of: Int,
  stickers: Int,
  dividers: Int,
  blanks: Int,
  first_order: Text,
  last_order: Text,
}

pub Entry is csv.Csv { is_saved = true }

// A reprint treats each damaged roll as a packing line of its own, which has this name in an Entry.
pub fn damaged_roll_name(line: Str, roll: Int) -> Text { "{line}, roll {roll}" }

// A row of a reprint's list, where that name is split into `line` and `replaces`.
pub data Replacement {
  file: Text,
  lane: Int,
  line: Text,
  replaces: Int,
  roll: Int,
  of: Int,
  stickers: Int,
  dividers: Int,
  blanks: Int,
  first_order: Text,
  last_order: Text,
}

pub Replacement is csv.Csv { is_saved = true }

fn Entry.replacement(self) -> Replacement {
  Entry { file, lane, line: name, roll, of, stickers, dividers, blanks, first_order, last_order } =
    self
  (start, number) = name.cut_last(' ')
  line = start.strip_suffix(", roll") else panic("a reprint's lines are damaged rolls")
  replaces = number?.to_int() else panic("a damaged roll's name ends with its number")
  Replacement {
    file,
    lane,
    line,
    replaces,
    roll,
    of,
    stickers,
    dividers,
    blanks,
    first_order,
    last_order,
  }
}

fn Replacement.entry(self) -> Entry {
  Replacement { file, lane, roll, of, stickers, dividers, blanks, first_order, last_order, .. } =
    self
  line = damaged_roll_name(@line, @replaces)
  Entry { file, lane, line, roll, of, stickers, dividers, blanks, first_order, last_order }
}

// A Dutch Excel splits at semicolons, and needs a byte-order mark to show accents.
pub table Form | separator: csv.Separator | start: Str {
  plain        | ','                      | ""
  dutch        | ';'                      | "\u{feff}"
}

pub fn form_for(order_separator: csv.Separator) -> Form {
  if order_separator == ';' { :dutch } else { :plain }
}

pub fn encode(entries: [Entry], form: Form = :plain, kind: Kind = :job) -> Text {
  match kind {
    :job => encode_rows(entries, form)
    :reprint => encode_rows(entries.map(entry => entry.replacement()), form)
  }
}

pub fn decode(text: Str, kind: Kind = :job) -> List<Entry> {
  match kind {
    :job => decode_rows<Entry>(text)
    :reprint => decode_rows<Replacement>(text).map(row => row.entry())
  }
}

// A row of either list, which has these names in its `name_columns`.
trait Named { names(self) -> [Str; 3] }

const name_columns: List<Text> = ["line", "first_order", "last_order"]

Entry is Named {
  fn names(self) -> [Str; 3] { [@line, @first_order, @last_order] }
}

Replacement is Named {
  fn names(self) -> [Str; 3] { [@line, @first_order, @last_order] }
}

// People open the list in a spreadsheet, so a name that it would run or change is marked with a '.
fn encode_rows<Row: csv.Csv + Named>(rows: [Row], form: Form) -> Text {
  columns = csv.column_names<Row>()
  var header = csv.Writer.for_people(form.separator, line_ending: :lf)
  header.write_header<Row>()
  var list = form.start + header.take_text()
  for row in rows {
    // The library only marks a date among :codes, where it marks every name with a digit. So each
    // row has a writer of its own.
    formats = columns.map(column => format_for(column, row.names()))
    var writer = csv.Writer.for_people(form.separator, formats, line_ending: :lf)
    writer.use_header(columns)
    writer.write_record(row) catch _ { panic("a row has only texts and numbers") }
    list.add(writer.take_text())
  }

  list
}

fn format_for(column: Str, names: [Str; 3]) -> csv.ColumnFormat {
  at = name_columns.find(column) else return if column == "file" { :words } else { :general }
  if looks_like_date(names[at]) { :codes } else { :words }
}

const months = """
  january february march april may june july august september october november december
  januari februari maart april mei juni juli augustus september oktober november december
  """

const month_names: Set<Text> =
  Set.of(months.words().list().flat_map(month => ["{month}", "{month[..3]}"]) + ["mrt", "sept"])

// Whether a name has a digit, and its only letters are one unbroken word that names a month.
fn looks_like_date(name: Str) -> Bool {
  if not name.bytes.any(byte => byte.is_digit()) { return false }
  chars = unicode.nfc(name).char_list()
  first = chars.find_where(unicode.is_letter) else return false
  last = chars.find_last_where(unicode.is_letter) else panic("it has a letter")
  month_names.has(chars[first..=last].map(char => "{char.lower_ascii()}").join(""))
}

// Reads either form, with or without the mark. The header decides, since names can mislead a guess.
fn decode_rows<Row: csv.Csv + Owned>(text: Str) -> List<Row> {
  form: Form = if known_columns<Row>(text, :dutch) > known_columns<Row>(text, :plain) {
    :dutch
  } else {
    :plain
  }

  csv.decode<Row>(text, form.separator, csv.RecordOptions { unescape_formulas: true })
}

fn known_columns<Row: csv.Csv>(text: Str, form: Form) -> Int {
  var reader = csv.reader(text, form.separator)
  _ = reader.next() catch _ { return 0 }
  csv.column_names<Row>().count(name => reader.row.has(name))
}
