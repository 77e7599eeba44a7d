test "a list reads back as it was written" (drawn: List<Entry>, form: Form) {
  entries = drawn.map(entry => Entry { ..entry, replaces: none })  // as in any job
  expect decode(encode(entries, form)) == entries
}

test "a name that a spreadsheet would run or change reads back too" {
  name = each("=1+1", "'=1", "007", "'007", "-", "@home", "a,=b", "a;=b", "\"", "")
  entry = Entry {
    file: "run-001.lrn",
    lane: 1,
    line: name,
    roll: 1,
    of: 1,
    stickers: 1,
    dividers: 0,
    blanks: 0,
    first_order: name,
    last_order: name,
  }

  form = each(Form.all)
  list = encode([entry], form)
  expect decode(list) == [entry]
  expect not list.contains("1,=") and not list.contains("1;=")
}

test "a mistake in the header is reported the same in either form" {
  list = encode([], each(Form.all)).replace("blanks", "blank")
  expect decode(list) fails csv.RecordError { column: "blanks", .. }
}

test "semicolons in an added heading don't hide that a list has commas" {
  expect decode("{encode([]).trim()},{encode([]).replace(",", ";")}") == []
}

test "a reprint's list reads back as it was written" (rows: List<Replacement>, form: Form) {
  entries = rows.map(row => row.entry())
  expect decode_rows<Replacement>(encode(entries, form, :reprint)) == rows
  expect decode(encode(entries, form, :reprint), :reprint) == entries
}

test "a line that's named like a damaged roll keeps its name" (row: Replacement) {
  named = Replacement { ..row, line: each("north, roll 3", "north, roll", ", roll ", "north 3") }
  expect named.entry().replacement() == named
}

test "a job's list ignores a column called replaces" {
  entry = entry_with(["north", "AH-101", "AH-102"], :reprint)
  expect decode(encode([entry], kind: :reprint)) == [Entry { ..entry, replaces: none }]
}

expect decode(encode([]), :reprint) fails csv.RecordError { column: "replaces", .. }

// Written out from README.md's rule for dates, one word at a time.
const month_words = """
  january february march april may june july august september october november december
  januari februari maart mei juni juli augustus oktober
  jan feb mar maa apr jun jul aug sep oct okt nov dec mrt sept
  """

const other_words = "AH x ma marc MARKT WAAR febr septe mär émar marë marmar mai mar\u{301}"

// Returns the cell that a row of either list has for a name, in each column of names.
fn cells_for(name: Text, form: Form, kind: Kind) -> List<Text> {
  [0, 1, 2].map(column => {
    var names: List<Text> = ["north", "AH-101", "AH-102"]
    names[column] = name
    entry = entry_with(names, kind)
    list = encode([entry], form, kind)
    expect decode(list, kind) == [entry]
    [header, row] = csv.rows(list, form.separator) else panic("it has one roll")
    row[header.find(["line", "first_order", "last_order"][column]) else panic("it's a column")]
  })
}

fn entry_with(names: [Text], kind: Kind) -> Entry {
  Entry {
    file: "run-001.lrn",
    lane: 1,
    line: names[0],
    replaces: if kind == :job { none } else { 3 },
    roll: 1,
    of: 1,
    stickers: 0xffff_ffff,
    dividers: 0,
    blanks: 10,
    first_order: names[1],
    last_order: names[2],
  }
}

test "each month's name is marked beside a digit, and only then" {
  word = each(month_words.words().list())
  form = each(Form.all)
  kind = each(Kind.all)
  for name in ["{word}12", "1 {word.upper_ascii()}", "3-{word}-27"] {
    expect cells_for(name, form, kind).all(cell => cell == "'{name}")
  }

  for name in ["{word}", "{word}-", "{word}x1", "1 {word} {word}", "{word[..1]}1{word[1..]}"] {
    expect cells_for(name, form, kind).all(cell => cell == name)
  }
}

table Sign | text: Str {
  zero     | "0"
  seven    | "7"
  space    | " "
  dash     | "-"
  slash    | "/"
  comma    | ","
  mark     | "'"
  quote    | "\""
  equals   | "="
  euro     | "€"
}

// A word has capitals where `capitals` has bits.
data Word { is_month: Bool, pick: u8, capitals: u16, after: List<Sign> }

fn Word.text(self) -> Text {
  choices = (if @is_month { month_words } else { other_words }).words().list()
  var text = ""
  for at, char in choices[Int(@pick) % choices.size].char_list() {
    text.add(if (Int(@capitals) >> at) & 1 == 1 { "{char}".upper_ascii() } else { "{char}" })
  }

  text + @after.map(sign => sign.text).join("")
}

test "a name that a spreadsheet would take for a date is marked, and any other is as it was" (
  before: List<Sign>,
  first: Word,
  second: Word?,
  form: Form,
  kind: Kind,
) {
  name = before.map(sign => sign.text).join("") + first.text() + (second?.text() else "")
  has_digit = (before + first.after).any(sign => sign is :zero | :seven)
  if first.is_month and second is none and has_digit {
    expect cells_for(name, form, kind).all(cell => cell.starts_with("'"))
    return
  }

  entry = entry_with([name, name, name], kind)
  var writer = csv.Writer.for_people(form.separator, line_ending: :lf)
  if kind == :job {
    writer.write_header<Entry>()
    writer.write_record(entry)
  } else {
    writer.write_header<Replacement>()
    writer.write_record(entry.replacement())
  }

  expect encode([entry], form, kind) == form.start + writer.take_text()
}
