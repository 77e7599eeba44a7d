test "a list reads back as it was written" (entries: List<Entry>, form: Form) {
  expect decode(encode(entries, form)) == entries
}

test "a name that a spreadsheet would run or change reads back too" {
  name = each("=1+1", "'=1", "007", "'007", "-", "@home", "a,=b", "a;=b", "\"", "")
  entry = Entry {
    file: "run-001.lrn",
    lane: 1,
    line: name,
    roll: 1,
    of: 1,
    stickers: 1,
    dividers: 0,
    blanks: 0,
    first_order: name,
    last_order: name,
  }

  form = each(Form.all)
  list = encode([entry], form)
  expect decode(list) == [entry]
  expect not list.contains("1,=") and not list.contains("1;=")
}

test "a mistake in the header is reported the same in either form" {
  list = encode([], each(Form.all)).replace("blanks", "blank")
  expect decode(list) fails csv.RecordError { column: "blanks", .. }
}

test "semicolons in an added heading don't hide that a list has commas" {
  expect decode("{encode([]).trim()},{encode([]).replace(",", ";")}") == []
}

test "a reprint's list reads back as it was written" (rows: List<Replacement>, form: Form) {
  entries = rows.map(row => row.entry())
  expect encode(entries, form, :reprint) == encode_rows(rows, form)
  expect decode(encode(entries, form, :reprint), :reprint) == entries
}

test "a line that's named like a damaged roll keeps its name" (row: Replacement) {
  named = Replacement { ..row, line: each("north, roll 3", "north, roll", ", roll ", "north 3") }
  expect named.entry().replacement() == named
}

expect decode(encode([]), :reprint) fails csv.RecordError { column: "replaces", .. }
