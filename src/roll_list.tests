test "a list reads back as it was written" (entries: List<Entry>, form: Form) {
  expect decode(encode(entries, form)) == entries
}

test "a name that a spreadsheet would run or change reads back too" {
  name = each("=1+1", "'=1", "007", "'007", "-", "@home", "a,=b", "a;=b", "\"", "")
  entry = Entry {
    file: "run-001.lrn",
    lane: 1,
    line: name,
    roll: 1,
    of: 1,
    stickers: 1,
    dividers: 0,
    blanks: 0,
    first_order: name,
    last_order: name,
  }

  form = each(Form.all)
  list = encode([entry], form)
  expect decode(list) == [entry]
  expect not list.contains("1,=") and not list.contains("1;=")
}

test "a mistake in the header is reported the same in either form" {
  list = encode([], each(Form.all)).replace("blanks", "blank")
  expect decode(list) fails csv.RecordError { column: "blanks", .. }
}

test "semicolons in an added heading don't hide that a list has commas" {
  expect decode("{encode([]).trim()},{encode([]).replace(",", ";")}") == []
}
