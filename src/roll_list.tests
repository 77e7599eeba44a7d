test "a list reads back as it was written" (entries: List<Entry>) {
  expect decode(encode(entries)) == entries
}

test "a name that a spreadsheet would run or change reads back too" {
  name = each("=1+1", "'=1", "007", "'007", "-", "@home", "a,=b", "a;=b", "\"", "")
  entry = Entry {
    file: "run-001.lrn",
    lane: 1,
    line: name,
    roll: 1,
    of: 1,
    stickers: 1,
    dividers: 0,
    blanks: 0,
    first_order: name,
    last_order: name,
  }

  expect decode(encode([entry])) == [entry]
  expect not encode([entry]).contains("1,=")
}
