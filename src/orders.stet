// Reads the order file, a CSV file whose rows are in packing order.
import csv
import unicode
import ./labels { Price, Sticker }

pub data Order { line: Text, sticker: Sticker, stickers: u32, spares: u32 }

// The rules share this with the code, so its claims say all that it does.
pub fn group_by_line(orders: [Order]) -> Map<Text, List<Order>> {
  claim every order in orders { result.has(order.line) }
  claim every line, own in result { own == orders.filter(order => order.line == line) }

  orders.group_by(order => order.line)
}

pub data BadOrders { line_number: Int, problem: Text }

BadOrders is Shown {
  fn text(self) -> Text { "line {@line_number}: {@problem}" }
}

const columns: List<Text> = [
  "order", "line", "supermarket", "product", "currency", "price", "stickers", "spares",
]

data Row { line_number: Int, cells: List<Text> }

pub fn parse(text: Str) -> List<Order> {
  // Leaving out the text's blank rows, each one after the header gives one order, in its place.
  claim if succeeds {
    any separator: csv.Separator, rows: List<Row> {
      are_rows_of(rows, text, separator) and are_stated(result, filled_rows(rows))
    }
  }

  // No order appears twice, in any spelling.
  claim if succeeds {
    every j in 0..result.size {
      every i in 0..j {
        appearance(result[i].sticker.order) != appearance(result[j].sticker.order)
      }
    }
  }

  // Each packing line has one spelling, so the rest of the program can compare lines exactly.
  claim if succeeds {
    every a in result {
      every b in result {
        if appearance(a.line) == appearance(b.line) { a.line == b.line }
      }
    }
  }

  separator = separator_of(text)
  var rows = read_rows(text, separator) catch e {
    fail BadOrders { line_number: e.line, problem: "{e.kind.message()}" }
  }

  rows.retain(row => not is_blank(row.cells))
  if rows.first_where(row => may_hide_orders(row, separator, rows.size == 1)) is some(row) {
    fail problem(row, "a quoted cell runs on over lines that look like orders")
  }

  read_orders(rows)
}

// `table_of` is the csv library's definition of a file's rows and cells.
spec fn are_rows_of(rows: [Row], text: Str, separator: csv.Separator) -> Bool {
  rows.map(row => bytes_of(row.cells)) == csv.table_of(csv.without_bom(text, true), separator)
}

spec fn bytes_of(cells: [Text]) -> [List<u8>] { cells.map(cell => cell.bytes) }

spec fn are_stated(orders: [Order], rows: [Row]) -> Bool {
  header = rows.first() else return false
  orders.size == rows.size - 1
    and every at, order in orders { is_stated(order, rows[at + 1], headings(header)) }
}

spec fn headings(header: Row) -> [Text] {
  header.cells.map(cell => unicode.trim(cell).lower_ascii())
}

spec fn filled_rows(rows: [Row]) -> [Row] {
  rows.filter(row => row.cells.any(cell => not cell.is_blank()))
}

// A row with a cell too many or too few, as from an unquoted `4,99`, states nothing.
spec fn is_stated(order: Order, row: Row, names: [Text]) -> Bool {
  row.cells.size == names.size
    and order.line == under("line", row, names)
    and order.sticker.order == under("order", row, names)
    and order.sticker.supermarket == under("supermarket", row, names)
    and order.sticker.product == under("product", row, names)
    and order.sticker.price.currency == under("currency", row, names).upper_ascii()
    and is_amount(under("price", row, names), order.sticker.price.cents)
    and is_number(under("stickers", row, names), order.stickers)
    and is_number(under("spares", row, names), order.spares)
}

spec fn under(heading: Str, row: Row, names: [Text]) -> [u8] {
  if names.find_where(name => name == heading) is some(at) and at < row.cells.size {
    unicode.trim(row.cells[at])
  } else {
    []
  }
}

spec fn is_number(digits: [u8], number: Int) -> Bool {
  digits.size > 0
    and digits.all(digit => '0' <= digit <= '9')
    and value_of_digits(digits, 10) == number
}

// Whole units, and then perhaps a point or a comma, with tenths or hundredths after it.
spec fn is_amount(text: [u8], cents: Int) -> Bool {
  size = text.size
  (cents % 100 == 0 and is_number(text, cents / 100))
    or (size >= 2 and cents % 10 == 0 and has_parts(text, size - 2, cents / 100, cents % 100 / 10))
    or (size >= 3 and has_parts(text, size - 3, cents / 100, cents % 100))
}

spec fn has_parts(text: [u8], mark: Int, whole: Int, fraction: Int) -> Bool {
  text.get(mark) is some('.' | ',')
    and is_number(text[..mark], whole)
    and is_number(text[mark + 1..], fraction)
}

fn read_rows(text: Str, separator: csv.Separator) -> List<Row> {
  claim if succeeds { are_rows_of(result, text, separator) }

  var reader = csv.reader(text, separator), rows = List<Row>()
  while reader.next() {
    invariant reader.separator_byte() == separator and not reader.is_exact()
    invariant rows.map(row => bytes_of(row.cells)) + csv.table_of(reader.remaining(), separator)
      == csv.table_of(csv.without_bom(text, true), separator)

    rows.push(Row { line_number: reader.line, cells: reader.row })
  }

  rows
}

// A spreadsheet saves a row that has been cleared as a row of empty cells.
fn is_blank(cells: [Text]) -> Bool { cells.all(cell => cell.is_blank()) }

// Two stray quotes, such as ditto marks, make one valid cell of all that's between them. That cell
// has a line break and as many parts as an order, and unlike prose it has a count standing alone.
// A header that takes in every row may have the last one's cells as headings instead.
fn may_hide_orders(row: Row, separator: csv.Separator, is_only_row: Bool) -> Bool {
  broken = row.cells.filter(cell => cell.has('\n'))
  if is_only_row {
    return broken.size > 0 and row.cells.any(cell => has_count(cell, separator))
  }

  broken.any(cell => cell.split(separator).count() >= columns.size and has_count(cell, separator))
}

fn has_count(cell: Str, separator: csv.Separator) -> Bool {
  cell.lines().any(line => {
    line.split(separator).any(part => parse_number(unicode.trim(part)) is not none)
  })
}

fn read_orders(rows: [Row]) -> List<Order> {
  claim if succeeds { are_stated(result, rows) }

  names = read_header(rows.first() else Row { line_number: 1, cells: [] })
  var orders = List<Order>(), seen_on = Map<Text, Int>()
  var spellings = Map<Text, (Text, Int)>()  // how each packing line was first typed, and where
  for done, row in rows[1..] {
    invariant orders.size == done
    invariant every order in orders { seen_on.has(appearance(order.sticker.order)) }
    invariant every order in orders { spellings.get(appearance(order.line))?.0 == order.line }

    order = read_order(row, names)
    id = appearance(order.sticker.order)
    if seen_on.get(id) is some(earlier) {
      fail problem(row, "order {order.sticker.order} is already on line {earlier}")
    }

    (spelling, typed_on) =
      spellings.get_or_insert(appearance(order.line), (order.line, row.line_number))

    if spelling != order.line {
      fail problem(
        row,
        "the packing line looks like the one on line {typed_on}, but is typed differently",
      )
    }

    seen_on[id] = row.line_number
    orders.push(order)
  }

  orders
}

// Names have the same appearance if they differ only in case, in invisible characters, in the kind
// and number of spaces between their words, or in how an accent was typed.
pub fn appearance(name: Str) -> Text {
  key = unicode.name_key(visible_words(name))

  // Turkish pairs I with ı, and İ with i, so all four count as one letter.
  if key.is_ascii() { key } else { unicode.nfc(key.replace("ı", "i").replace("i\u{307}", "i")) }
}

fn visible_words(name: Str) -> Text {
  var visible = ""
  for char in name.chars {
    if not unicode.is_default_ignorable(char) { visible.push_char(char) }
  }

  unicode.words(visible).join(" ")
}

const separators: List<csv.Separator> = [',', ';', '\t', '|']

// The header decides, since what's in the cells can mislead a guess. If no separator gives every
// column, the guess is the best one to report a mistake with.
pub fn separator_of(text: Str) -> csv.Separator {
  for separator in separators {
    names = names_in(first_row(text, separator) catch _ { continue })
    if columns.all(column => names.has(column)) { return separator }
  }

  csv.guess_separator(text)
}

// Returns the cells of the first row that isn't blank, or no cells if there's no such row.
fn first_row(text: Str, separator: csv.Separator) -> List<Text> {
  var reader = csv.reader(text, separator)
  while reader.next() {
    if not is_blank(reader.row) { return reader.row }
  }

  []
}

fn names_in(header: [Text]) -> List<Text> { header.map(cell => unicode.trim(cell).lower_ascii()) }

fn read_header(header: Row) -> List<Text> {
  claim if succeeds { result == headings(header) and not header.cells.is_empty() }

  names = names_in(header.cells)
  for column in columns {
    if not names.has(column) { fail problem(header, "there's no column named {column}") }
    if names.count(name => name == column) > 1 {
      fail problem(header, "there's more than one column named {column}")
    }
  }

  names
}

fn read_order(row: Row, names: [Text]) -> Order {
  claim if succeeds { is_stated(result, row, names) }

  if row.cells.size != names.size {
    fail problem(row, "a row has a different number of cells than the header")
  }

  Order {
    line: read_name(row, names, "line"),
    sticker: Sticker {
      order: read_name(row, names, "order"),
      supermarket: read_name(row, names, "supermarket"),
      product: read_name(row, names, "product"),
      price: read_price(row, names),
    },
    stickers: read_count(row, names, "stickers"),
    spares: read_count(row, names, "spares"),
  }
}

fn problem(row: Row, take problem: Text) -> BadOrders {
  BadOrders { line_number: row.line_number, problem }
}

fn cell(row: Row, names: [Text], column: Str) -> Str {
  claim result == under(column, row, names)

  at = names.find_where(name => name == column) else panic("the header has every column")
  unicode.trim(row.cells[at])
}

fn read_name(row: Row, names: [Text], column: Str) -> Text {
  name = cell(row, names, column)
  if visible_words(name).is_empty() { fail problem(row, "{column} is empty") }
  if name.chars.any(char => char.is_unsafe_to_print()) {
    fail problem(row, "{column} has a character that can't be printed")
  }

  name
}

fn read_count(row: Row, names: [Text], column: Str) -> u32 {
  parse_number(cell(row, names, column))
    else fail problem(row, "{column} must be a whole number from 0 to 4294967295")
}

fn read_price(row: Row, names: [Text]) -> Price {
  currency = cell(row, names, "currency").upper_ascii()
  if currency.size != 3 or not currency.bytes.all(byte => byte.is_letter()) {
    fail problem(row, "currency must be three letters, such as EUR")
  }

  cents = parse_cents(cell(row, names, "price"))
    else fail problem(row, "price must be like 4.99 or 4,99, and at most 42949672.95")

  Price { currency, cents }
}

fn parse_number(digits: Str) -> u32? {
  claim if result is some(number) { is_number(digits, number) }

  u32.of(try digits.to_u64())
}

// Takes a point or a comma. Three digits after it are refused, since 1.500 may mean 1500.
fn parse_cents(text: Str) -> u32? {
  claim if result is some(cents) { is_amount(text, cents) }

  (whole, fraction) = text.cut(if text.has(',') { ',' } else { '.' })
  decimals = fraction else "00"
  if not 1 <= decimals.size <= 2 { return none }
  u32.of(Int(try parse_number(whole)) * 100 + try parse_number(decimals.pad_end(2, '0')))
}
