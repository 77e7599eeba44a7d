// Reads the order file, a CSV file whose rows are in packing order.
import csv
import unicode
import ./labels { Price, Sticker }

pub data Order { line: Text, sticker: Sticker, stickers: u32, spares: u32 }

pub data BadOrders { line_number: Int, problem: Text }

BadOrders is Shown {
  fn text(self) -> Text { "line {@line_number}: {@problem}" }
}

const columns: List<Text> = [
  "order", "line", "supermarket", "product", "currency", "price", "stickers", "spares",
]

// A row's cells, which are in the order of the header's names.
data Row { line_number: Int, cells: List<Text> }

pub fn parse(text: Str) -> List<Order> {
  // The file is read to its end, and each row that isn't blank gives one order, in its place.
  claim if succeeds { last next_row returned none and next_row never failed }
  claim if succeeds {
    last read_header returned reader
      and are_stated(result, filled_rows(next_row.calls), reader.names)
  }

  // No order appears twice.
  claim if succeeds {
    every j in 0..result.size {
      every i in 0..j { result[i].sticker.order != result[j].sticker.order }
    }
  }

  parse_rows(text) catch csv.ParseError(e) {
    fail BadOrders { line_number: e.line, problem: "{e.kind.message()}" }
  }
}

spec fn filled_rows(calls: [CallOf<next_row>]) -> [Row] {
  calls.flat_map(
    call => if call.result is some(some(row)) and row.cells.any(cell => not cell.is_blank()) {
      [row]
    } else {
      []
    }
  )
}

spec fn are_stated(orders: [Order], rows: [Row], names: [Text]) -> Bool {
  orders.size == rows.size and every at, row in rows { is_stated(orders[at], row, names) }
}

spec fn is_stated(order: Order, row: Row, names: [Text]) -> Bool {
  order.line == under("line", row, names)
    and order.sticker.order == under("order", row, names)
    and order.sticker.supermarket == under("supermarket", row, names)
    and order.sticker.product == under("product", row, names)
    and order.sticker.price.currency == under("currency", row, names).upper_ascii()
    and is_amount(under("price", row, names), order.sticker.price.cents)
    and is_number(under("stickers", row, names), order.stickers)
    and is_number(under("spares", row, names), order.spares)
}

spec fn under(heading: Str, row: Row, names: [Text]) -> [u8] {
  if names.find_where(name => name == heading) is some(at) and at < row.cells.size {
    unicode.trim(row.cells[at])
  } else {
    []
  }
}

spec fn is_number(digits: [u8], number: Int) -> Bool {
  digits.size > 0
    and digits.all(digit => '0' <= digit <= '9')
    and value_of_digits(digits, 10) == number
}

// Whole units, and then perhaps a point or a comma, with tenths or hundredths after it.
spec fn is_amount(text: [u8], cents: Int) -> Bool {
  size = text.size
  (cents % 100 == 0 and is_number(text, cents / 100))
    or (size >= 2 and cents % 10 == 0 and has_parts(text, size - 2, cents / 100, cents % 100 / 10))
    or (size >= 3 and has_parts(text, size - 3, cents / 100, cents % 100))
}

spec fn has_parts(text: [u8], mark: Int, whole: Int, fraction: Int) -> Bool {
  text.get(mark) is some('.' | ',')
    and is_number(text[..mark], whole)
    and is_number(text[mark + 1..], fraction)
}

fn parse_rows(text: Str) -> List<Order> {
  var reader = read_header(text, separator_of(text))
  names = copy reader.names
  var orders = List<Order>(), seen_on = Map<Text, Int>()
  while next_row(edit reader) is some(row) {
    invariant are_stated(orders, filled_rows(next_row.calls), names)
    invariant every order in orders { seen_on.has(order.sticker.order) }

    // A spreadsheet saves a row that has been cleared as a row of empty cells.
    if row.cells.all(value => value.is_blank()) { continue }
    order = read_order(row, names)
    if seen_on.get(order.sticker.order) is some(earlier) {
      fail problem(row, "order {order.sticker.order} is already on line {earlier}")
    }

    seen_on[order.sticker.order] = row.line_number
    orders.push(order)
  }

  orders
}

fn next_row(edit reader: csv.Reader) -> Row? {
  claim if succeeds {
    csv.Reader.next.calls.size == 1
      and if result is some(row) {
        csv.Reader.next returned true and row.cells == reader.row
      } else {
        csv.Reader.next returned false
      }
  }

  if reader.next() { Row { line_number: reader.line, cells: reader.row } } else { none }
}

const separators: List<csv.Separator> = [',', ';', '\t', '|']

// The header decides, since what's in the cells can mislead a guess. If no separator gives every
// column, the guess is the best one to report a mistake with.
fn separator_of(text: Str) -> csv.Separator {
  for separator in separators {
    _ = read_header(text, separator) catch _ { continue }
    return separator
  }

  csv.guess_separator(text)
}

fn read_header(text: Str, separator: csv.Separator) -> csv.Reader {
  var reader = csv.named_reader(text, separator)
  reader.rename_columns(name => name.trim().lower_ascii())
  for column in columns {
    if not reader.names.has(column) {
      fail BadOrders { line_number: reader.line, problem: "there's no column named {column}" }
    }
  }

  reader
}

fn read_order(row: Row, names: [Text]) -> Order {
  claim if succeeds { is_stated(result, row, names) }

  Order {
    line: read_name(row, names, "line"),
    sticker: Sticker {
      order: read_name(row, names, "order"),
      supermarket: read_name(row, names, "supermarket"),
      product: read_name(row, names, "product"),
      price: read_price(row, names),
    },
    stickers: read_count(row, names, "stickers"),
    spares: read_count(row, names, "spares"),
  }
}

fn problem(row: Row, take problem: Text) -> BadOrders {
  BadOrders { line_number: row.line_number, problem }
}

fn cell(row: Row, names: [Text], column: Str) -> Str {
  claim result == under(column, row, names)

  at = names.find_where(name => name == column) else panic("the header has every column")
  unicode.trim(row.cells[at])
}

fn read_name(row: Row, names: [Text], column: Str) -> Text {
  name = cell(row, names, column)
  if name.is_empty() { fail problem(row, "{column} is empty") }
  if name.chars.any(char => char.is_unsafe_to_print()) {
    fail problem(row, "{column} has a character that can't be printed")
  }

  name
}

fn read_count(row: Row, names: [Text], column: Str) -> u32 {
  parse_number(cell(row, names, column))
    else fail problem(row, "{column} must be a whole number from 0 to 4294967295")
}

fn read_price(row: Row, names: [Text]) -> Price {
  currency = cell(row, names, "currency").upper_ascii()
  if currency.size != 3 or not currency.bytes.all(byte => byte.is_letter()) {
    fail problem(row, "currency must be three letters, such as EUR")
  }

  cents = parse_cents(cell(row, names, "price"))
    else fail problem(row, "price must be like 4.99 or 4,99, and at most 42949672.95")

  Price { currency, cents }
}

fn parse_number(digits: Str) -> u32? {
  claim if result is some(number) { is_number(digits, number) }

  u32.of(try digits.to_u64())
}

// Takes a point or a comma. Three digits after it are refused, since 1.500 may mean 1500.
fn parse_cents(text: Str) -> u32? {
  claim if result is some(cents) { is_amount(text, cents) }

  (whole, fraction) = text.cut(if text.has(',') { ',' } else { '.' })
  decimals = fraction else "00"
  if not 1 <= decimals.size <= 2 { return none }
  u32.of(Int(try parse_number(whole)) * 100 + try parse_number(decimals.pad_end(2, '0')))
}
