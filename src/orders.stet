// Reads the order file, a CSV file whose rows are in packing order.
import csv
import unicode
import ./labels { Price, Sticker }

pub data Order { line: Text, sticker: Sticker, stickers: u32, spares: u32 }

pub data BadOrders { line_number: Int, problem: Text }

BadOrders is Shown {
  fn text(self) -> Text { "line {@line_number}: {@problem}" }
}

const columns: List<Text> = [
  "order", "line", "supermarket", "product", "currency", "price", "stickers", "spares",
]

pub fn parse(text: Str) -> List<Order> {
  parse_rows(text) catch csv.ParseError(e) {
    fail BadOrders { line_number: e.line, problem: "{e.kind.message()}" }
  }
}

fn parse_rows(text: Str) -> List<Order> {
  var reader = read_header(text, separator_of(text))
  var orders = List<Order>(), seen_on = Map<Text, Int>()
  while reader.next() {
    // A spreadsheet saves a row that has been cleared as a row of empty cells.
    if reader.row.all(value => value.is_blank()) { continue }
    order = read_order(reader)
    if seen_on.get(order.sticker.order) is some(earlier) {
      fail problem(reader, "order {order.sticker.order} is already on line {earlier}")
    }

    seen_on[order.sticker.order] = reader.line
    orders.push(order)
  }

  orders
}

const separators: List<csv.Separator> = [',', ';', '\t', '|']

// The header decides, since what's in the cells can mislead a guess. If no separator gives every
// column, the guess is the best one to report a mistake with.
fn separator_of(text: Str) -> csv.Separator {
  for separator in separators {
    _ = read_header(text, separator) catch _ { continue }
    return separator
  }

  csv.guess_separator(text)
}

fn read_header(text: Str, separator: csv.Separator) -> csv.Reader {
  var reader = csv.named_reader(text, separator)
  reader.rename_columns(name => name.trim().lower_ascii())
  for column in columns {
    if not reader.names.has(column) { fail problem(reader, "there's no column named {column}") }
  }

  reader
}

fn read_order(reader: csv.Reader) -> Order {
  Order {
    line: read_name(reader, "line"),
    sticker: Sticker {
      order: read_name(reader, "order"),
      supermarket: read_name(reader, "supermarket"),
      product: read_name(reader, "product"),
      price: read_price(reader),
    },
    stickers: read_count(reader, "stickers"),
    spares: read_count(reader, "spares"),
  }
}

fn problem(reader: csv.Reader, take problem: Text) -> BadOrders {
  BadOrders { line_number: reader.line, problem }
}

fn cell(reader: csv.Reader, column: Str) -> Str {
  unicode.trim(reader.get(column) else panic("the header has every column"))
}

fn read_name(reader: csv.Reader, column: Str) -> Text {
  name = cell(reader, column)
  if name.is_empty() { fail problem(reader, "{column} is empty") }
  if name.chars.any(char => char.is_unsafe_to_print()) {
    fail problem(reader, "{column} has a character that can't be printed")
  }

  name
}

fn read_count(reader: csv.Reader, column: Str) -> u32 {
  parse_number(cell(reader, column))
    else fail problem(reader, "{column} must be a whole number from 0 to 4294967295")
}

fn read_price(reader: csv.Reader) -> Price {
  currency = cell(reader, "currency").upper_ascii()
  if currency.size != 3 or not currency.bytes.all(byte => byte.is_letter()) {
    fail problem(reader, "currency must be three letters, such as EUR")
  }

  cents = parse_cents(cell(reader, "price"))
    else fail problem(reader, "price must be like 4.99 or 4,99, and at most 42949672.95")

  Price { currency, cents }
}

fn parse_number(digits: Str) -> u32? { u32.of(try digits.to_u64()) }

// Takes a point or a comma. Three digits after it are refused, since 1.500 may mean 1500.
fn parse_cents(text: Str) -> u32? {
  (whole, fraction) = text.cut(if text.has(',') { ',' } else { '.' })
  decimals = fraction else "00"
  if not 1 <= decimals.size <= 2 { return none }
  u32.of(Int(try parse_number(whole)) * 100 + try parse_number(decimals.pad_end(2, '0')))
}
