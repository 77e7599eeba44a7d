import random

const header = "order,line,supermarket,product,currency,price,stickers,spares\n"

fn roses() -> Order {
  price = Price { currency: "EUR", cents: 450 }
  Order {
    line: "1",
    sticker: Sticker { order: "A1", supermarket: "Spar", product: "Rosé, 10 stems", price },
    stickers: 120,
    spares: 3,
  }
}

fn complaint(text: Str) -> Text {
  _ = parse(text) catch e { return "{e}" }
  "none"
}

expect parse("{header}A1,1,Spar,\"Rosé, 10 stems\",EUR,4.50,120,3\n") == [roses()]
expect parse(header) == []
expect parse("\"Delivery\ndate\",{header}") == []

test "a Dutch spreadsheet's export is read, whatever the order of its columns" {
  text = "\u{feff}Line;Order;Note;Supermarket;Product;Price;Currency;Stickers;Spares\r\n"
    + " 1 ;A1;rush;Spar;Rosé, 10 stems;4,5;eur;120;3\r\n;;;;;;;;\r\n"

  expect parse(text) == [roses()]
}

test "a price is read exactly" (cents: u32, has_comma: Bool) {
  mark = if has_comma { "," } else { "." }
  expect parse_cents("{cents / 100}{mark}{(cents % 100).zero_pad(2)}") == cents
}

expect parse_cents("5") == 500
expect parse_cents(each("", "4.", ".5", "1.500", "1.500,00", "-1", "4.-5", "42949672.96")) is none
expect parse_number(each("", "-1", "+1", "1.000", "1e3", "4294967296")) is none

test "a mistake is reported with its line" {
  for (row, expected) in [
    ("A1,2,Lidl,Tulips,EUR,2,1,0", "order A1 is already on line 2"),
    ("A2, ,Lidl,Tulips,EUR,2,1,0", "line is empty"),
    ("A2,2,Lidl,Tu\u{1b}lips,EUR,2,1,0", "product has a character that can't be printed"),
    ("A2,2,Lidl,Tulips,€,2,1,0", "currency must be three letters, such as EUR"),
    ("A2,2,Lidl,Tulips,EUR,2.999,1,0", "price must be like 4.99 or 4,99, and at most 42949672.95"),
    ("A2,2,Lidl,Tulips,EUR,2,-1,0", "stickers must be a whole number from 0 to 4294967295"),
    ("A2,2,Lidl,Tulips,EUR,2,1,", "spares must be a whole number from 0 to 4294967295"),
  ] {
    expect complaint("{header}A1,1,Spar,Roses,EUR,4.50,120,3\n{row}\n") == "line 3: {expected}"
  }
}

test "a decimal comma between commas isn't read as the next column" {
  expect parse("{header}A1,1,Spar,Roses,EUR,4,50,120,3\n") fails BadOrders { line_number: 2, .. }
}

expect complaint("") == "line 1: there's no column named order"
expect complaint(header.replace("spares", "spare")) == "line 1: there's no column named spares"

test "several orders are read from the top down, each from its own row" {
  text = """
    order,line,supermarket,product,currency,price,stickers,spares
    Z9,south,Tesco,Tulips,GBP,3.05,900,10
    ,,,,,,,

    A1,north,Spar,Roses,EUR,12,0,0
    M5,south,Lidl,Lilies,CHF,0.5,4294967295,7
    """

  expect parse(text).map(order => cells_of(order).join(" ")) == [
    "Z9 south Tesco Tulips GBP 3.05 900 10",
    "A1 north Spar Roses EUR 12.00 0 0",
    "M5 south Lidl Lilies CHF 0.50 4294967295 7",
  ]
}

test "a row with a single cell filled in is refused, and isn't skipped as a cleared one" {
  var cells = List.filled(9, "")
  cells[each(0..9)] = "1"
  expect parse("note,{header}{cells.join(",")}\n") fails BadOrders { line_number: 2, .. }
}

test "an order that's repeated further down is refused" {
  rows = ["A1", "A2", "A3", " A1 "].map(id => "{id},1,Spar,Roses,EUR,1,1,0\n")
  expect complaint(header + rows.join("")) == "line 5: order A1 is already on line 2"
}

test "an order that's pasted again with an invisible character is refused" {
  rows = ["A1", "\u{feff}A1"].map(id => "{id},1,Spar,Roses,EUR,1,1,0\n")
  expect parse(header + rows.join("")) fails BadOrders { line_number: 3, .. }
}

test "a packing line isn't split in two by a difference that nobody can see" {
  rows = "A1,line 1,Spar,Roses,EUR,1,1,0\nA2,line\u{a0}1,Spar,Roses,EUR,2,1,0\n"
  expect complaint(header + rows)
    == "line 3: the packing line looks like the one on line 2, but is typed differently"
}

test "a capital letter doesn't make a second packing line" {
  (first, second) = each(
    ("north", "North"),
    ("hal één", "HAL\u{a0}E\u{301}ÉN"),
    ("Straße", "STRASSE"),
    ("ışık", "IŞIK"),
    ("izmir", "İZMİR"),
  )

  rows = """
    A1,{first},Spar,Roses,EUR,4.99,100,2
    A2,{second},Spar,Tulips,EUR,2.99,50,1
    A3,{first},Spar,Roses,EUR,4.99,100,2
    """

  expect complaint(header + rows)
    == "line 3: the packing line looks like the one on line 2, but is typed differently"
}

test "an order that's repeated in small letters is refused" {
  rows = "AH-1,north,Spar,Roses,EUR,4.99,100,2\nah-1,south,Spar,Roses,EUR,4.99,100,2\n"
  expect complaint(header + rows) == "line 3: order ah-1 is already on line 2"
}

test "an accent tells two names apart, and each stays as it was typed" {
  rows = "Café,Café,Spar,Roses,EUR,1,1,0\nCafe,Cafe,Spar,Roses,EUR,1,1,0\n"
  expect parse(header + rows).map(order => "{order.sticker.order} {order.line}")
    == ["Café Café", "Cafe Cafe"]
}

expect complaint("{header}A1,1,Spar,\u{200b},EUR,1,1,0\n") == "line 2: product is empty"

test "a second column of the same name is refused" {
  expect complaint("Price ,{header}1,A1,1,Spar,Roses,EUR,2,1,0\n")
    == "line 1: there's more than one column named price"
}

const roses_row = "A1,1,Spar,\"Rosé, 10 stems\",EUR,4.50,120,3"

test "ignored columns may have the same heading" {
  expect parse("{header.trim()},note,Note\n{roses_row},rush,fragile\n") == [roses()]
}

test "a blank row is skipped, whatever its width and wherever it is" {
  blank = each("  \n", ",,\n", ",,,,,,,\n")
  text = each("{blank}{header}{roses_row}\n", "{header}{roses_row}\n{blank}")
  expect parse(text) == [roses()]
}

test "a no-break space is dropped from a heading, as from any other cell" {
  expect parse("{header.trim()}\u{a0}\n{roses_row}\n") == [roses()]
}

test "commas in the notes don't hide that a file has semicolons" {
  text = """
    order;line;supermarket;product;currency;price;stickers;spares;note
    A1;1;Spar;Roses;EUR;4,50;120;3;"Deliver to:
    Venlo, Breda, Gouda
    Delft, Assen, Emmen
    Ede, Tiel, Weert
    Goes, Sneek, Hoorn"
    """

  expect parse(text).map(order => cells_of(order).join(" ")) == ["A1 1 Spar Roses EUR 4.50 120 3"]
}

test "orders between two stray quotes aren't taken for a note" {
  (first, last) = each(("\"rush", "pot 12\""), ("\"", "\""))  // The second pair are ditto marks.
  text = """
    order,line,supermarket,product,currency,price,stickers,spares,note
    A1,1,Spar,Roses,EUR,4.50,120,3,{first}
    A2,1,Lidl,Tulips,EUR,2.99,60,0,{last}
    """

  expect parse(text) fails BadOrders { line_number: 2, .. }
}

test "a lost order is noticed even if its counts are large, and at the ends of its row" {
  text = """
    stickers,order,line,supermarket,product,currency,note,price,spares
    4294967295,A1,1,Spar,Roses,EUR,",4.50,4294967295
    4294967295,A2,1,Lidl,Tulips,EUR,",2.99,4294967295
    """

  expect parse(text) fails BadOrders { line_number: 2, .. }
}

test "a lost order is noticed even if its row is shorter than the header" {
  text = """
    order,line,supermarket,product,currency,price,stickers,spares,note,driver
    A1,1,Spar,Roses,EUR,4.50,120,3,"
    A2,1,Lidl,Tulips,EUR,2.99,60,0,",Kees
    """

  expect parse(text) fails BadOrders { line_number: 2, .. }
}

test "an order between two ditto marks isn't taken for a product" {
  text = """
    order,line,supermarket,currency,price,stickers,spares,product
    A1,1,Spar,EUR,4.50,120,3,Roses
    A2,1,Lidl,EUR,2.99,60,0,"
    A3,1,Aldi,EUR,2.79,40,0,"
    """

  expect parse(text) fails BadOrders { line_number: 3, .. }
}

test "a note that holds a whole row is refused, since stray quotes would look the same" {
  note = "rush\nX1,1,Spar,Roses,EUR,1,1,0,\r\nX2;1;Spar;Roses;EUR;1;1;0;"
  separator = each(",", ";")
  rows = "{header.trim()},note\nA1,1,Spar,Roses,EUR,4.50,120,3,".replace(",", separator)
  expect complaint("{rows}\"{note}\"\n")
    == "line 2: a quoted cell runs on over lines that look like orders"
}

test "tabs and bars are separators too" {
  text = "{header}A1,1,Spar,Roses,EUR,4.50,120,3\n"
  expect parse(text.replace(",", each("\t", "|"))) == parse(text)
}

expect complaint(header.replace(",", ";").replace("price", "cost"))
  == "line 1: there's no column named price"

// `write` and `check` share the reader, so the check can't notice its mistakes. The rest of this
// file writes order files without it, and without the csv library.
fn cells_of(order: Order, decimal_mark: Str = ".") -> List<Text> {
  Sticker { order: id, supermarket, product, price } = order.sticker
  amount = "{price.cents / 100}{decimal_mark}{(price.cents % 100).zero_pad(2)}"
  [
    id,
    order.line,
    supermarket,
    product,
    price.currency,
    amount,
    "{order.stickers}",
    "{order.spares}",
  ]
}

table Name   | text: Str {
  plain      | "Roses"
  lowercase  | "tulips"
  accented   | "Rosé  10 €"
  commas     | "red, white, blue"
  semicolons | "a;b;c"
  bars       | "a|b|c"
  quoted     | "\"12\" pot"
  number     | "007"
  comment    | "#1"
  heading    | "order"
}

table Note | text: Str {
  empty    | ""
  tabs     | "a\tb\tc"
  lines    | "rush\nHigh Street, 12, Leeds\r\ndock; 4; before 6"
  prose    | "a, b, c, d, e, f, g, h, i, j\nk; l; m; n; o; p; q; r; s; t"
}

table Heading | text: Str {
  unnamed     | ""
  note        | "Note"
  wrapped     | "Delivery\ndate"
}

table Padding | text: Str {
  no_padding  | ""
  space       | " "
  tab         | "\t"
  no_break    | "\u{a0}"
}

type Width = Int where 0 <= it <= 12
type Gap = no_gap | empty_line | cleared_row | blank_cells(Width)
type Currency = eur | gbp | chf

data DrawnRow {
  id: Name,
  line: Name,
  supermarket: Name,
  product: Name,
  currency: Currency,
  cents: u32,
  stickers: u32,
  spares: u32,
  note: Note,
  gap: Gap,
}

data Style {
  is_dutch: Bool,  // semicolons and decimal commas
  has_crlf: Bool,
  has_byte_order_mark: Bool,
  has_last_newline: Bool,
  quotes_all: Bool,
  padding: Padding,
  more_columns: List<Heading>,
  gap_above_header: Gap,
  column_seed: u8,
}

fn order_of(row: DrawnRow, at: Int) -> Order {
  price = Price { currency: row.currency.name.upper_ascii(), cents: row.cents }
  sticker = Sticker {
    order: "{row.id.text}-{at}",
    supermarket: row.supermarket.text,
    product: row.product.text,
    price,
  }

  Order { line: row.line.text, sticker, stickers: row.stickers, spares: row.spares }
}

fn Style.row(self, cells: [Text]) -> Text {
  separator = if @is_dutch { ";" } else { "," }
  var shuffled = copy cells, rng = random.new(@column_seed)
  rng.shuffle(edit shuffled)
  shuffled
    .map(cell => {
      padded = "{@padding.text}{cell}{@padding.text}"
      needs_quotes = cell.contains(separator) or cell.has('"') or cell.has('\n')
      if @quotes_all or needs_quotes { "\"{padded.replace("\"", "\"\"")}\"" } else { padded }
    })
    .join(separator)
}

fn Style.gap(self, gap: Gap) -> List<Text> {
  match gap {
    :no_gap => []
    :empty_line => [""]
    :cleared_row => [@row(List.filled(9 + @more_columns.size, ""))]
    :blank_cells(width) => [@row(List.filled(width, ""))]
  }
}

fn Style.file(self, rows: [DrawnRow]) -> Text {
  names = "{header.trim()},note".split(',').map(name => "{name}")
  var lines = @gap(@gap_above_header)
  lines.push(@row(names + @more_columns.map(heading => "{heading.text}")))
  for at, row in rows {
    cells = cells_of(order_of(row, at), if @is_dutch { "," } else { "." })
    lines.push(@row(cells + List.filled(1 + @more_columns.size, "{row.note.text}")))
    lines.append(@gap(row.gap))
  }

  if @has_last_newline { lines.push("") }
  text = lines.join(if @has_crlf { "\r\n" } else { "\n" })
  if @has_byte_order_mark { "\u{feff}{text}" } else { text }
}

test "every row is read, in its place, however the file was saved" (
  rows: List<DrawnRow>,
  style: Style,
) {
  expect parse(style.file(rows)) == List.filled_by(rows.size, at => order_of(rows[at], at))
}

// The rows are counted from the header, and they and the columns are taken modulo the file's.
data Slip { row: Width, column: Width, is_ditto: Bool }

type FewRows = List<DrawnRow> where it.size <= 4

test "wherever two stray quotes are, a file is refused or gives an order for each row" (
  rows: FewRows,
  style: Style,
  opening: Slip,
  closing: Slip,
  is_same_column: Bool,
) {
  // Any other quote would expose the stray ones, so the file begins with none.
  unquoted = Style { ..style, quotes_all: false, more_columns: [] }
  plain = rows.map(row => DrawnRow {
    ..row,
    id: :plain,
    line: :plain,
    supermarket: :plain,
    product: :plain,
    note: :empty,
  })

  separator = if style.is_dutch { ";" } else { "," }
  var lines =
    unquoted.file(plain).lines().map(line => line.split_text(separator).map(cell => "{cell}"))
  edit first = lines[opening.row % lines.size]
  edit opened = first[opening.column % first.size]
  opened = if opening.is_ditto { "\"" } else { "\"{opened}" }
  edit last = lines[closing.row % lines.size]
  edit closed = last[(if is_same_column { opening.column } else { closing.column }) % last.size]
  closed = if closing.is_ditto { "\"" } else { "{closed}\"" }

  orders = parse(lines.map(cells => cells.join(separator)).join("\n")) catch _ { return }
  expect orders.size == rows.size
}

test "a stray quote in the header can't leave a file with no orders" {
  var cells = "A1,1,Spar,Roses,EUR,4.50,120,3,".split(',').map(cell => "{cell}")
  cells[each(0..9)] += "\""
  expect parse("{header.trim()},\"note\n{cells.join(",")}\n") fails BadOrders { line_number: 1, .. }
}

table Invisible | text: Str {
  nothing       | ""
  zero_width    | "\u{200b}"
  joiner        | "\u{200d}"
  soft_hyphen   | "\u{ad}"
  byte_order    | "\u{feff}"
  variation     | "\u{fe0f}"
}

table Space | text: Str {
  plain     | " "
  doubled   | "  "
  no_break  | "\u{a0}"
  narrow    | "\u{202f}"
}

// A way to type "België 1" or "België 2", or one of those without its accent.
data Spelling {
  is_second: Bool,
  accent: Accent,
  space: Space,
  hidden: [Invisible; 4],
  capitals: [Bool; 3],
}

table Accent | small: Str | capital: Str {
  composed   | "ë"        | "Ë"
  combining  | "e\u{308}" | "E\u{308}"
  left_out   | "e"        | "E"
}

fn Spelling.text(self) -> Text {
  [a, b, c, d] = @hidden.map(one => one.text) else panic("there are four")
  start = if @capitals[0] { "Bel" } else { "bel" }
  middle = if @capitals[1] { "GI" } else { "gi" }
  end = if @capitals[2] { @accent.capital } else { @accent.small }
  "{a}{start}{b}{middle}{end}{@space.text}{c}{if @is_second { 2 } else { 1 }}{d}"
}

test "names are told apart just when a person would take them for two" (a: Spelling, b: Spelling) {
  are_two = a.is_second != b.is_second or (a.accent == :left_out) != (b.accent == :left_out)
  rest = "Spar,Roses,EUR,1,1,0"
  as_orders = complaint("{header}{a.text()},1,{rest}\n{b.text()},1,{rest}\n")
  expect (as_orders == "none") == are_two

  as_lines = complaint("{header}A1,{a.text()},{rest}\nA2,{b.text()},{rest}\n")
  expect (as_lines == "none") == (are_two or a.text() == b.text())
}

test "every letter looks the same as its capital and its small form" {
  for code in 0..0x2_0000 {
    letter = Char.of(u32(code)) else continue
    if not (unicode.is_upper(letter) or unicode.is_lower(letter)) { continue }
    expect appearance(unicode.upper("{letter}")) == appearance("{letter}")
    expect appearance(unicode.lower("{letter}")) == appearance("{letter}")
  }
}

test "a name with nothing to see is empty" (hidden: List<(Invisible, Space)>) {
  var cells = "A1,1,Spar,Roses,EUR,1,1,0".split(',').map(cell => "{cell}")
  at = each(0..4)
  cells[at] = hidden.map(((one, space)) => "{one.text}{space.text}").join("")
  expect complaint("{header}{cells.join(",")}\n") == "line 2: {columns[at]} is empty"
}
