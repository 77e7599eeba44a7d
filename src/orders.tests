const header = "order,line,supermarket,product,currency,price,stickers,spares\n"

fn roses() -> Order {
  price = Price { currency: "EUR", cents: 450 }
  Order {
    line: "1",
    sticker: Sticker { order: "A1", supermarket: "Spar", product: "Rosé, 10 stems", price },
    stickers: 120,
    spares: 3,
  }
}

fn complaint(text: Str) -> Text {
  _ = parse(text) catch e { return "{e}" }
  "none"
}

expect parse("{header}A1,1,Spar,\"Rosé, 10 stems\",EUR,4.50,120,3\n") == [roses()]
expect parse(header) == []

test "a Dutch spreadsheet's export is read, whatever the order of its columns" {
  text = "\u{feff}Line;Order;Note;Supermarket;Product;Price;Currency;Stickers;Spares\r\n"
    + " 1 ;A1;rush;Spar;Rosé, 10 stems;4,5;eur;120;3\r\n;;;;;;;;\r\n"

  expect parse(text) == [roses()]
}

test "a price is read exactly" (cents: u32, has_comma: Bool) {
  mark = if has_comma { "," } else { "." }
  expect parse_cents("{cents / 100}{mark}{(cents % 100).zero_pad(2)}") == cents
}

expect parse_cents("5") == 500
expect parse_cents(each("", "4.", ".5", "1.500", "1.500,00", "-1", "4.-5", "42949672.96")) is none
expect parse_number(each("", "-1", "+1", "1.000", "1e3", "4294967296")) is none

test "a mistake is reported with its line" {
  for (row, expected) in [
    ("A1,2,Lidl,Tulips,EUR,2,1,0", "order A1 is already on line 2"),
    ("A2, ,Lidl,Tulips,EUR,2,1,0", "line is empty"),
    ("A2,2,Lidl,Tu\u{1b}lips,EUR,2,1,0", "product has a character that can't be printed"),
    ("A2,2,Lidl,Tulips,€,2,1,0", "currency must be three letters, such as EUR"),
    ("A2,2,Lidl,Tulips,EUR,2.999,1,0", "price must be like 4.99 or 4,99, and at most 42949672.95"),
    ("A2,2,Lidl,Tulips,EUR,2,-1,0", "stickers must be a whole number from 0 to 4294967295"),
    ("A2,2,Lidl,Tulips,EUR,2,1,", "spares must be a whole number from 0 to 4294967295"),
  ] {
    expect complaint("{header}A1,1,Spar,Roses,EUR,4.50,120,3\n{row}\n") == "line 3: {expected}"
  }
}

test "a decimal comma between commas isn't read as the next column" {
  expect parse("{header}A1,1,Spar,Roses,EUR,4,50,120,3\n") fails BadOrders { line_number: 2, .. }
}

expect complaint("") == "line 1: there's no column named order"
expect complaint(header.replace("spares", "spare")) == "line 1: there's no column named spares"
