// Orders for the tests of several modules.
import ./labels { Label, Price, Sticker }
import ./orders { Order }

pub fn order(
  id: Str,
  line: Str,
  cents: u32,
  stickers: u32,
  spares: u32 = 0,
  currency: Str = "EUR",
) -> Order {
  price = Price { currency, cents }
  sticker = Sticker { order: id, supermarket: "Spar", product: "Roses", price }
  Order { line, sticker, stickers, spares }
}

// Shows a sticker as its order, a divider as | and a blank as a dot.
pub fn sketch(label: Label) -> Text {
  match label {
    :blank => "."
    :divider => "|"
    :sticker(sticker) => sticker.order
  }
}
