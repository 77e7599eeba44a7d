// Orders, labels and presses for the tests of several modules.
import ./labels { Label, Price, Sticker }
import ./orders { Order }
import ./plan { Press }
import ./sequence { Stretch }

pub fn order(
  id: Str,
  line: Str,
  cents: u32,
  stickers: u32,
  spares: u32 = 0,
  currency: Str = "EUR",
) -> Order {
  price = Price { currency, cents }
  sticker = Sticker { order: id, supermarket: "Spar", product: "Roses", price }
  Order { line, sticker, stickers, spares }
}

// The label that `order` prints for this id and price.
pub fn sticker_label(id: Str, cents: u32 = 499) -> Label {
  :sticker(Frozen.of(order(id, "north", cents, 1).sticker))
}

// Shows a sticker as its order, a divider as | and a blank as a dot.
pub fn sketch(label: Label) -> Text {
  match label {
    :blank => "."
    :divider => "|"
    :sticker(sticker) => sticker.order
  }
}

// Shows every label, with `between` where one stretch meets the next.
pub fn sketch_stretches(stretches: [Stretch], between: Str = "") -> Text {
  stretches.map(stretch => sketch(stretch.label).repeat(stretch.count)).join(between)
}

type Few = Int where 0 <= it <= 2
type Count = u32 where it <= 12

// A generated order. There are few lines and prices, so that orders often share them.
pub data Drawn { line: Few, cents: Few, is_sterling: Bool, stickers: Count, spares: Few }

pub fn orders_of(drawn: [Drawn]) -> List<Order> {
  List.filled_by(drawn.size, at => {
    one = drawn[at]
    currency = if one.is_sterling { "GBP" } else { "EUR" }
    order("o{at}", "line {one.line}", u32(one.cents), one.stickers, u32(one.spares), currency)
  })
}

pub type Small = Int where 1 <= it <= 9
type ShortLeader = Int where 0 <= it <= 3

// A generated press, whose rolls have `room` for some labels after their leader.
pub data Setup { lanes: Small, room: Small, leader: ShortLeader }

pub fn Setup.press(self) -> Press {
  Press { lanes: @lanes, capacity: @leader + @room, leader: @leader }
}
