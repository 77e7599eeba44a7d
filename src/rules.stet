// The rules of SPEC.md, one label at a time, for claims to use. None of this runs, and it calls
// none of the code that it judges.
import ./labels { Label }
import ./orders { Order }

// What a packing line has to get, given its own orders in packing order.
pub spec fn needed_for(orders: [Order]) -> [Label] {
  claim not result.has(:blank)
  claim result.is_empty() or result.last() is some(:sticker(_))

  order = orders.last() else return []
  earlier = needed_for(orders[..orders.size - 1])
  if ordered(order) == 0 { return earlier }
  sticker = sticker_of(order)
  divider = if earlier.last() is some(last) and prices_differ(last, sticker) {
    [Label.divider]
  } else {
    []
  }

  earlier + divider + [sticker].repeat(ordered(order))
}

pub spec fn ordered(order: Order) -> Int { order.stickers + order.spares }
pub spec fn sticker_of(order: Order) -> Label { :sticker(Frozen.of(order.sticker)) }

pub spec fn prices_differ(a: Label, b: Label) -> Bool {
  a is :sticker(first) and b is :sticker(second) and first.price != second.price
}

// Without its dividers, what a line gets is each order's stickers and spares, order by order.
pub proof fn orders_are_filled_in_turn(orders: [Order]) {
  claim needed_for(orders).filter(label => label != :divider)
    == orders.flat_map(order => [sticker_of(order)].repeat(ordered(order)))
}

// A packer never meets a new price unwarned, and is never warned for nothing.
pub proof fn dividers_mark_price_changes(orders: [Order]) {
  spec labels = needed_for(orders)
  claim every at in 1..labels.size { not prices_differ(labels[at - 1], labels[at]) }
  claim every at, label in labels {
    if label is :divider {
      0 < at < labels.size - 1 and prices_differ(labels[at - 1], labels[at + 1])
    }
  }
}
