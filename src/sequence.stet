// The labels that one packing line needs, in the order that it uses them.
import ./destination { Destination }
import ./labels { Label, Price }
import ./orders { Order }
import ./rules { needed_for, prices_differ }

// `count` equal labels, one after another.
pub data Stretch { label: Label, count: Int } where count >= 1

// The labels for each packing line of a job, or each damaged roll of a reprint.
pub type Sequences = Map<Destination, List<Stretch>>

// `orders` are the line's own, in packing order.
pub fn packing_sequence(orders: [Order]) -> List<Stretch> {
  claim spelled_out(result) == needed_for(orders)

  // Without its dividers, it's each order's stickers and spares, order by order.
  claim result.filter(stretch => stretch.label != :divider).size == to_print(orders).size
  claim every at, stretch in result.filter(stretch => stretch.label != :divider) {
    fills(stretch, to_print(orders)[at])
  }

  // Two stickers that touch have the same price.
  claim every at in 1..result.size { not prices_differ(result[at - 1].label, result[at].label) }

  // A divider is a single label, between two stickers whose prices differ.
  claim every at, stretch in result {
    if stretch.label is :divider {
      stretch.count == 1
        and 0 < at < result.size - 1
        and prices_differ(result[at - 1].label, result[at + 1].label)
    }
  }

  var sequence = List<Stretch>()
  for done, order in orders {
    invariant spelled_out(sequence) == needed_for(orders[..done])
    invariant sequence.last()?.label == needed_for(orders[..done]).last()

    count = Int(order.stickers) + order.spares
    if count == 0 { continue }
    if sequence.last()?.label is some(:sticker(previous))
        and previous.price != order.sticker.price {
      sequence.push(Stretch { label: :divider, count: 1 })
    }

    sequence.push(Stretch { label: :sticker(Frozen.of(order.sticker)), count })
  }

  sequence
}

// Every label, one by one.
pub spec fn spelled_out(stretches: [Stretch]) -> [Label] {
  stretches.flat_map(stretch => [stretch.label].repeat(stretch.count))
}

pub spec fn labels_in(sequences: Sequences, to: Destination) -> [Label] {
  if sequences.get(to) is some(sequence) { spelled_out(sequence) } else { [] }
}

spec fn to_print(orders: [Order]) -> [Order] {
  orders.filter(order => order.stickers > 0 or order.spares > 0)
}

spec fn fills(stretch: Stretch, order: Order) -> Bool {
  stretch.label is :sticker(sticker)
    and sticker.value == order.sticker
    and stretch.count == order.stickers + order.spares
}
