// The labels that one packing line needs, in the order that it uses them.
import ./destination { Destination }
import ./labels { Label, Price }
import ./orders { Order }
import ./rules { needed_for, ordered }

// `count` equal labels, one after another.
pub data Stretch { label: Label, count: Int } where count >= 1

// The labels for each packing line of a job, or each damaged roll of a reprint.
pub type Sequences = Map<Destination, List<Stretch>>

// `orders` are the line's own, in packing order.
pub fn packing_sequence(orders: [Order]) -> List<Stretch> {
  claim spelled_out(result) == needed_for(orders)

  // Each order's stickers and spares are a single stretch.
  claim result.filter(stretch => stretch.label != :divider).map(stretch => stretch.count)
    == orders.filter(order => ordered(order) > 0).map(order => ordered(order))

  var sequence = List<Stretch>()
  for done, order in orders {
    invariant spelled_out(sequence) == needed_for(orders[..done])
    invariant sequence.last()?.label == needed_for(orders[..done]).last()

    count = Int(order.stickers) + order.spares
    if count == 0 { continue }
    if sequence.last()?.label is some(:sticker(previous))
        and previous.price != order.sticker.price {
      sequence.push(Stretch { label: :divider, count: 1 })
    }

    sequence.push(Stretch { label: :sticker(Frozen.of(order.sticker)), count })
  }

  sequence
}

// Every label, one by one.
pub spec fn spelled_out(stretches: [Stretch]) -> [Label] {
  stretches.flat_map(stretch => [stretch.label].repeat(stretch.count))
}

pub spec fn labels_in(sequences: Sequences, to: Destination) -> [Label] {
  if sequences.get(to) is some(sequence) { spelled_out(sequence) } else { [] }
}
