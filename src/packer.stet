// A simulated packing line, which works through its orders and objects to any label that isn't the
// one it needs next. It checks sequence.stet, and so shares no code with it.
import ./labels { Label, Sticker }
import ./orders { Order }

pub data Objection { problem: Text }

pub type Packer {
  orders: List<Order>,
  finished: Size = 0,
  used: Int = 0,  // how many stickers the current order has had
  is_divider_due: Bool = false,
}

// `orders` are the line's own, in packing order.
pub fn Packer.new(orders: [Order]) -> Packer {
  Packer { orders: orders.filter(order => due(order) > 0) }
}

fn due(order: Order) -> Int { Int(order.stickers) + order.spares }

// Takes `count` equal labels off the roll.
pub fn Packer.peel(edit self, label: Label, count: Int) {
  match label {
    :blank => fail Objection { problem: "there's a blank before the roll's last label" }
    :sticker(sticker) => @use_stickers(sticker.value, count)
    :divider => {
      if not @is_divider_due or count > 1 {
        fail Objection { problem: "there's a divider where the price doesn't change" }
      }

      @is_divider_due = false
    }
  }
}

fn Packer.use_stickers(edit self, sticker: Sticker, count: Int) {
  order = @orders.get(@finished)
    else fail Objection { problem: "order {sticker.order} comes after the line's last order" }

  id = order.sticker.order
  if sticker.order != id {
    fail Objection { problem: "order {sticker.order} comes while the line is packing order {id}" }
  }

  if sticker != order.sticker {
    fail Objection { problem: "order {id} has the wrong supermarket, product or price" }
  }

  if @is_divider_due {
    fail Objection { problem: "there's no divider before order {id}" }
  }

  @used += count
  if @used > due(order) {
    fail Objection { problem: "order {id} has more than its {due(order)} stickers" }
  }

  if @used == due(order) {
    @finished += 1
    @used = 0
    @is_divider_due = @orders.get(@finished) is some(next) and next.sticker.price != sticker.price
  }
}

// Call this when the line has no more rolls.
pub fn Packer.finish(self) {
  if @orders.get(@finished) is some(order) {
    fail Objection {
      problem: "order {order.sticker.order} has only {@used} of its {due(order)} stickers",
    }
  }
}
