// A simulated packing line, which works through its orders and objects to any label that isn't the
// one it needs next. It checks sequence.stet, and so shares no code with it.
import ./labels { Label, Length, Sticker }
import ./objection { Objection, stray_blank }
import ./orders { Order }
import ./rules { needed_for, ordered, sticker_of }

pub type Packer {
  orders: List<Order>,
  finished: Size = 0,
  used: Int = 0,  // how many stickers the current order has had
  is_divider_due: Bool = false,
  pub readonly peeled: ProofOnly<List<Label>> = proof_only([]),
}
  claim @finished <= @orders.size and every order in @orders { ordered(order) > 0 }
  claim if @orders.get(@finished) is some(order) {
    0 <= @used < ordered(order)
      and (not @is_divider_due or (@used == 0 and changes_price(@orders, @finished)))
      and @peeled
        == needed_for(@orders[..@finished])
          + (if changes_price(@orders, @finished) and not @is_divider_due {
            [Label.divider]
          } else {
            []
          })
          + [sticker_of(order)].repeat(@used)
  } else {
    not @is_divider_due and @peeled == needed_for(@orders)
  }

spec fn changes_price(orders: [Order], at: Int) -> Bool {
  0 < at < orders.size and orders[at - 1].sticker.price != orders[at].sticker.price
}

pub spec fn Packer.needs(self) -> [Label] { needed_for(@orders) }

// `orders` are the line's own, in packing order.
pub fn Packer.new(orders: [Order]) -> Packer {
  claim result.needs() == needed_for(orders) and result.peeled.is_empty()

  proof empty_orders_need_nothing(orders)
  Packer { orders: orders.filter(order => due(order) > 0) }
}

fn due(order: Order) -> Int { Int(order.stickers) + order.spares }

// Takes `count` equal labels off the roll.
pub fn Packer.peel(edit self, label: Label, count: Length) {
  claim @needs() == old @needs()
  claim if succeeds {
    label != :blank and @peeled == old @peeled + [label].repeat(count)
  }

  match label {
    :blank => fail stray_blank()
    :sticker(sticker) => @use_stickers(sticker.value, count)
    :divider => {
      if not @is_divider_due or count > 1 {
        fail Objection { problem: "there's a divider where the price doesn't change" }
      }

      @is_divider_due = false
      @peeled = proof_only(@peeled + [Label.divider])
    }
  }
}

fn Packer.use_stickers(edit self, sticker: Sticker, count: Length) {
  claim @orders == old @orders
  claim if succeeds {
    @peeled == old @peeled + [Label.sticker(Frozen.of(sticker))].repeat(count)
  }

  order = @orders.get(@finished)
    else fail Objection { problem: "order {sticker.order} comes after the line's last order" }

  id = order.sticker.order
  if sticker.order != id {
    fail Objection { problem: "order {sticker.order} comes while the line is packing order {id}" }
  }

  if sticker != order.sticker {
    fail Objection { problem: "order {id} has the wrong supermarket, product or price" }
  }

  if @is_divider_due {
    fail Objection { problem: "there's no divider before order {id}" }
  }

  if @used + count > due(order) {
    fail Objection { problem: "order {id} has more than its {due(order)} stickers" }
  }

  @used += count
  @peeled = proof_only(@peeled + [sticker_of(order)].repeat(count))
  if @used == due(order) {
    @finished += 1
    @used = 0
    @is_divider_due = @orders.get(@finished) is some(next) and next.sticker.price != sticker.price
  }
}

// Call this when the line has no more rolls.
pub fn Packer.finish(self) {
  claim if succeeds { @peeled == @needs() }

  if @orders.get(@finished) is some(order) {
    fail Objection {
      problem: "order {order.sticker.order} has only {@used} of its {due(order)} stickers",
    }
  }
}

proof fn empty_orders_need_nothing(orders: [Order]) {
  claim needed_for(orders.filter(order => ordered(order) > 0)) == needed_for(orders)
}
