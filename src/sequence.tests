import ./samples { order, sketch_stretches }

fn sketch_of(orders: [Order]) -> Text { sketch_stretches(packing_sequence(orders)) }

test "spares follow their order, and only a change of price gets a divider" {
  orders = [order("a", "1", 499, 2, spares: 1), order("b", "1", 499, 1), order("c", "1", 299, 2)]
  expect sketch_of(orders) == "aaab|cc"
}

test "the same amount in another currency is another price" {
  expect sketch_of([order("a", "1", 499, 1), order("b", "1", 499, 1, currency: "GBP")]) == "a|b"
}

test "an order with nothing to print causes no divider" {
  nothing = order("x", "1", 100, 0)
  expect sketch_of([nothing, order("a", "1", 499, 1), nothing, order("b", "1", 499, 1)]) == "ab"
  expect sketch_of([nothing]) == ""
}

expect sketch_of([order("a", "1", 499, 0, spares: 2)]) == "aa"
