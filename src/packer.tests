import ./samples { order, sticker_label }

// $ is order a at the wrong price, and x is another line's.
fn label_of(symbol: Char) -> Label {
  match symbol {
    '.' => :blank
    '|' => :divider
    '$' => sticker_label("a", cents: 1)
    'c' => sticker_label("c", cents: 299)
    else => sticker_label("{symbol}")
  }
}

// The line needs aab|c. Equal neighbors are peeled off together, unless a space parts them.
fn verdict(roll: Str) -> Text {
  var packer = Packer([
    order("a", "north", 499, 1, spares: 1),
    order("nothing", "north", 100, 0),
    order("b", "north", 499, 1),
    order("c", "north", 299, 1),
  ])

  {
    for part in roll.words() {
      symbols = part.char_list()
      for same in symbols.chunks_by(symbol => symbol) { packer.peel(label_of(same[0]), same.size) }
    }

    packer.finish()
  } catch e {
    return e.problem
  }

  "fine"
}

expect verdict(each("aab|c", "a ab|c")) == "fine"
expect verdict("aaab|c") == "order a has more than its 2 stickers"
expect verdict("ab|c") == "order b comes while the line is packing order a"
expect verdict("c|baa") == "order c comes while the line is packing order a"
expect verdict("aaxb|c") == "order x comes while the line is packing order b"
expect verdict("aab|c c") == "order c comes after the line's last order"
expect verdict("a") == "order a has only 1 of its 2 stickers"
expect verdict("aab|") == "order c has only 0 of its 1 stickers"
expect verdict("a$b|c") == "order a has the wrong supermarket, product or price"
expect verdict("aabc") == "there's no divider before order c"
expect verdict("aa.b|c") == "there's a blank before the roll's last label"

expect verdict(each("|aab|c", "a|ab|c", "aa|b|c", "aab||c", "aab| |c", "aab|c|"))
  == "there's a divider where the price doesn't change"
