import ./samples { sticker_label }

// $ is order a at the wrong price.
fn stretch_of(word: Str) -> Stretch {
  label: Label = match word[..1] {
    "." => :blank
    "|" => :divider
    "$" => sticker_label("a", cents: 1)
    else => sticker_label(word[..1])
  }

  Stretch { label, count: word.size }
}

// The damaged roll had |aaab| left. Each word's labels are peeled off together.
fn verdict(roll: Str) -> Text {
  var matcher = Matcher("| aaa b |".words().map(word => stretch_of(word)))
  {
    for word in roll.words() { matcher.peel(stretch_of(word).label, word.size) }
    matcher.finish()
  } catch e {
    return e.problem
  }

  "fine"
}

expect verdict(each("| aaa b |", "| a aa b |", "| a a a b |")) == "fine"
expect verdict("aaa b |") == "order a comes where the damaged roll had a divider"
expect verdict("| | aaa b |") == "a divider comes where the damaged roll had order a"
expect verdict("|| aaa b |") == "a divider comes more often than on the damaged roll"
expect verdict("| aaa a b |") == "order a comes where the damaged roll had order b"
expect verdict("| aaaa b |") == "order a comes more often than on the damaged roll"
expect verdict("| aa b |") == "order b comes where the damaged roll had order a"
expect verdict("| aaa b") == "its replacements are 1 label short"
expect verdict("") == "its replacements are 6 labels short"
expect verdict("| aaa b | c") == "order c comes after the damaged roll's last label"
expect verdict("| aaa . b |") == "there's a blank before the roll's last label"

expect verdict("| aa $ b |")
  == "order a comes where the damaged roll had another supermarket, product or price"
