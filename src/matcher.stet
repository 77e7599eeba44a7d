// Compares a damaged roll's replacements with what was left on it. A Packer can't, since a roll may
// begin or end in the middle of an order, or with a divider.
import ./labels { Label, Length }
import ./packer { Objection }
import ./sequence { Stretch, spelled_out }

pub type Matcher {
  left: Deque<Stretch>,
  pub readonly needs: ProofOnly<List<Label>>,
  pub readonly peeled: ProofOnly<List<Label>> = proof_only([]),
}
  claim @peeled + spelled_out(@left.items()) == @needs

pub fn Matcher.new(remainder: [Stretch]) -> Matcher {
  claim result.needs == spelled_out(remainder) and result.peeled.is_empty()

  Matcher { left: Deque.of(remainder), needs: proof_only(spelled_out(remainder)) }
}

// Takes `count` equal labels off the roll.
pub fn Matcher.peel(edit self, label: Label, count: Length) {
  claim @needs == old @needs
  claim if succeeds {
    label != :blank and @peeled == old @peeled + [label].repeat(count)
  }

  if label is :blank {
    fail Objection { problem: "there's a blank before the roll's last label" }
  }

  var unmatched = Int(count)
  while unmatched > 0 {
    invariant 0 <= unmatched <= count and @needs == old @needs
    invariant @peeled == old @peeled + [label].repeat(count - unmatched)

    unmatched -= @match_next(label, unmatched)
  }
}

// Matches up to `count` labels with the next stretch, and returns how many that was.
fn Matcher.match_next(edit self, label: Label, count: Int) -> Int {
  require count >= 1

  claim @needs == old @needs
  claim if succeeds {
    1 <= result <= count and @peeled == old @peeled + [label].repeat(result)
  }

  next = @left.first()
    else fail Objection { problem: "{describe(label)} comes after the damaged roll's last label" }

  if label != next.label {
    fail Objection {
      problem: "{describe(label)} comes where the damaged roll had {contrast(next.label, label)}",
    }
  }

  matched = min(next.count, count)
  _ = @left.pop_front()
  if matched < next.count {
    @left.push_front(Stretch { label, count: next.count - matched })
  }

  @peeled = proof_only(@peeled + [label].repeat(matched))
  matched
}

// Call this when there are no more replacements.
pub fn Matcher.finish(self) {
  claim if succeeds { @peeled == @needs }

  if not @left.is_empty() {
    missing = @left.map(stretch => stretch.count).sum()
    fail Objection { problem: "its replacements are {missing.with_noun("label")} short" }
  }
}

fn describe(label: Label) -> Text {
  match label {
    :blank => "a blank"
    :divider => "a divider"
    :sticker(sticker) => "order {sticker.order}"
  }
}

fn contrast(label: Label, other: Label) -> Text {
  if describe(label) == describe(other) {
    "another supermarket, product or price"
  } else {
    describe(label)
  }
}
