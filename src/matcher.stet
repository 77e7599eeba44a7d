// Compares a damaged roll's replacements with what was left on it. A Packer can't, since a roll may
// begin or end in the middle of an order, or with a divider.
import ./labels { Label, Length }
import ./objection { Objection, stray_blank }
import ./sequence { Stretch, spelled_out }

pub type Matcher {
  left: Deque<Stretch>,
  pub readonly needs: ProofOnly<List<Label>>,
  pub readonly peeled: ProofOnly<List<Label>> = proof_only([]),
}
  claim @peeled + spelled_out(@left.items()) == @needs

pub fn Matcher.new(remainder: [Stretch]) -> Matcher {
  // `peel` looks at one stretch at a time.
  require every at in 1..remainder.size { remainder[at - 1].label != remainder[at].label }

  claim result.needs == spelled_out(remainder) and result.peeled.is_empty()

  Matcher { left: Deque.of(remainder), needs: proof_only(spelled_out(remainder)) }
}

// Takes `count` equal labels off the roll.
pub fn Matcher.peel(edit self, label: Label, count: Length) {
  claim @needs == old @needs
  claim if fails { @peeled == old @peeled }
  claim if succeeds {
    label != :blank and @peeled == old @peeled + [label].repeat(count)
  }

  if label is :blank { fail stray_blank() }

  next = @left.first()
    else fail Objection { problem: "{describe(label)} comes after the damaged roll's last label" }

  if label != next.label {
    fail Objection {
      problem: "{describe(label)} comes where the damaged roll had {contrast(next.label, label)}",
    }
  }

  if count > next.count {
    fail Objection { problem: "{describe(label)} comes more often than on the damaged roll" }
  }

  _ = @left.pop_front()
  if count < next.count {
    @left.push_front(Stretch { label, count: next.count - count })
  }

  @peeled = proof_only(@peeled + [label].repeat(count))
}

// Call this when there are no more replacements.
pub fn Matcher.finish(self) {
  claim if succeeds { @peeled == @needs }

  if not @left.is_empty() {
    missing = @left.map(stretch => stretch.count).sum()
    fail Objection { problem: "its replacements are {missing.with_noun("label")} short" }
  }
}

fn describe(label: Label) -> Text {
  match label {
    :blank => "a blank"
    :divider => "a divider"
    :sticker(sticker) => "order {sticker.order}"
  }
}

fn contrast(label: Label, other: Label) -> Text {
  if describe(label) == describe(other) {
    "another supermarket, product or price"
  } else {
    describe(label)
  }
}
