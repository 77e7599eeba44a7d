// Lemmas about the rules' terms.
part of rules

proof fn printed_label_unwinds(rows: [Row], row: Row, lane: Int) {
  require rows.has(row), 0 <= lane < row.labels.size

  claim unwound(rows, lane).has(row.labels[lane])
}

proof fn ends_are_blank(labels: [Label], label: Label) {
  require labels.has(label), label != :blank

  claim trimmed(labels).has(label)
}

proof fn needed_sticker_was_ordered(orders: [Order], label: Label) {
  require needed_for(orders).has(label), label is :sticker(_)

  claim any order in orders { sticker_of(order) == label }
}

// How `count` more labels change what the roll list has to say of a roll.
pub proof fn adding_labels(roll: [Label], label: Label, count: Int) {
  require count >= 1

  spec longer = roll + [label].repeat(count)
  claim orders_on(longer)
    == orders_on(roll) + if label is :sticker(sticker) { [sticker.order].repeat(count) } else { [] }

  claim longer.count(one => one is :divider)
    == roll.count(one => one is :divider) + if label is :divider { count } else { 0 }
}

pub proof fn leader_comes_off(leader: [Label], rest: [Label]) {
  require every label in leader { label == :blank }
  require rest.first() is not some(:blank)

  claim leading_blanks(leader + rest) == leader.size
}

pub proof fn ends_come_off(leader: Int, roll: [Label], core: Int) {
  require leader >= 0, core >= 0, roll.first() is not some(:blank), roll.last() is not some(:blank)

  spec labels = [Label.blank].repeat(leader) + roll + [Label.blank].repeat(core)
  claim trimmed(labels) == roll
  claim roll.is_empty() or leading_blanks(labels) == leader
}

pub proof fn blanks_come_off(labels: [Label], blanks: Int) {
  require blanks >= 0

  claim without_core(labels + [Label.blank].repeat(blanks)) == without_core(labels)
}
