// Lemmas for the check's proof.
part of unwind

proof fn entries_go_by_lane(file: Text, lanes: Int, entries: Places) {
  require is_by_place(entries), lanes <= 255

  spec own = entries_on(file, lanes, entries)
  claim every entry in own {
    entry.file == file and 1 <= entry.lane <= lanes and entries.get((file, entry.lane)) == entry
  }

  claim every at in 1..own.size { own[at - 1].lane < own[at].lane }
  claim every lane in 1..=lanes {
    if entries.has((file, lane)) { own.any(entry => entry.lane == lane) }
  }

  if lanes > 0 { entries_go_by_lane(file, lanes - 1, entries) }
}

proof fn each_is_on_one_lane(entry: Entry, file: Text, lanes: Int, entries: Places) {
  require is_by_place(entries), lanes <= 255

  spec is_there =
    entry.file == file and 1 <= entry.lane <= lanes and entries.get((file, entry.lane)) == entry

  claim entries_on(file, lanes, entries).count_of(entry) == if is_there { 1 } else { 0 }
}

proof fn off_the_top_of_both(inner: [(Label, Length)], outer: [(Label, Length)]) {
  claim off_the_top(inner + outer) == off_the_top(outer) + off_the_top(inner)
}

proof fn going_deeper(roll: [(Label, Length)], at: Int) {
  require 0 <= at < roll.size

  claim off_the_top(roll[at..]) == off_the_top(roll[at + 1..]) + [roll[at].0].repeat(roll[at].1)
}

proof fn all_blank(core: [(Label, Length)]) {
  require every (label, _) in core { label == :blank }

  claim core.sum(((_, count)) => Int(count)) >= 0
  claim off_the_top(core) == [Label.blank].repeat(core.sum(((_, count)) => Int(count)))
}

proof fn lane_is_blank(roll: [(Label, Length)]) {
  require every (label, _) in roll { label == :blank }

  claim trimmed(off_the_top(roll)).is_empty()
}

proof fn blanks_are_at_the_ends(roll: [(Label, Length)], core: Int, outer: Int) {
  require 0 <= core < outer <= roll.size, roll[core].0 != :blank, roll[outer - 1].0 != :blank
  require every at in 0..core { roll[at].0 == :blank }
  require every at in outer..roll.size { roll[at].0 == :blank }

  spec labels = off_the_top(roll[core..outer])
  spec leader = roll[outer..].sum(((_, count)) => Int(count))
  spec filling = roll[..core].sum(((_, count)) => Int(count))
  claim trimmed(off_the_top(roll)) == labels and not labels.is_empty()
  claim leading_blanks(off_the_top(roll)) == leader
  claim off_the_top(roll).size == leader + labels.size + filling

  off_the_top_of_both(roll[..core], roll[core..])
  off_the_top_of_both(roll[core..outer], roll[outer..])
  all_blank(roll[..core])
  all_blank(roll[outer..])
  going_deeper(roll[core..outer], 0)
  rules.ends_come_off(leader, labels, filling)
}
