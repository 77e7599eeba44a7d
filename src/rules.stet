// The rules of SPEC.md, one label at a time, for claims to use. None of this runs, and it calls
// none of the code that it judges.
part proofs/rules

import ./destination { Destination, damaged_roll, packing_line }
import ./labels { Label, Leader, Row, Sheet }
import ./orders { Order, group_by_line }
import ./plan { Press }
import ./roll_list { Entry }
import ./sequence { Sequences, labels_in }

// A print file's name, the sheet that it prints, and its entries in the roll list.
pub spec data Printed { file: Text, sheet: Sheet, entries: List<Entry> }

// A job's print files, in the order of printing.
pub spec data Printout { files: List<Printed> }

// The last part is rules 1 to 4 of NOTES.md, for every line, even one that has no orders.
pub spec fn is_right(printout: Printout, orders: [Order], press: Press) -> Bool {
  is_usable(printout, press)
    and every to: Destination { received(printout.files, to) == needed_at(to, orders) }
}

// A packing line needs its own orders, and a job replaces no roll.
pub spec fn needed_at(to: Destination, orders: [Order]) -> [Label] {
  if to.replaces is none { needed_for(orders.filter(order => order.line == to.line)) } else { [] }
}

// Each damaged roll's replacements give just what was left on it, and there are no other rolls.
pub spec fn is_right_reprint(printout: Printout, remainders: Sequences, press: Press) -> Bool {
  is_usable(printout, press)
    and every to: Destination { received(printout.files, to) == labels_in(remainders, to) }
}

// The sheets fit the press, the rolls have their leaders and the roll list is true, whatever else
// is on the rolls.
pub spec fn is_usable(printout: Printout, press: Press) -> Bool {
  (every printed in printout.files {
    fits(printed.sheet, press)
      and has_leaders(printed.sheet, press.leader)
      and is_listed_truly(printed)
  }) and is_numbered_in_turn(entries_of(printout.files))
}

// A roll is as long as its sheet, counting its leader, dividers and other blanks.
pub spec fn fits(sheet: Sheet, press: Press) -> Bool {
  sheet.lanes == press.lanes and sheet_length(sheet.rows) <= press.capacity
}

// Each lane that isn't all blanks begins with exactly `leader` of them.
pub spec fn has_leaders(sheet: Sheet, leader: Int) -> Bool {
  every lane in 1..=sheet.lanes {
    slit_roll(sheet, lane).is_empty() or leading_blanks(unwound(sheet.rows, lane - 1)) == leader
  }
}

// Each entry describes a lane of its own, and the other lanes are blank.
pub spec fn is_listed_truly(printed: Printed) -> Bool {
  (every entry in printed.entries {
    entry.file == printed.file and describes(entry, printed.sheet)
  })
    and (every at in 1..printed.entries.size {
      printed.entries[at - 1].lane < printed.entries[at].lane
    })
    and every lane in 1..=printed.sheet.lanes {
      printed.entries.any(entry => entry.lane == lane) or slit_roll(printed.sheet, lane).is_empty()
    }
}

pub spec fn describes(entry: Entry, sheet: Sheet) -> Bool {
  roll = slit_roll(sheet, entry.lane)
  1 <= entry.lane <= sheet.lanes
    and not roll.is_empty()
    and entry.blanks == sheet_length(sheet.rows) - roll.size
    and sums_up(entry, roll)
}

pub spec fn sums_up(entry: Entry, roll: [Label]) -> Bool {
  entry.stickers == orders_on(roll).size
    and entry.dividers == roll.count(label => label is :divider)
    and entry.first_order == (orders_on(roll).first() else "")
    and entry.last_order == (orders_on(roll).last() else "")
}

// Each sticker's order.
pub spec fn orders_on(roll: [Label]) -> [Text] {
  roll.flat_map(label => if label is :sticker(sticker) { [sticker.order] } else { [] })
}

pub spec fn entries_of(files: [Printed]) -> [Entry] { files.flat_map(printed => printed.entries) }

// A line that uses its rolls by their numbers gets them in the order of `entries`.
pub spec fn is_numbered_in_turn(entries: [Entry]) -> Bool {
  every at, entry in entries {
    entry.roll == rolls_for(entries[..at], entry.destination()) + 1
      and entry.of == rolls_for(entries, entry.destination())
  }
}

pub spec fn rolls_for(entries: [Entry], to: Destination) -> Int {
  entries.count(entry => entry.destination() == to)
}

// All that comes off the rolls that the roll list sends to one place.
pub spec fn received(files: [Printed], to: Destination) -> [Label] {
  files.flat_map(printed => received_from(printed.sheet, printed.entries, to))
}

pub spec fn received_from(sheet: Sheet, entries: [Entry], to: Destination) -> [Label] {
  entries.flat_map(entry => if entry.destination() == to {
    slit_roll(sheet, entry.lane)
  } else {
    []
  })
}

// The labels that a lane's roll gives, apart from the blanks at either end. Lanes count from 1.
pub spec fn slit_roll(sheet: Sheet, lane: Int) -> [Label] { trimmed(unwound(sheet.rows, lane - 1)) }

pub spec fn trimmed(labels: [Label]) -> [Label] { without_core(labels[leading_blanks(labels)..]) }

pub spec fn leading_blanks(labels: [Label]) -> Int {
  labels.find_where(label => label != :blank) else labels.size
}

pub spec fn without_core(labels: [Label]) -> [Label] {
  if labels.last() is some(:blank) { without_core(labels[..labels.size - 1]) } else { labels }
}

// What's left once `used` labels have been taken off.
pub spec fn after_first(labels: [Label], used: Size) -> [Label] { labels[min(used, labels.size)..] }

// What comes off a lane's roll once it has been slit and rewound: the last row printed comes first.
pub spec fn unwound(rows: [Row], lane: Int) -> [Label] {
  last = rows.last() else return []
  [last.labels.get(lane) else :blank].repeat(last.repeat) + unwound(rows[..rows.size - 1], lane)
}

pub spec fn sheet_length(rows: [Row]) -> Int { rows.sum(row => row.repeat) }

// What a packing line has to get, given its own orders in packing order.
pub spec fn needed_for(orders: [Order]) -> [Label] {
  claim not result.has(:blank)
  claim result.is_empty() or result.last() is some(:sticker(_))

  order = orders.last() else return []
  earlier = needed_for(orders[..orders.size - 1])
  if ordered(order) == 0 { return earlier }
  sticker = sticker_of(order)
  divider = if earlier.last() is some(last) and prices_differ(last, sticker) {
    [Label.divider]
  } else {
    []
  }

  earlier + divider + [sticker].repeat(ordered(order))
}

// No job for these orders can have fewer rolls, since lines never share one.
pub spec fn fewest_rolls(orders: [Order], press: Press) -> Int {
  require press.leader < press.capacity

  group_by_line(orders)
    .values()
    .sum(own => needed_for(own).size.ceil_div(press.capacity - press.leader))
}

pub spec fn ordered(order: Order) -> Int { order.stickers + order.spares }
pub spec fn sticker_of(order: Order) -> Label { :sticker(Frozen.of(order.sticker)) }

pub spec fn prices_differ(a: Label, b: Label) -> Bool {
  a is :sticker(first) and b is :sticker(second) and first.price != second.price
}

// Without its dividers, what a line gets is each order's stickers and spares, order by order.
pub proof fn orders_are_filled_in_turn(orders: [Order]) {
  claim needed_for(orders).filter(label => label != :divider)
    == orders.flat_map(order => [sticker_of(order)].repeat(ordered(order)))
}

// A packer never meets a new price unwarned, and is never warned for nothing.
pub proof fn dividers_mark_price_changes(orders: [Order]) {
  spec labels = needed_for(orders)
  claim every at in 1..labels.size { not prices_differ(labels[at - 1], labels[at]) }
  claim every at, label in labels {
    if label is :divider {
      0 < at < labels.size - 1 and prices_differ(labels[at - 1], labels[at + 1])
    }
  }
}

// Whatever sticker the press prints in a lane, that lane's roll goes to a line that ordered it. So
// no sticker is printed for nobody, and no roll has stickers for two lines.
pub proof fn stickers_reach_their_line(
  printout: Printout,
  orders: [Order],
  press: Press,
  printed: Printed,
  row: Row,
  lane: Int,
) {
  require is_right(printout, orders, press)
  require printout.files.has(printed), printed.sheet.rows.has(row), 1 <= lane <= row.labels.size

  spec label = row.labels[lane - 1]
  claim if label is :sticker(_) {
    any entry in printed.entries {
      entry.lane == lane
        and any order in orders { order.line == entry.line and sticker_of(order) == label }
    }
  }

  if label is :sticker(_) {
    printed_label_unwinds(printed.sheet.rows, row, lane - 1)
    ends_are_blank(unwound(printed.sheet.rows, lane - 1), label)
    if printed.entries.first_where(entry => entry.lane == lane) is some(entry) {
      prove received_from(printed.sheet, printed.entries, entry.destination()).has(label)
      prove received(printout.files, entry.destination()).has(label)
      needed_sticker_was_ordered(orders.filter(order => order.line == entry.line), label)
    }
  }
}

// What a lane's roll gives up to its core, if its first `count` labels are thrown away unseen.
spec fn threaded(sheet: Sheet, lane: Int, count: Leader) -> [Label] {
  labels = unwound(sheet.rows, lane - 1)
  without_core(labels[min(count, labels.size)..])
}

spec fn received_after_threading(files: [Printed], to: Destination, count: Leader) -> [Label] {
  files.flat_map(printed => printed.entries.flat_map(entry => {
    if entry.destination() == to { threaded(printed.sheet, entry.lane, count) } else { [] }
  }))
}

// In a job or a reprint, threading spoils no sticker or divider, and leaves none of the leader.
pub proof fn threading_spoils_only_the_leader(printout: Printout, press: Press, to: Destination) {
  require is_usable(printout, press)

  claim received_after_threading(printout.files, to, press.leader) == received(printout.files, to)

  prove every printed in printout.files {
    every entry in printed.entries {
      threaded(printed.sheet, entry.lane, press.leader) == slit_roll(printed.sheet, entry.lane)
    }
  }

  prove every printed in printout.files {
    printed.entries.flat_map(entry => {
      if entry.destination() == to { threaded(printed.sheet, entry.lane, press.leader) } else { [] }
    }) == received_from(printed.sheet, printed.entries, to)
  }
}

// So a line that threads every roll packs all that was ordered, and meets no blank before a core.
pub proof fn threading_costs_nothing(job: Printout, orders: [Order], press: Press, line: Text) {
  require is_right(job, orders, press)

  spec packed = received_after_threading(job.files, packing_line(line), press.leader)
  claim packed == needed_for(orders.filter(order => order.line == line)) and not packed.has(:blank)

  threading_spoils_only_the_leader(job, press, packing_line(line))
}

// What a line packs if it takes only `used` labels from each damaged roll, and then uses that
// roll's replacements by their numbers.
spec fn received_with_swaps(
  files: [Printed],
  reprint: Printout,
  used: Map<Destination, Size>,
  line: Text,
) -> [Label] {
  files.flat_map(printed => printed.entries.flat_map(entry => {
    if entry.destination() == packing_line(line) {
      swapped(printed.sheet, entry, reprint, used)
    } else {
      []
    }
  }))
}

spec fn swapped(
  sheet: Sheet,
  entry: Entry,
  reprint: Printout,
  used: Map<Destination, Size>,
) -> [Label] {
  roll = slit_roll(sheet, entry.lane)
  damaged = damaged_roll(entry.line, entry.roll)
  count = used.get(damaged) else return roll
  roll[..min(count, roll.size)] + received(reprint.files, damaged)
}

// A line that swaps its damaged rolls for their replacements still packs just what was ordered.
pub proof fn swaps_change_nothing(
  job: Printout,
  orders: [Order],
  reprint: Printout,
  remainders: Sequences,
  used: Map<Destination, Size>,
  press: Press,
  line: Text,
) {
  require is_right(job, orders, press), is_right_reprint(reprint, remainders, press)
  require every printed in job.files {
    every entry in printed.entries {
      damaged = damaged_roll(entry.line, entry.roll)
      if used.get(damaged) is some(count) {
        labels_in(remainders, damaged) == after_first(slit_roll(printed.sheet, entry.lane), count)
      }
    }
  }

  claim received_with_swaps(job.files, reprint, used, line)
    == needed_for(orders.filter(order => order.line == line))

  prove every printed in job.files {
    every entry in printed.entries {
      swapped(printed.sheet, entry, reprint, used) == slit_roll(printed.sheet, entry.lane)
    }
  }

  prove every printed in job.files {
    printed.entries.flat_map(entry => {
      if entry.destination() == packing_line(line) {
        swapped(printed.sheet, entry, reprint, used)
      } else {
        []
      }
    }) == received_from(printed.sheet, printed.entries, packing_line(line))
  }

  prove received_with_swaps(job.files, reprint, used, line)
    == received(job.files, packing_line(line))
}
