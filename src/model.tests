// SPEC.md's rules, one label at a time. It's slow, and shares no code with the writer or the check.
import ./destination { Destination, damaged_roll, packing_line }
import ./job { Job }
import ./labels { Label, Price }
import ./orders { Order }
import ./plan { Press }
import ./print_file
import ./roll_list { Entry }

pub fn labels_needed(orders: [Order], line: Str) -> List<Label> {
  var labels = List<Label>()
  var price: Price? = none
  for one in orders.filter(one => one.line == line) {
    for _ in 0..one.stickers + one.spares {
      if price is not none and price != one.sticker.price { labels.push(:divider) }
      labels.push(:sticker(Frozen.of(one.sticker)))
      price = one.sticker.price
    }
  }

  labels
}

// `leader` counts the blanks before `labels`, and `blanks` counts those at the core too.
data Spool { file: Text, lane: Int, leader: Int, labels: List<Label>, blanks: Int }

// Prints each lane one label at a time onto a stack, and takes labels off until only blanks are
// left. A lane that's all blanks is left out.
fn spools_of(job: Job) -> List<Spool> {
  var spools = List<Spool>()
  for file, bytes in job.print_files {
    sheet = print_file.decode(bytes)
    for lane in 1..=sheet.lanes {
      var stack = List<Label>(), labels = List<Label>()
      for row in sheet.rows {
        for _ in 0..row.repeat { stack.push(row.labels[lane - 1]) }
      }

      var leader = 0
      while stack.last() is some(:blank) {
        _ = stack.pop()
        leader += 1
      }

      while stack.any(label => label != :blank) and stack.pop() is some(label) {
        labels.push(label)
      }

      if labels.size > 0 {
        spools.push(Spool { file, lane, leader, labels, blanks: leader + stack.size })
      }
    }
  }

  spools
}

fn destination_of(spool: Spool, listed: [Entry]) -> Destination {
  entry = listed.first_where(one => one.file == spool.file and one.lane == spool.lane)
    else return damaged_roll("nobody", 1)

  Destination { line: entry.line, replaces: entry.replaces }
}

// What the roll list should say, if each roll goes where it says now.
pub fn true_entries(job: Job) -> List<Entry> {
  spools = spools_of(job)
  listed = roll_list.decode(job.roll_list, job.kind)
  sent_to = spools.map(spool => destination_of(spool, listed))
  List.filled_by(spools.size, at => {
    spool = spools[at]
    var ids = List<Text>()
    for label in spool.labels {
      if label is :sticker(sticker) { ids.push(sticker.order) }
    }

    Entry {
      file: spool.file,
      lane: spool.lane,
      line: sent_to[at].line,
      replaces: sent_to[at].replaces,
      roll: sent_to[..=at].count(to => to == sent_to[at]),
      of: sent_to.count(to => to == sent_to[at]),
      stickers: ids.size,
      dividers: spool.labels.count(label => label == :divider),
      blanks: spool.blanks,
      first_order: ids.first() else "",
      last_order: ids.last() else "",
    }
  })
}

// The labels on one of a destination's rolls, without its blanks.
pub fn labels_on(job: Job, to: Destination, roll: Int) -> List<Label> {
  listed = roll_list.decode(job.roll_list, job.kind)
  entry = listed.first_where(
    one => (one.line, one.replaces, one.roll) == (to.line, to.replaces, roll)
  ) else return []
  spools_of(job).first_where(spool => spool.file == entry.file and spool.lane == entry.lane)?.labels
    else []
}

pub fn keeps_the_rules(job: Job, orders: [Order], press: Press) -> Bool {
  gives(
    job,
    Map.of(orders, one => (packing_line(one.line), labels_needed(orders, one.line))),
    press,
  )
}

// `needed` has the labels for each packing line of a job, or each damaged roll of a reprint.
pub fn gives(job: Job, needed: Map<Destination, List<Label>>, press: Press) -> Bool {
  for _, bytes in job.print_files {
    sheet = print_file.decode(bytes)
    if sheet.lanes != press.lanes or sheet.rows.sum(row => Int(row.repeat)) > press.capacity {
      return false
    }
  }

  listed = roll_list.decode(job.roll_list, job.kind)
  expected = true_entries(job)
  if listed.size != expected.size or not expected.all(entry => listed.has(entry)) { return false }

  var received = Map<Destination, List<Label>>()
  for to, _ in needed { received[to] = [] }
  for spool in spools_of(job) {
    if spool.leader != press.leader { return false }
    received.get_or_insert(destination_of(spool, listed), []).extend(spool.labels)
  }

  received.all((to, labels) => labels == (needed.get(to) else []))
}
