// SPEC.md's rules, one label at a time. It's slow, and shares no code with the writer or the check.
import ./job { Job }
import ./labels { Label, Price }
import ./orders { Order }
import ./plan { Press }
import ./print_file
import ./roll_list { Entry }

pub fn labels_needed(orders: [Order], line: Str) -> List<Label> {
  var labels = List<Label>()
  var price: Price? = none
  for one in orders.filter(one => one.line == line) {
    for _ in 0..one.stickers + one.spares {
      if price is not none and price != one.sticker.price { labels.push(:divider) }
      labels.push(:sticker(Frozen.of(one.sticker)))
      price = one.sticker.price
    }
  }

  labels
}

data Spool { file: Text, lane: Int, labels: List<Label>, blanks: Int }

// Prints each lane one label at a time onto a stack, and takes labels off until only blanks are
// left. A lane that's all blanks is left out.
fn spools_of(job: Job) -> List<Spool> {
  var spools = List<Spool>()
  for file, bytes in job.print_files {
    sheet = print_file.decode(bytes)
    for lane in 1..=sheet.lanes {
      var stack = List<Label>(), labels = List<Label>()
      for row in sheet.rows {
        for _ in 0..row.repeat { stack.push(row.labels[lane - 1]) }
      }

      while stack.any(label => label != :blank) and stack.pop() is some(label) {
        labels.push(label)
      }

      if labels.size > 0 {
        spools.push(Spool { file, lane, labels, blanks: stack.size })
      }
    }
  }

  spools
}

fn line_of(spool: Spool, listed: [Entry]) -> Text {
  listed.first_where(entry => entry.file == spool.file and entry.lane == spool.lane)?.line
    else "nobody"
}

// What the roll list should say, if each roll goes to the line that it names now.
pub fn true_entries(job: Job) -> List<Entry> {
  spools = spools_of(job)
  listed = roll_list.decode(job.roll_list)
  lines = spools.map(spool => line_of(spool, listed))
  List.filled_by(spools.size, at => {
    spool = spools[at]
    var ids = List<Text>()
    for label in spool.labels {
      if label is :sticker(sticker) { ids.push(sticker.order) }
    }

    Entry {
      file: spool.file,
      lane: spool.lane,
      line: lines[at],
      roll: lines[..=at].count(line => line == lines[at]),
      of: lines.count(line => line == lines[at]),
      stickers: ids.size,
      dividers: spool.labels.count(label => label == :divider),
      blanks: spool.blanks,
      first_order: ids.first() else "",
      last_order: ids.last() else "",
    }
  })
}

pub fn keeps_the_rules(job: Job, orders: [Order], press: Press) -> Bool {
  for _, bytes in job.print_files {
    sheet = print_file.decode(bytes)
    if sheet.lanes != press.lanes or sheet.rows.sum(row => Int(row.repeat)) > press.capacity {
      return false
    }
  }

  listed = roll_list.decode(job.roll_list)
  expected = true_entries(job)
  if listed.size != expected.size or not expected.all(entry => listed.has(entry)) { return false }

  var received = Map<Text, List<Label>>()
  for one in orders { received[one.line] = [] }
  for spool in spools_of(job) {
    received.get_or_insert(line_of(spool, listed), []).extend(spool.labels)
  }

  received.all((line, labels) => labels == labels_needed(orders, line))
}
