// Reads what's left on a roll from the sheet that it was slit from.
import ./labels { Label, Sheet }
import ./rules { after_first, leading_blanks, slit_roll, unwound, without_core }
import ./sequence { Stretch, spelled_out }

// Returns a lane's labels once `used` have been taken off its roll, without its blanks. The leader
// doesn't count toward `used`.
pub fn left_on(sheet: Sheet, lane: Int, used: Size) -> List<Stretch> {
  require 1 <= lane <= sheet.lanes

  claim spelled_out(result) == after_first(slit_roll(sheet, lane), used)

  drop_first(drop_core(drop_leader(unwind_lane(sheet, lane))), used)
}

// A row also ends where another lane changes, so equal neighbors are joined again. Otherwise the
// reprint would repeat rows that the old writer stores once.
fn unwind_lane(sheet: Sheet, lane: Int) -> List<Stretch> {
  require 1 <= lane <= sheet.lanes

  claim spelled_out(result) == unwound(sheet.rows, lane - 1)

  var roll = List<Stretch>()
  for at, row in reverse sheet.rows {
    invariant spelled_out(roll) + unwound(sheet.rows[..at], lane - 1)
      == unwound(sheet.rows, lane - 1)

    add_labels(edit roll, row.labels[lane - 1], row.repeat)
  }

  roll
}

fn add_labels(edit roll: List<Stretch>, label: Label, count: Int) {
  require count >= 1

  claim spelled_out(roll) == spelled_out(old roll) + [label].repeat(count)

  if roll.last()?.label == label and roll.pop() is some(last) {
    roll.push(Stretch { label, count: last.count + count })
  } else {
    roll.push(Stretch { label, count })
  }
}

fn drop_leader(roll: [Stretch]) -> List<Stretch> {
  spec labels = spelled_out(roll)
  claim spelled_out(result) == labels[leading_blanks(labels)..]

  start = roll.find_where(stretch => stretch.label != :blank) else roll.size
  proof rules.leader_comes_off(spelled_out(roll[..start]), spelled_out(roll[start..]))
  copy roll[start..]
}

fn drop_core(take roll: List<Stretch>) -> List<Stretch> {
  claim spelled_out(result) == without_core(spelled_out(old roll))

  while roll.last() is some(last) and last.label is :blank {
    invariant without_core(spelled_out(roll)) == without_core(spelled_out(old roll))

    proof rules.blanks_come_off(spelled_out(roll[..roll.size - 1]), last.count)
    _ = roll.pop()
  }

  roll
}

fn drop_first(roll: [Stretch], used: Size) -> List<Stretch> {
  claim spelled_out(result) == after_first(spelled_out(roll), used)

  var left = List<Stretch>(), to_drop = Int(used)
  for done, stretch in roll {
    invariant to_drop == max(used - spelled_out(roll[..done]).size, 0)

    dropped = min(stretch.count, to_drop)
    if dropped < stretch.count {
      left.push(Stretch { ..stretch, count: stretch.count - dropped })
    }

    to_drop -= dropped
  }

  left
}
