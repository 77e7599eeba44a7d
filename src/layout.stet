// Lays a run's rolls side by side on the sheet. A roll unwinds last label first, so each is printed
// backwards. Its blanks are printed first, which puts them at the core, out of the packers' way.
// The leaders are printed last, as one blank row across the sheet.
import ./labels { Label, Lanes, Leader, Length, Row, Sheet }
import ./rolls { Roll, label_count }
import ./rules { has_leaders, leading_blanks, sheet_length, slit_roll, unwound }
import ./sequence { Stretch, spelled_out }

pub fn lay_out(rolls: [Roll], lanes: Lanes, leader: Leader = 0) -> Sheet {
  require 1 <= rolls.size <= lanes

  claim result.lanes == lanes

  // The sheet is as long as a leader and its longest roll.
  claim any roll in rolls {
    leader + spelled_out(roll.stretches).size == sheet_length(result.rows)
  }

  // Each lane unwinds as its leader, then as its roll, and then as nothing but blanks.
  claim every lane in 0..lanes {
    unwound(result.rows, lane)
      == [Label.blank].repeat(leader)
        + padded(roll_in(rolls, lane), sheet_length(result.rows) - leader)
  }

  length = longest(rolls)
  var unprinted = List.filled_by(lanes, lane => {
    with_blanks(if lane < rolls.size { rolls[lane].stretches } else { [] }, length)
  })

  var rows = List<Row>(), left = length
  while left > 0 {
    invariant unprinted.size == lanes and left >= 0 and sheet_length(rows) + left == length
    invariant every stretches in unprinted { spelled_out(stretches).size == left }
    invariant every lane in 0..lanes {
      spelled_out(unprinted[lane]) + unwound(rows, lane) == padded(roll_in(rolls, lane), length)
    }

    row = next_row(edit unprinted)
    left -= row.repeat
    rows.push(row)
  }

  if leader > 0 {
    rows.push(Row { repeat: Length(leader), labels: List.filled(lanes, Label.blank) })
  }

  Sheet { lanes, rows }
}

// Such a sheet gives back its rolls, each behind exactly its leader.
pub proof fn slits_into_rolls(sheet: Sheet, rolls: [Roll], leader: Leader) {
  require every roll in rolls { not spelled_out(roll.stretches).has(:blank) }
  require every lane in 0..sheet.lanes {
    unwound(sheet.rows, lane)
      == [Label.blank].repeat(leader)
        + padded(roll_in(rolls, lane), sheet_length(sheet.rows) - leader)
  }

  claim every lane in 1..=sheet.lanes { slit_roll(sheet, lane) == roll_in(rolls, lane - 1) }
  claim has_leaders(sheet, leader)

  prove every lane in 1..=sheet.lanes {
    slit_roll(sheet, lane) == roll_in(rolls, lane - 1)
      and (roll_in(rolls, lane - 1).is_empty()
        or leading_blanks(unwound(sheet.rows, lane - 1)) == leader)
  } by {
    rules.ends_come_off(
      leader,
      roll_in(rolls, lane - 1),
      max(sheet_length(sheet.rows) - leader - roll_in(rolls, lane - 1).size, 0),
    )
  }
}

pub spec fn roll_in(rolls: [Roll], lane: Int) -> [Label] {
  if rolls.get(lane) is some(roll) { spelled_out(roll.stretches) } else { [] }
}

spec fn padded(labels: [Label], length: Int) -> [Label] {
  labels + [Label.blank].repeat(max(length - labels.size, 0))
}

fn longest(rolls: [Roll]) -> Int {
  claim every roll in rolls { spelled_out(roll.stretches).size <= result }
  claim any roll in rolls { spelled_out(roll.stretches).size == result }

  rolls.map(roll => label_count(roll.stretches)).max() else panic("a run has a roll")
}

fn with_blanks(take stretches: List<Stretch>, length: Int) -> List<Stretch> {
  claim spelled_out(result) == padded(spelled_out(old stretches), length)

  count = length - label_count(stretches)
  if count > 0 { stretches.push(Stretch { label: :blank, count }) }
  stretches
}

// Takes the last label of every lane, for as many repeats as none of them changes.
fn next_row(edit unprinted: [List<Stretch>]) -> Row {
  require unprinted.size > 0, every stretches in unprinted { stretches.size > 0 }

  claim result.labels.size == unprinted.size
  claim every lane in 0..unprinted.size {
    spelled_out(unprinted[lane]) + [result.labels[lane]].repeat(result.repeat)
      == spelled_out((old unprinted)[lane])
  }

  counts = unprinted.map(stretches => stretches[stretches.size - 1].count)
  repeat = Length(counts.min() else panic("there's a lane"))
  var labels = List<Label>()
  for lane in 0..unprinted.size {
    invariant labels.size == lane

    labels.push(take_last(edit unprinted[lane], repeat))
  }

  Row { repeat, labels }
}

// Removes `count` labels from the last stretch, and returns which label that was.
fn take_last(edit stretches: List<Stretch>, count: Length) -> Label {
  require stretches.last() is some(last) and count <= last.count

  claim spelled_out(stretches) + [result].repeat(count) == spelled_out(old stretches)

  last = stretches.pop() else panic("there's a stretch")
  if count < last.count {
    stretches.push(Stretch { ..last, count: last.count - count })
  }

  last.label
}
