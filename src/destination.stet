// Where a roll goes: to a packing line, or in a reprint to the place of a line's damaged roll.
// Each destination gets rolls of its own, which are numbered from 1.
pub data Destination { line: Text, replaces: Int? = none }

pub Destination is Shown {
  fn text(self) -> Text {
    if @replaces is some(roll) { "{@line}, roll {roll}" } else { @line }
  }
}

pub fn packing_line(line: Str) -> Destination { Destination { line } }
pub fn damaged_roll(line: Str, roll: Int) -> Destination { Destination { line, replaces: roll } }
