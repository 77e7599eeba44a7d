// Decides how long each roll is, and which rolls are printed side by side.
import ./labels { Lanes, Leader, Length }

// `capacity` is the most labels that fit on a roll, counting its leader.
pub data Press { lanes: Lanes, capacity: Length, leader: Leader = 0 }

// The most stickers and dividers that fit on a roll.
pub fn Press.room(self) -> Length {
  require @leader < @capacity

  @capacity - @leader
}

// A roll that holds a line's next `length` labels.
pub data Cut { line: Size, length: Length }

// Returns the runs of the press, each with its rolls from the first lane on. Line n needs
// `needs[n]` labels.
//
// It takes the fewest runs possible. Each is as short as it can be without costing another, which
// keeps the blanks down, though not always to the fewest possible.
pub fn plan_runs(needs: [Size], press: Press) -> List<List<Cut>> {
  require press.leader < press.capacity or needs.all(need => need == 0)

  claim every run in result { fits(run, press, needs.size) }
  claim every line, need in needs { result.sum(run => labels_for(run, line)) == need }

  var left = copy needs, runs = List<List<Cut>>()
  while left.any(need => need > 0) {
    invariant every line, need in needs {
      runs.sum(run => labels_for(run, line)) + left[line] == need
    }

    runs.push(fill_lanes(edit left, press.lanes, shortest_roll_limit(left, press)))
  }

  runs
}

spec fn fits(run: [Cut], press: Press, line_count: Int) -> Bool {
  1 <= run.size <= press.lanes and every cut in run {
    press.leader + cut.length <= press.capacity and cut.line < line_count
  }
}

pub spec fn labels_for(run: [Cut], line: Int) -> Int {
  run.sum(cut => if cut.line == line { cut.length } else { 0 })
}

// Gives each lane to the line that has most left, so that long rolls are printed together.
fn fill_lanes(edit left: [Size], lanes: Lanes, limit: Length) -> List<Cut> {
  claim result.size <= lanes and (result.size >= 1 or every need in old left { need == 0 })
  claim every cut in result { cut.length <= limit and cut.line < left.size }
  claim every line, need in old left { labels_for(result, line) + left[line] == need }

  var run = List<Cut>()
  while run.size < lanes {
    line = left.find_max_by(need => need) else break
    if left[line] == 0 { break }
    length = min(left[line], limit)
    left[line] -= length
    run.push(Cut { line, length })
  }

  // The sort is stable, so a line's rolls end up in neighboring lanes and stay in order.
  run.sorted_by(cut => cut.line)
}

// Returns the shortest that rolls can be kept, without needing more runs than full rolls would.
fn shortest_roll_limit(left: [Size], press: Press) -> Length {
  claim press.leader + result <= press.capacity

  available = rolls_of_length(left, press.room()).round_up(press.lanes)
  var low: Length = 1, high = press.room()
  while low < high {
    middle = (low + high) / 2
    if rolls_of_length(left, middle) <= available { high = middle } else { low = middle + 1 }
  }

  high
}

// How many rolls the lines take, if none holds more than `length`.
fn rolls_of_length(needs: [Size], length: Length) -> Int {
  needs.sum(need => need.ceil_div(length))
}
