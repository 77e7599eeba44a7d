// Cuts the lines' packing sequences into the rolls that the plan calls for.
import ./labels { Label, Length }
import ./plan { Cut, Press, labels_for, plan_runs }
import ./sequence { Stretch, spelled_out }

// Its stretches are in the order that they unwind.
pub data Roll { line: Size, stretches: List<Stretch> }

// Returns the runs of the press, each with its rolls from the first lane on.
pub fn cut_rolls(sequences: [List<Stretch>], press: Press) -> List<List<Roll>> {
  // A line's rolls, one after another, hold exactly its own sequence.
  claim every line, sequence in sequences {
    result.flat_map(run => labels_on(run, line)) == spelled_out(sequence)
  }

  claim every run in result { fits(run, press) }
  claim every run in result {
    every roll in run { roll.line < sequences.size }
  }

  var uncut = sequences.map(sequence => Deque.of(sequence))
  needs = sequences.map(sequence => Size(label_count(sequence)))
  var runs = List<List<Roll>>()
  planned = plan_runs(needs, press)
  for done, cuts in planned {
    invariant every line, sequence in sequences {
      runs.flat_map(run => labels_on(run, line)) + spelled_out(uncut[line].items())
        == spelled_out(sequence)
    }

    invariant every line in 0..sequences.size {
      runs.flat_map(run => labels_on(run, line)).size
        == planned[..done].sum(run => labels_for(run, line))
    }

    runs.push(cut_run(edit uncut, cuts))
  }

  runs
}

fn cut_run(edit uncut: [Deque<Stretch>], cuts: [Cut]) -> List<Roll> {
  claim result.size == cuts.size
  claim every at, roll in result {
    roll.line == cuts[at].line and spelled_out(roll.stretches).size == cuts[at].length
  }

  claim every line in 0..uncut.size {
    labels_on(result, line) + spelled_out(uncut[line].items())
      == spelled_out((old uncut)[line].items())
  }

  claim every line in 0..uncut.size { labels_on(result, line).size == labels_for(cuts, line) }

  var run = List<Roll>()
  for cut in cuts {
    run.push(Roll { line: cut.line, stretches: cut_off(edit uncut[cut.line], cut.length) })
  }

  run
}

// Removes and returns the first `length` labels.
fn cut_off(edit uncut: Deque<Stretch>, length: Length) -> List<Stretch> {
  claim spelled_out(result).size == length
  claim spelled_out(result) + spelled_out(uncut.items()) == spelled_out(old uncut.items())

  var taken = List<Stretch>(), wanted = Int(length)
  while wanted > 0 {
    invariant wanted >= 0 and spelled_out(taken).size + wanted == length
    invariant spelled_out(taken) + spelled_out(uncut.items()) == spelled_out(old uncut.items())

    next = uncut.pop_front() else panic("the plan asks for no more labels than a line has")
    count = min(next.count, wanted)
    if count < next.count {
      uncut.push_front(Stretch { ..next, count: next.count - count })
    }

    taken.push(Stretch { ..next, count })
    wanted -= count
  }

  taken
}

pub fn label_count(stretches: [Stretch]) -> Int {
  claim result == spelled_out(stretches).size

  stretches.sum(stretch => stretch.count)
}

pub spec fn labels_on(run: [Roll], line: Int) -> [Label] {
  run.flat_map(roll => if roll.line == line { spelled_out(roll.stretches) } else { [] })
}

pub spec fn fits(run: [Roll], press: Press) -> Bool {
  1 <= run.size <= press.lanes and every roll in run {
    1 <= spelled_out(roll.stretches).size <= press.capacity - press.leader
  }
}
