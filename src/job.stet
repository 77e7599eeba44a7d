// Turns the orders into a job, or damaged rolls into a reprint: its print files and its roll list.
import ./destination { Destination, packing_line }
import ./layout { lay_out, slits_into_rolls }
import ./listing { Numbers, labels_to, list_rolls, rolls_to }
import ./orders { Order, group_by_line }
import ./plan { Press }
import ./print_file
import ./roll_list { Entry, Form, Kind }
import ./rolls { Roll, cut_rolls, label_count, labels_on }
import ./rules {
  Printed, Printout, entries_of, fewest_rolls, has_leaders, is_listed_truly, is_numbered_in_turn,
  is_right, is_right_reprint, is_usable, needed_at, needed_for, received, rolls_for,
}
import ./sequence { Sequences, labels_in, packing_sequence, spelled_out }

pub const print_file_suffix = ".lrn"

// The print files are by name, in the order that they're printed.
pub data Job { print_files: Map<Text, List<u8>>, roll_list: Text, kind: Kind = :job }

pub fn make_job(orders: [Order], press: Press, form: Form = :plain) -> Job {
  // The job is the encoding of sheets and a roll list that keep every rule.
  claim any printout: Printout {
    is_right(printout, orders, press) and encodes(result, printout, form)
  }

  claim result.kind == :job

  var sequences = Sequences()
  lines = group_by_line(orders)
  for line, own in lines {
    invariant every to: Destination {
      labels_in(sequences, to) == if _rest.has(to.line) { [] } else { needed_at(to, orders) }
    }

    sequences[packing_line(line)] = packing_sequence(own)
  }

  prove every to: Destination { labels_in(sequences, to) == needed_at(to, orders) }
  print_sequences(sequences, press, form, :job)
}

// `remainders` has what was left on each damaged roll.
pub fn make_reprint(remainders: Sequences, press: Press, form: Form = :plain) -> Job {
  require remainders.all((_, left) => left.all(stretch => stretch.label != :blank))

  claim any printout: Printout {
    is_right_reprint(printout, remainders, press) and encodes(result, printout, form)
  }

  claim result.kind == :reprint

  print_sequences(remainders, press, form, :reprint)
}

fn print_sequences(sequences: Sequences, press: Press, form: Form, kind: Kind) -> Job {
  proved require every to: Destination { not labels_in(sequences, to).has(:blank) }

  claim any printout: Printout {
    is_usable(printout, press)
      and (every to: Destination { received(printout.files, to) == labels_in(sequences, to) })
      and encodes(result, printout, form)
  }

  claim result.kind == kind

  (destinations, runs) = rolls_by_destination(sequences, press)
  var numbers = Numbers(runs, destinations)
  var print_files = Map<Text, List<u8>>(), entries = List<Entry>()
  spec var files = List<Printed>()
  for done, run in runs {
    invariant files.size == done
      and encodes_files(print_files, files)
      and entries == entries_of(files)
    invariant every at, printed in files {
      printed.file == print_file_name(kind, at + 1, runs.size)
    }

    invariant every printed in files {
      rules.fits(printed.sheet, press)
        and has_leaders(printed.sheet, press.leader)
        and is_listed_truly(printed)
    }

    invariant every to: Destination {
      received(files, to) == runs[..done].flat_map(one => labels_to(to, one, destinations))
    }

    invariant numbers.given == entries and every to: Destination {
      (numbers.totals.get(to) else 0) == runs.sum(one => rolls_to(to, one, destinations))
    }

    invariant every to: Destination {
      rolls_for(entries, to) == runs[..done].sum(one => rolls_to(to, one, destinations))
    }

    file = print_file_name(kind, done + 1, runs.size)
    sheet = lay_out(run, press.lanes, press.leader)
    proof slits_into_rolls(sheet, run, press.leader)

    prove not print_files.has(file)
    print_files[file] = print_file.encode(sheet)
    listed = list_rolls(file, sheet, run, destinations, edit numbers)
    spec files = files + [Printed { file, sheet, entries: listed }]
    entries.append(listed)
  }

  job = Job { print_files, roll_list: roll_list.encode(entries, form, kind), kind }
  prove is_numbered_in_turn(entries)
  prove is_usable(Printout { files }, press)
  prove encodes(job, Printout { files }, form)
  job
}

spec fn encodes(job: Job, printout: Printout, form: Form) -> Bool {
  encodes_files(job.print_files, printout.files) and any entries: List<Entry> {
    entries == entries_of(printout.files)
      and roll_list.encode(entries, form, job.kind) returns _
      and roll_list.encode(entries, form, job.kind) == job.roll_list
  }
}

spec fn encodes_files(print_files: Map<Text, List<u8>>, files: [Printed]) -> Bool {
  print_files.size == files.size and every at, file in print_files.entry_list() {
    file.key == files[at].file
      and print_file.encode(files[at].sheet) returns _
      and print_file.encode(files[at].sheet) == file.value
  }
}

// Returns how many rolls the job would have if each were filled, without making any. `make_job` may
// add a few, in lanes that would be blank.
pub fn rolls_if_full(orders: [Order], press: Press) -> Int {
  require press.leader < press.capacity

  claim result == fewest_rolls(orders, press)

  lines = group_by_line(orders).values()
  var total = 0
  for done, own in lines {
    invariant total
      == lines[..done].sum(one => needed_for(one).size.ceil_div(press.capacity - press.leader))

    total += label_count(packing_sequence(own)).ceil_div(press.room())
  }

  total
}

// Returns the destinations, which a roll's `line` indexes, and the runs of the press.
fn rolls_by_destination(
  sequences: Sequences,
  press: Press,
) -> (List<Destination>, List<List<Roll>>) {
  proved require every to: Destination { not labels_in(sequences, to).has(:blank) }

  claim every to: Destination {
    result.1.flat_map(run => labels_to(to, run, result.0)) == labels_in(sequences, to)
  }

  claim every run in result.1 { rolls.fits(run, press) and has_no_blanks(run) }

  destinations = sequences.keys()
  runs = cut_rolls(sequences.values(), press)

  // `cut_rolls` knows the destinations by position. These steps restate its claims without that.
  prove every n, to in destinations {
    runs.flat_map(run => labels_on(run, n)) == labels_in(sequences, to)
  }

  prove every j in 0..destinations.size {
    every i in 0..j { destinations[i] != destinations[j] }
  }

  prove every n, to in destinations {
    every run in runs { labels_to(to, run, destinations) == labels_on(run, n) }
  }

  // A roll has no blanks of its own, so it can be told from those at its core.
  prove every n in 0..destinations.size { not runs.flat_map(run => labels_on(run, n)).has(:blank) }
  prove every run in runs { has_no_blanks(run) } by {
    prove every roll in run { not spelled_out(roll.stretches).has(:blank) } by {
      if spelled_out(roll.stretches).has(:blank) { part_has_no_blank(runs, run, roll) }
    }
  }

  (destinations, runs)
}

spec fn has_no_blanks(run: [Roll]) -> Bool {
  every roll in run { not spelled_out(roll.stretches).has(:blank) }
}

proof fn part_has_no_blank(runs: [List<Roll>], run: List<Roll>, roll: Roll) {
  require runs.has(run), run.has(roll), spelled_out(roll.stretches).has(:blank)

  claim runs.flat_map(one => labels_on(one, roll.line)).has(:blank)
}

// All of a job's names are equally long, so that they sort in the order of printing.
fn print_file_name(kind: Kind, number: Int, count: Int) -> Text {
  "{kind.print_file_prefix}-{number.zero_pad(max(3, "{count}".size))}{print_file_suffix}"
}
