// Checks a job by acting it out. The old decoder reads each print file, the sheet is slit, and each
// roll is unwound on the packing line that the roll list sends it to. None of the code that made
// the sheets is used. A reprint is checked in the same way, against each damaged roll.
part floor, proofs/unwind

import ./destination { Destination, packing_line }
import ./job { Job }
import ./labels { Label, Leader, Length, Sheet }
import ./matcher { Matcher }
import ./objection { Objection, stray_blank }
import ./old_module { Refused }
import ./orders { Order, group_by_line }
import ./packer { Packer }
import ./plan { Press }
import ./print_file
import ./roll_list { Entry }
import ./rules {
  Printed, Printout, describes, entries_of, fits, has_leaders, is_listed_truly, is_right,
  is_right_reprint, is_usable, leading_blanks, needed_at, orders_on, received, received_from,
  rolls_for, sheet_length, slit_roll, sums_up, trimmed, unwound,
}
import ./sequence { Sequences, labels_in }

// `place` is a file, a lane or a packing line.
pub data Mismatch { place: Text, problem: Text }

pub Mismatch is Shown {
  fn text(self) -> Text { "{@place}: {@problem}" }
}

// What a destination received.
pub data Tally { rolls: Int = 0, stickers: Int = 0, dividers: Int = 0 }
pub type Tallies = Map<Destination, Tally>

// The roll list's entries by their file and lane.
type Places = Map<(Text, Int), Entry>

// Returns what each packing line received, or fails with the first thing that's wrong.
pub fn verify(job: Job, orders: [Order], press: Press) -> Tallies {
  require job.kind == :job

  // A job only passes if the sheets and the roll list that were read from it keep every rule.
  claim if succeeds {
    any printout: Printout {
      is_right(printout, orders, press) and was_read(job, printout)
    }
  }

  // The tallies count the stickers and dividers that the orders call for.
  claim if succeeds {
    every to, tally in result { counts(tally, needed_at(to, orders)) }
  }

  var receivers = Receivers()
  lines = group_by_line(orders)
  for line, own in lines {
    invariant every to: Destination {
      needs_in(receivers, to) == if _rest.has(to.line) { [] } else { needed_at(to, orders) }
    }

    receivers[packing_line(line)] = :packer(Packer(own))
  }

  prove every to: Destination { needs_in(receivers, to) == needed_at(to, orders) }
  act_out(job, receivers, press)
}

// Returns what replaces each damaged roll, or fails with the first thing that's wrong.
pub fn verify_reprint(reprint: Job, remainders: Sequences, press: Press) -> Tallies {
  require reprint.kind == :reprint

  claim if succeeds {
    any printout: Printout {
      is_right_reprint(printout, remainders, press) and was_read(reprint, printout)
    }
  }

  claim if succeeds {
    every to, tally in result { counts(tally, labels_in(remainders, to)) }
  }

  var receivers = Receivers()
  for to, remainder in remainders { receivers[to] = :matcher(Matcher(remainder)) }
  prove every to: Destination { needs_in(receivers, to) == labels_in(remainders, to) }
  act_out(reprint, receivers, press)
}

fn act_out(job: Job, take receivers: Receivers, press: Press) -> Tallies {
  proved require every _, receiver in receivers { receiver.peeled().is_empty() }

  claim if succeeds {
    any printout: Printout {
      is_usable(printout, press)
        and (every to: Destination { received(printout.files, to) == needs_in(old receivers, to) })
        and was_read(job, printout)
    }
  }

  claim if succeeds {
    every to, tally in result { counts(tally, needs_in(old receivers, to)) }
  }

  entries = read_entries(job, press)
  spec listed = entries.values()
  var floor = Floor(receivers, entries)
  spec var files = List<Printed>()
  for file, bytes in job.print_files {
    invariant were_decoded(job, files)
    invariant every printed in files {
      fits(printed.sheet, press)
        and has_leaders(printed.sheet, press.leader)
        and is_listed_truly(printed)
    }

    invariant floor.delivered == entries_of(files)
      and floor.listed == listed
      and identical(floor.start, old receivers)
    invariant every to: Destination { floor.peeled(to) == received(files, to) }
    invariant every entry: Entry {
      floor.delivered.count_of(entry)
        == if _rest.has(entry.file) { 0 } else { listed.count_of(entry) }
    }

    sheet = read_sheet(file, bytes, press)
    floor.deliver_sheet(file, sheet, entries, press.leader)
    prove every entry: Entry {
      entries_on(file, sheet.lanes, entries).count_of(entry)
        == if entry.file == file { listed.count_of(entry) } else { 0 }
    } by {
      each_is_on_one_lane(entry, file, sheet.lanes, entries)
    }

    spec files = files + [Printed { file, sheet, entries: entries_on(file, sheet.lanes, entries) }]
  }

  prove is_permutation(floor.delivered, listed)
  floor.finish()
}

// The roll list's rows may be in any order, since a line goes by the rolls' numbers.
spec fn was_read(job: Job, printout: Printout) -> Bool {
  printout.files.size == job.print_files.size
    and were_decoded(job, printout.files)
    and roll_list.decode(job.roll_list, job.kind) returns listed
    and is_permutation(entries_of(printout.files), listed)
}

spec fn were_decoded(job: Job, files: [Printed]) -> Bool {
  every at, printed in files {
    job.print_files.entry_list().get(at) is some(file)
      and file.key == printed.file
      and any print_file.decode(bytes) returned sheet {
        bytes == file.value and sheet == printed.sheet
      }
  }
}

fn read_entries(job: Job, press: Press) -> Places {
  claim if succeeds {
    roll_list.decode(job.roll_list, job.kind) returns listed
      and listed == result.values()
      and is_by_place(result)
  }

  claim if succeeds {
    every _, entry in result {
      job.print_files.has(entry.file) and 1 <= entry.lane <= press.lanes
    }
  }

  claim if succeeds {
    every entry: Entry {
      result.values().count_of(entry)
        == if result.get((entry.file, entry.lane)) == entry { 1 } else { 0 }
    }
  }

  place = job.kind.list_name
  listed = roll_list.decode(job.roll_list, job.kind) catch e {
    fail Mismatch { place, problem: "{e}" }
  }

  var entries = Map<(Text, Int), Entry>()
  for entry in listed {
    if not job.print_files.has(entry.file) {
      fail Mismatch { place: entry.file, problem: "the file is missing" }
    }

    if not 1 <= entry.lane <= press.lanes {
      fail Mismatch { place, problem: "the press has no lane {entry.lane}" }
    }

    if entries.has((entry.file, entry.lane)) {
      fail Mismatch { place, problem: "lane {entry.lane} of {entry.file} is listed twice" }
    }

    entries[(entry.file, entry.lane)] = entry
  }

  entries
}

spec fn is_by_place(entries: Places) -> Bool {
  every place, entry in entries { place == (entry.file, entry.lane) }
}

// The entries for a file's first `lanes` lanes, from left to right.
spec fn entries_on(file: Text, lanes: Int, entries: Places) -> [Entry] {
  if lanes <= 0 { return [] }
  entries_on(file, lanes - 1, entries)
    + if lanes <= 255 and entries.get((file, lanes)) is some(entry) { [entry] } else { [] }
}

fn read_sheet(file: Str, bytes: [u8], press: Press) -> Sheet {
  claim if succeeds {
    fits(result, press)
      and any print_file.decode(given) returned sheet { given == bytes and sheet == result }
  }

  sheet = print_file.decode(bytes) catch Refused(e) {
    fail Mismatch { place: file, problem: e.reason }
  }

  if sheet.lanes != press.lanes {
    fail Mismatch { place: file, problem: "it has {sheet.lanes} lanes, not {press.lanes}" }
  }

  length = sheet.rows.sum(row => Int(row.repeat))
  if length > press.capacity {
    fail Mismatch { place: file, problem: "its rolls have {length} labels, over {press.capacity}" }
  }

  sheet
}
