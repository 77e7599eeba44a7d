// Checks a job by acting it out. The old decoder reads each print file, the sheet is slit, and each
// roll is unwound on the packing line that the roll list sends it to. None of the code that made
// the sheets is used.
import ./job { Job }
import ./labels { Label, Length, Sheet }
import ./orders { Order }
import ./packer { Objection, Packer }
import ./plan { Press }
import ./print_file
import ./roll_list { Entry }

// `place` is a file, a lane or a packing line.
pub data Mismatch { place: Text, problem: Text }

pub Mismatch is Shown {
  fn text(self) -> Text { "{@place}: {@problem}" }
}

// What a packing line received.
pub data Tally { rolls: Int = 0, stickers: Int = 0, dividers: Int = 0 }

type Line { packer: Packer, listed_rolls: Int, tally: Tally = Tally {} }

// Returns what each packing line received, or fails with the first thing that's wrong.
pub fn verify(job: Job, orders: [Order], press: Press) -> Map<Text, Tally> {
  entries = read_entries(job, press)
  var lines = Map<Text, Line>()
  listed = entries.values().group_by(entry => entry.line)
  for name, own in orders.group_by(order => order.line) {
    lines[name] = Line { packer: Packer(own), listed_rolls: listed.get(name)?.size else 0 }
  }

  for file, bytes in job.print_files {
    sheet = read_sheet(file, bytes, press)
    for lane in 1..=sheet.lanes {
      deliver(slit(sheet, lane), entries.get((file, lane)), edit lines) catch e {
        fail Mismatch { place: "{file}, lane {lane}", problem: e.problem }
      }
    }
  }

  var tallies = Map<Text, Tally>()
  for name, line in lines {
    line.packer.finish() catch e { fail Mismatch { place: "line {name}", problem: e.problem } }
    tallies[name] = line.tally
  }

  tallies
}

// Returns the roll list's entries by their file and lane.
fn read_entries(job: Job, press: Press) -> Map<(Text, Int), Entry> {
  place = roll_list.file_name
  listed = roll_list.decode(job.roll_list) catch e { fail Mismatch { place, problem: "{e}" } }
  var entries = Map<(Text, Int), Entry>()
  for entry in listed {
    if not job.print_files.has(entry.file) {
      fail Mismatch { place: entry.file, problem: "the file is missing" }
    }

    if not 1 <= entry.lane <= press.lanes {
      fail Mismatch { place, problem: "the press has no lane {entry.lane}" }
    }

    if entries.has((entry.file, entry.lane)) {
      fail Mismatch { place, problem: "lane {entry.lane} of {entry.file} is listed twice" }
    }

    entries[(entry.file, entry.lane)] = entry
  }

  entries
}

fn read_sheet(file: Str, bytes: [u8], press: Press) -> Sheet {
  sheet = print_file.decode(bytes) catch e { fail Mismatch { place: file, problem: e.reason } }
  if sheet.lanes != press.lanes {
    fail Mismatch { place: file, problem: "it has {sheet.lanes} lanes, not {press.lanes}" }
  }

  length = sheet.rows.sum(row => Int(row.repeat))
  if length > press.capacity {
    fail Mismatch { place: file, problem: "its rolls have {length} labels, over {press.capacity}" }
  }

  sheet
}

// Returns a lane's labels and their repeats as they're wound up, from the core outward.
fn slit(sheet: Sheet, lane: Int) -> List<(Label, Length)> {
  sheet.rows.map(row => (row.labels[lane - 1], row.repeat))
}

// Unwinds a roll on the line that its entry names, and compares what came off with the entry.
fn deliver(roll: [(Label, Length)], entry: (read Entry)?, edit lines: Map<Text, Line>) {
  core = roll.find_where(((label, _)) => label != :blank) else roll.size
  listed = entry else {
    if core < roll.size {
      fail Objection { problem: "the roll isn't in the roll list" }
    }

    return
  }

  if core == roll.size {
    fail Objection { problem: "the lane is listed, but is all blanks" }
  }

  edit line = lines.get(listed.line)
    else fail Objection { problem: "line {listed.line} has no orders" }

  var seen = Entry {
    ..listed,
    roll: line.tally.rolls + 1,
    of: line.listed_rolls,
    stickers: 0,
    dividers: 0,
    blanks: roll[..core].sum(((_, count)) => Int(count)),
    first_order: "",
    last_order: "",
  }

  for _, (label, count) in reverse roll[core..] {
    line.packer.peel(label, count)
    if label is :sticker(sticker) {
      if seen.stickers == 0 { seen.first_order = sticker.order }
      seen.last_order = sticker.order
      seen.stickers += count
    } else {
      seen.dividers += count
    }
  }

  if seen != listed {
    fail Objection { problem: "the roll list describes another roll" }
  }

  line.tally.rolls += 1
  line.tally.stickers += seen.stickers
  line.tally.dividers += seen.dividers
}
