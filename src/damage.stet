// Finds the rolls that `--roll` names in a job, and what was left on each.
import ./destination { Destination, damaged_roll }
import ./job { Job }
import ./labels { Label, Sheet }
import ./old_module { Refused }
import ./orders { appearance }
import ./print_file
import ./remainder { left_on }
import ./roll_list { Entry }
import ./rules { after_first, slit_roll }
import ./sequence { Sequences, labels_in }

// `used` counts the stickers and dividers that were taken off the roll, and `typed` is how it was
// named.
pub data Damage { typed: Text, line: Text, roll: Size, used: Size }

pub data BadRoll { typed: Text, problem: Text }

pub BadRoll is Shown {
  fn text(self) -> Text { "--roll {@typed}: {@problem}" }
}

// Reads LINE:NUMBER or LINE:NUMBER+USED. A number that's too large for a Size is still well formed,
// and is refused later for the same reason as any other that's too large for the job.
pub fn parse(typed: Str) -> Damage {
  (line, after_colon) = typed.cut_last(':')
  if line.is_empty() { fail malformed(typed) }
  (roll, used) = (after_colon else fail malformed(typed)).cut('+')
  Damage {
    typed,
    line,
    roll: roll.bytes.parse_size_clamped() else fail malformed(typed),
    used: (used else "0").bytes.parse_size_clamped() else fail malformed(typed),
  }
}

fn malformed(typed: Str) -> BadRoll {
  BadRoll { typed, problem: "it must be LINE:NUMBER or LINE:NUMBER+USED, such as north:3+149" }
}

fn Damage.refusal(self, take problem: Text) -> BadRoll { BadRoll { typed: @typed, problem } }

// A damaged roll, its entry in the job's roll list, and its line's place in the job's report.
data Found { damage: Damage, entry: Entry, place: Int }

// Returns what was left on each damaged roll, in the order of `lines` and then by number. The job
// has to have passed its check, which reported those lines.
pub fn remainders(job: Job, lines: [Text], damages: [Damage]) -> Sequences {
  // Each damaged roll's remainder comes from the file and lane that the job's list gives for it.
  claim if succeeds {
    roll_list.decode(job.roll_list) returns listed and every damage in damages {
      any entry in listed {
        names(damage, entry)
          and is_left(labels_in(result, as_damaged(entry)), job, entry, damage.used)
      }
    }
  }

  // No other roll has one.
  claim if succeeds {
    roll_list.decode(job.roll_list) returns listed and every to, _ in result {
      any damage in damages {
        any entry in listed { names(damage, entry) and to == as_damaged(entry) }
      }
    }
  }

  listed = roll_list.decode(job.roll_list) catch _ { panic("the check has read the roll list") }
  rolls = find_rolls(listed, lines, damages).sorted_by(found => (found.place, found.entry.roll))
  var left = Sequences(), sheets = Map<Text, Sheet>()
  for done, found in rolls {
    invariant every file, sheet in sheets { was_decoded(sheet, job, file) }
    invariant every to, _ in left {
      any one in rolls { to == as_damaged(one.entry) }
    }

    invariant every one in rolls[..done] {
      left.has(as_damaged(one.entry))
        and is_left(labels_in(left, as_damaged(one.entry)), job, one.entry, one.damage.used)
    }

    Found { damage, entry, .. } = found
    if left.has(as_damaged(entry)) {
      fail damage.refusal("line {as_damaged(entry)} is named twice")
    }

    if not sheets.has(entry.file) { sheets[entry.file] = read_sheet(job, entry.file) }
    sheet = sheets.get(entry.file) else panic("it has been read")
    left[as_damaged(entry)] = left_on(sheet, entry.lane, damage.used)
  }

  // This comes last, so that a roll that's named twice is called that whatever its USED.
  for found in rolls {
    count = found.entry.stickers + found.entry.dividers
    if found.damage.used >= count {
      fail found.damage.refusal(
        "there's nothing left, since the roll has {count.with_noun("label")}"
      )
    }
  }

  left
}

spec fn names(damage: Damage, entry: Entry) -> Bool {
  appearance(damage.line) == appearance(entry.line) and damage.roll == entry.roll
}

spec fn is_left(labels: [Label], job: Job, entry: Entry, used: Size) -> Bool {
  any print_file.decode(bytes) returned sheet {
    job.print_files.get(entry.file) == bytes
      and labels == after_first(slit_roll(sheet, entry.lane), used)
  }
}

spec fn was_decoded(sheet: Sheet, job: Job, file: Text) -> Bool {
  any print_file.decode(bytes) returned decoded {
    job.print_files.get(file) == bytes and decoded == sheet
  }
}

fn as_damaged(entry: Entry) -> Destination { damaged_roll(entry.line, entry.roll) }

fn find_rolls(listed: [Entry], lines: [Text], damages: [Damage]) -> List<Found> {
  claim if succeeds {
    result.size == damages.size and every at, found in result {
      found.damage == damages[at] and listed.has(found.entry) and names(found.damage, found.entry)
    }
  }

  var places = Map<Text, Int>()
  for place, line in lines {
    invariant every key, at in places { lines.get(at) is some(one) and appearance(one) == key }

    places[appearance(line)] = place
  }

  entries = Map.of(listed, entry => ((entry.line, entry.roll), entry))
  var rolls = List<Found>()
  for done, damage in damages {
    invariant rolls.size == done and every at, found in rolls {
      found.damage == damages[at] and listed.has(found.entry) and names(found.damage, found.entry)
    }

    place = places.get(appearance(damage.line))
      else fail damage.refusal("the job has no line {damage.line}")

    entry = entries.get((lines[place], damage.roll))
      else fail damage.refusal("line {lines[place]} has no such roll")

    rolls.push(Found { damage, entry, place })
  }

  rolls
}

fn read_sheet(job: Job, file: Text) -> Sheet {
  bytes = job.print_files.get(file) else panic("the check has found every listed file")
  print_file.decode(bytes) catch Refused(_) { panic("the check has decoded every file") }
}
