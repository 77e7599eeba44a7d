// The simulated packing floor, where each roll is unwound at the station that it's sent to.
part of unwind

// Whoever takes a station's labels, and objects to a wrong one.
type Receiver = packer(Packer) | matcher(Matcher)
type Receivers = Map<Destination, Receiver>

spec fn Receiver.needs(self) -> [Label] {
  match self {
    :packer(packer) => packer.needs()
    :matcher(matcher) => matcher.needs
  }
}

spec fn Receiver.peeled(self) -> [Label] {
  match self {
    :packer(packer) => packer.peeled
    :matcher(matcher) => matcher.peeled
  }
}

spec fn needs_in(receivers: Receivers, to: Destination) -> [Label] {
  if receivers.get(to) is some(receiver) { receiver.needs() } else { [] }
}

fn Receiver.peel(edit self, label: Label, count: Length) {
  claim @needs() == old @needs()
  claim if succeeds {
    label != :blank and @peeled() == old @peeled() + [label].repeat(count)
  }

  match edit self {
    :packer(packer) => packer.peel(label, count)
    :matcher(matcher) => matcher.peel(label, count)
  }
}

fn Receiver.finish(self) {
  claim if succeeds { @peeled() == @needs() }

  match self {
    :packer(packer) => packer.finish()
    :matcher(matcher) => matcher.finish()
  }
}

// A destination's place on the floor: a packing line, or in a reprint a damaged roll.
type Station { receiver: Receiver, listed_rolls: Int, tally: Tally = Tally {} }
  claim counts(@tally, @receiver.peeled())

spec fn counts(tally: Tally, labels: [Label]) -> Bool {
  tally.stickers == orders_on(labels).size
    and tally.dividers == labels.count(label => label is :divider)
}

// The stations, and the entries of the rolls that they've been sent.
type Floor {
  stations: Map<Destination, Station>,
  start: ProofOnly<Receivers>,
  listed: ProofOnly<List<Entry>>,
  delivered: ProofOnly<List<Entry>> = proof_only([]),
}
  claim every to, _ in @start { @stations.has(to) }
  claim every to, station in @stations {
    station.receiver.needs() == needs_in(@start, to)
      and station.listed_rolls == rolls_for(@listed, to)
      and station.tally.rolls == rolls_for(@delivered, to)
  }
  claim every at, entry in @delivered {
    entry.roll == rolls_for(@delivered[..at], entry.destination()) + 1
      and entry.of == rolls_for(@listed, entry.destination())
  }

spec fn Floor.peeled(self, to: Destination) -> [Label] {
  if @stations.get(to) is some(station) { station.receiver.peeled() } else { [] }
}

fn Floor.new(take receivers: Receivers, entries: Places) -> Floor {
  proved require every _, receiver in receivers { receiver.peeled().is_empty() }

  spec listed = entries.values()
  claim identical(result.start, old receivers)
    and result.listed == listed
    and result.delivered.is_empty()
  claim every to: Destination { result.peeled(to).is_empty() }

  var stations = Map<Destination, Station>()
  roll_counts = count_listed(entries.values())
  for to, receiver in take receivers {
    stations[to] = Station { receiver, listed_rolls: roll_counts.get(to) else 0 }
  }

  Floor { stations, start: proof_only(old receivers), listed: proof_only(listed) }
}

fn count_listed(listed: [Entry]) -> Map<Destination, Int> {
  claim every to: Destination { (result.get(to) else 0) == rolls_for(listed, to) }

  var totals = Map<Destination, Int>()
  for entry in listed { totals.get_or_insert(entry.destination(), 0) += 1 }
  totals
}

fn Floor.deliver_sheet(edit self, file: Text, sheet: Sheet, entries: Places, leader: Leader) {
  proved require is_by_place(entries)

  spec own = entries_on(file, sheet.lanes, entries)
  claim identical(@start, old @start) and @listed == old @listed
  claim if succeeds {
    @delivered == old @delivered + own
      and is_listed_truly(Printed { file, sheet, entries: own })
      and has_leaders(sheet, leader)
  }

  claim if succeeds {
    every to: Destination {
      @peeled(to) == (old self).peeled(to) + received_from(sheet, own, to)
    }
  }

  for done in 0..sheet.lanes {
    invariant identical(@start, old @start) and @listed == old @listed
    invariant @delivered == old @delivered + entries_on(file, done, entries)
    invariant every to: Destination {
      @peeled(to)
        == (old self).peeled(to) + received_from(sheet, entries_on(file, done, entries), to)
    }

    invariant every lane in 1..=done {
      if entries.get((file, lane)) is some(entry) {
        describes(entry, sheet) and leading_blanks(unwound(sheet.rows, lane - 1)) == leader
      } else {
        slit_roll(sheet, lane).is_empty()
      }
    }

    lane = done + 1
    @deliver(slit(sheet, lane), entries.get((file, lane)), leader) catch e {
      fail Mismatch { place: "{file}, lane {lane}", problem: e.problem }
    }
  }

  proof entries_go_by_lane(file, sheet.lanes, entries)
}

// Unwinds a roll at the station that its entry names.
fn Floor.deliver(edit self, roll: [(Label, Length)], entry: (read Entry)?, leader: Leader) {
  spec labels = trimmed(off_the_top(roll))
  claim identical(@start, old @start) and @listed == old @listed
  claim if succeeds {
    if entry is some(listed) {
      not labels.is_empty()
        and leading_blanks(off_the_top(roll)) == leader
        and sums_up(listed, labels)
        and listed.blanks == off_the_top(roll).size - labels.size
        and @delivered == old @delivered + [listed]
        and every to: Destination {
          @peeled(to)
            == (old self).peeled(to) + if to == listed.destination() { labels } else { [] }
        }
    } else {
      labels.is_empty() and identical(self, old self)
    }
  }

  core = roll.find_where(((label, _)) => label != :blank) else roll.size
  listed = entry else {
    if core < roll.size {
      fail Objection { problem: "the roll isn't in the roll list" }
    }

    proof lane_is_blank(roll)
    return
  }

  if core == roll.size {
    fail Objection { problem: "the lane is listed, but is all blanks" }
  }

  edit station = @stations.get(listed.destination()) else fail not_wanted(listed.destination())

  outer = (roll.find_last_where(((label, _)) => label != :blank) else panic("it has a label")) + 1
  proof blanks_are_at_the_ends(roll, core, outer)
  found = length_of(roll[outer..])
  if found != leader { fail wrong_leader(found, leader) }

  station.use_roll(roll[core..outer], found + length_of(roll[..core]), listed)
  @delivered = proof_only(@delivered + [listed])
}

fn length_of(roll: [(Label, Length)]) -> Int { roll.sum(((_, count)) => Int(count)) }

// Without a leader, a blank at the outer end is like any other that's out of place.
fn wrong_leader(found: Int, leader: Leader) -> Objection {
  if leader == 0 { return stray_blank() }
  Objection {
    problem: "the roll begins with {found.with_noun("blank")}, not {leader.with_commas()}",
  }
}

fn not_wanted(to: Destination) -> Objection {
  problem = if to.replaces is none {
    "line {to} has no orders"
  } else {
    "no --roll names line {to}"
  }

  Objection { problem }
}

// Peels every label off a roll, and compares what came off with its entry.
fn Station.use_roll(edit self, roll: [(Label, Length)], blanks: Int, listed: Entry) {
  claim @receiver.needs() == old @receiver.needs() and @listed_rolls == old @listed_rolls
  claim @tally.rolls == old @tally.rolls + if succeeds { 1 } else { 0 }
  claim if succeeds {
    @receiver.peeled() == old @receiver.peeled() + off_the_top(roll)
      and sums_up(listed, off_the_top(roll))
      and listed.blanks == blanks
      and listed.roll == @tally.rolls
      and listed.of == @listed_rolls
  }

  var seen = Entry {
    ..listed,
    roll: @tally.rolls + 1,
    of: @listed_rolls,
    stickers: 0,
    dividers: 0,
    blanks,
    first_order: "",
    last_order: "",
  }

  for at, (label, count) in reverse roll {
    invariant sums_up(seen, off_the_top(roll[at..]))

    proof going_deeper(roll, at)
    proof rules.adding_labels(off_the_top(roll[at + 1..]), label, count)
    proof rules.adding_labels(@receiver.peeled(), label, count)
    @receiver.peel(label, count)
    if label is :sticker(sticker) {
      if seen.stickers == 0 { seen.first_order = sticker.order }
      seen.last_order = sticker.order
      seen.stickers += count
      @tally.stickers += count
    } else {
      seen.dividers += count
      @tally.dividers += count
    }
  }

  if seen != listed {
    fail Objection { problem: "the roll list describes another roll" }
  }

  @tally.rolls += 1
}

fn Floor.finish(self) -> Tallies {
  claim if succeeds {
    every to: Destination { @peeled(to) == needs_in(@start, to) }
  }

  claim if succeeds {
    every to, tally in result { counts(tally, @peeled(to)) }
  }

  var tallies = Tallies()
  for to, station in @stations {
    station.receiver.finish() catch e { fail Mismatch { place: "line {to}", problem: e.problem } }
    tallies[to] = station.tally
  }

  tallies
}

// Returns a lane's labels and their repeats as they're wound up, from the core outward.
fn slit(sheet: Sheet, lane: Int) -> List<(Label, Length)> {
  claim off_the_top(result) == unwound(sheet.rows, lane - 1)
  claim off_the_top(result).size == sheet_length(sheet.rows)

  sheet.rows.map(row => (row.labels[lane - 1], row.repeat))
}

// A wound roll's labels, one by one, from the outside in.
spec fn off_the_top(roll: [(Label, Length)]) -> [Label] {
  (label, count) = roll.last() else return []
  [label].repeat(count) + off_the_top(roll[..roll.size - 1])
}
