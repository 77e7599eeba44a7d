import ./damage { Damage }
import ./destination { damaged_roll }
import ./job { make_job, make_reprint }
import ./labels { Row }
import ./model { gives, keeps_the_rules, labels_on, true_entries }
import ./samples { Drawn, Setup, Small, order, orders_of }

test "every job that's made passes" (drawn: List<Drawn>, setup: Setup) {
  orders = orders_of(drawn)
  press = setup.press()
  job = make_job(orders, press)
  for to, tally in verify(job, orders, press) {
    own = orders.filter(one => packing_line(one.line) == to)
    expect tally.stickers == own.sum(one => Int(one.stickers) + one.spares)
    expect tally.rolls == roll_list.decode(job.roll_list).count(entry => entry.line == to.line)
  }
}

const two_lanes = Press { lanes: 2, capacity: 4 }

fn sample_orders() -> List<Order> {
  [order("a", "north", 499, 5), order("c", "south", 499, 3), order("b", "north", 299, 2)]
}

// Its rolls are aaa and aa| in the first file, and bb and ccc in the second.
fn sample_job() -> Job { make_job(sample_orders(), two_lanes) }

fn verdict(job: Job, orders: [Order] = sample_orders(), press: Press = two_lanes) -> Text {
  _ = verify(job, orders, press) catch e { return "{e}" }
  "fine"
}

fn with_rows(file: Str, change: fn(edit List<Row>), press: Press = two_lanes) -> Job {
  var job = make_job(sample_orders(), press)
  var rows = print_file.decode(job.print_files.get(file) else panic("it's in the job")).rows
  change(edit rows)
  job.print_files[file] = print_file.encode(Sheet { lanes: 2, rows })
  job
}

fn with_list(from: Str, to: Str) -> Job {
  job = sample_job()
  Job { ..job, roll_list: job.roll_list.replace(from, to) }
}

test "a sheet that's printed in packing order unwinds the wrong way round" {
  expect verdict(with_rows("run-001.lrn", (edit rows) => rows.reverse()))
    == "run-001.lrn, lane 2: there's a divider where the price doesn't change"

  expect verdict(with_rows("run-002.lrn", (edit rows) => rows.reverse()))
    == "run-002.lrn, lane 1: there's a blank before the roll's last label"
}

test "a sticker on another line's roll is caught" {
  expect verdict(with_rows("run-002.lrn", (edit rows) => rows[1].labels.swap(0, 1)))
    == "run-002.lrn, lane 1: order c comes while the line is packing order b"
}

test "a sticker too many or too few is caught" {
  expect verdict(with_rows("run-002.lrn", (edit rows) => { rows[0].repeat += 1 })) != "fine"
  expect verdict(sample_job(), sample_orders() + [order("d", "west", 499, 1)])
    == "line west: order d has only 0 of its 1 stickers"
}

test "a job for another press is caught" {
  expect verdict(sample_job(), press: Press { lanes: 2, capacity: 3 }) == "fine"
  expect verdict(sample_job(), press: Press { lanes: 2, capacity: 2 })
    == "run-001.lrn: its rolls have 3 labels, over 2"

  expect verdict(sample_job(), press: Press { lanes: 3, capacity: 4 })
    == "run-001.lrn: it has 2 lanes, not 3"
}

// It has as much room as `two_lanes`, and so cuts the same rolls.
const with_leader = Press { lanes: 2, capacity: 6, leader: 2 }

test "a job passes with just the leader that it was made with" {
  made = each(0..=3)
  asked = each(0, 1, 2, 3, 7, Int.max_value())
  job = make_job(sample_orders(), Press { lanes: 2, capacity: 7, leader: made })
  expect (verdict(job, press: Press { lanes: 2, capacity: 7, leader: asked }) == "fine")
    == (made == asked)
}

test "one roll whose leader is too short or too long is caught" {
  short = with_rows("run-002.lrn", (edit rows) => {
    // The second lane's innermost label moves into its leader.
    rows[2].repeat = 1
    rows.insert(2, rows[0])
    rows[0].labels[1] = :blank
  }, with_leader)

  expect verdict(short, press: with_leader)
    == "run-002.lrn, lane 2: the roll begins with 1 blank, not 2"

  long = with_rows("run-002.lrn", (edit rows) => rows.swap(0, 1), with_leader)
  expect verdict(long, press: with_leader)
    == "run-002.lrn, lane 1: the roll begins with 3 blanks, not 2"
}

test "a leader may be stored as several rows" {
  split = with_rows("run-002.lrn", (edit rows) => {
    rows[2].repeat = 1
    rows.push(rows[2])
  }, with_leader)

  expect verdict(split, press: with_leader) == "fine"
}

test "a leader counts toward the capacity" {
  job = make_job(sample_orders(), with_leader)
  expect verdict(job, press: Press { ..with_leader, capacity: 5 }) == "fine"
  expect verdict(job, press: Press { ..with_leader, capacity: 4 })
    == "run-001.lrn: its rolls have 5 labels, over 4"
}

test "a damaged or missing print file is caught" {
  var job = sample_job()
  job.print_files["run-002.lrn"] = copy "LRN1 and no more".bytes
  expect verdict(job) == "run-002.lrn: the checksum is wrong"
  _ = job.print_files.swap_remove("run-002.lrn")
  expect verdict(job) == "run-002.lrn: the file is missing"
}

test "a roll that's listed wrongly, twice or not at all is caught" {
  south = "run-002.lrn,2,south,1,1,3,0,0,c,c\n"
  expect verdict(with_list(south, "")) == "run-002.lrn, lane 2: the roll isn't in the roll list"
  expect verdict(with_list(south, south + south))
    == "rolls.csv: lane 2 of run-002.lrn is listed twice"

  expect verdict(with_list("2,south", "3,south")) == "rolls.csv: the press has no lane 3"
  expect verdict(with_list("south", "west")) == "run-002.lrn, lane 2: line west has no orders"
  expect verdict(with_list("2,south", "two,south")).starts_with("rolls.csv: ")
  expect verdict(with_rows("run-002.lrn", (edit rows) => rows.clear()))
    == "run-002.lrn, lane 1: the lane is listed, but is all blanks"
}

test "every column of the roll list is compared with the roll" {
  wrong = each(
    "2,1,3,0,0,c,c",
    "1,2,3,0,0,c,c",
    "1,1,4,0,0,c,c",
    "1,1,3,1,0,c,c",
    "1,1,3,0,1,c,c",
    "1,1,3,0,0,a,c",
    "1,1,3,0,0,c,a",
  )

  expect verdict(with_list("south,1,1,3,0,0,c,c", "south,{wrong}"))
    == "run-002.lrn, lane 2: the roll list describes another roll"
}

// A position, which is taken modulo the size of whatever it picks from.
type Pick = Int where 0 <= it <= 11

// Some of these leave a job right, which the check has to accept.
type Edit =
  | sheet(file: Pick, row: Pick, SheetEdit)
  | entry(Pick, EntryEdit)
  | drop_file(Pick)
  | print_last(Pick)
  | drop_order(Pick)
  | swap_orders(Pick, Pick)

type SheetEdit =
  | blank(lane: Pick)
  | divider(lane: Pick)
  | sticker(lane: Pick, order: Pick)
  | repeat(Small)
  | drop_row
  | split_row
  | swap_rows(Pick)
  | add_blank_row
  | swap_lanes(Pick, Pick)

type EntryEdit =
  | drop
  | repeat
  | swap_with(Pick)
  | send_to(order: Pick)
  | number(Small)
  | lane(Small)

type Edits = List<Edit> where it.size <= 3
type Orders = List<Drawn> where 1 <= it.size <= 6

fn edit_sheet(file: [u8], row: Pick, change: SheetEdit, orders: [Order]) -> List<u8> {
  var rows = print_file.decode(file).rows
  lanes = print_file.decode(file).lanes
  if rows.is_empty() { return copy file }
  at = row % rows.size
  match change {
    :blank(lane) => rows[at].labels[lane % lanes] = :blank
    :divider(lane) => rows[at].labels[lane % lanes] = :divider
    :sticker(lane, order) =>
      rows[at].labels[lane % lanes] = :sticker(Frozen.of(orders[order % orders.size].sticker))
    :repeat(count) => rows[at].repeat = count
    :drop_row => rows.remove(at)
    :split_row => if rows[at].repeat > 1 {
      rows[at].repeat -= 1
      rows.insert(at, Row { ..rows[at], repeat: 1 })
    }
    :swap_rows(other) => rows.swap(at, other % rows.size)
    :add_blank_row => rows.insert(at, Row { repeat: 1, labels: List.filled(lanes, Label.blank) })
    :swap_lanes(a, b) => for edit one in rows { one.labels.swap(a % lanes, b % lanes) }
  }

  print_file.encode(Sheet { lanes, rows })
}

fn edit_list(job: Job, pick: Pick, change: EntryEdit, orders: [Order]) -> Text {
  var entries = roll_list.decode(job.roll_list, job.kind)
  if entries.is_empty() { return job.roll_list }
  at = pick % entries.size
  match change {
    :drop => entries.remove(at)
    :repeat => entries.push(entries[at])
    :swap_with(other) => entries.swap(at, other % entries.size)
    :send_to(order) => {
      entries[at].line = orders[order % orders.size].line
      if job.kind == :reprint { entries[at].replaces = 1 }
    }
    :number(roll) => entries[at].roll = roll
    :lane(lane) => entries[at].lane = lane
  }

  roll_list.encode(entries, kind: job.kind)
}

fn apply(change: Edit, edit job: Job, edit orders: List<Order>) {
  names = job.print_files.keys()
  if names.is_empty() { return }
  match change {
    :sheet(file, row, how) => {
      edit bytes = job.print_files.get(names[file % names.size]) else panic("it's in the job")
      bytes = edit_sheet(bytes, row, how, orders)
    }
    :entry(pick, how) => job.roll_list = edit_list(job, pick, how, orders)
    :drop_file(file) => job.print_files.retain((name, _) => name != names[file % names.size])
    :print_last(file) => {
      name = names[file % names.size]
      bytes = job.print_files.swap_remove(name) else panic("it's in the job")
      job.print_files[name] = bytes
    }
    :drop_order(order) => if orders.size > 1 { orders.remove(order % orders.size) }
    :swap_orders(a, b) => orders.swap(a % orders.size, b % orders.size)
  }
}

test "an edited job passes just when a plain model says that it's right" (
  drawn: Orders,
  setup: Setup,
  edits: Edits,
  is_relisted: Bool,
) {
  press = setup.press()
  var orders = orders_of(drawn)
  var job = make_job(orders, press)
  for change in edits { apply(change, edit job, edit orders) }

  // With a list that matches the edited sheets, only the packing lines can object.
  if is_relisted { job.roll_list = roll_list.encode(true_entries(job)) }
  if keeps_the_rules(job, orders, press) {
    expect verdict(job, orders, press) == "fine"
  } else {
    expect verdict(job, orders, press) != "fine"
  }
}

test "a roll list that has been sorted another way still passes" {
  job = sample_job()
  entries = roll_list.decode(job.roll_list).reversed()
  expect verdict(Job { ..job, roll_list: roll_list.encode(entries) }) == "fine"
}

fn left_of(job: Job, orders: [Order], damages: [Damage]) -> Sequences {
  damage.remainders(job, group_by_line(orders).keys(), damages) catch e { panic("{e}") }
}

fn reprint_verdict(reprint: Job, left: Sequences, press: Press = two_lanes) -> Text {
  _ = verify_reprint(reprint, left, press) catch e { return "{e}" }
  "fine"
}

test "a reprint passes for just the rolls that it replaces" {
  left = left_of(sample_job(), sample_orders(), [damage.parse("north:2+1")])
  reprint = make_reprint(left, two_lanes)
  expect reprint_verdict(reprint, left) == "fine"

  cases: List<(Text, Text)> = [
    ("north:2", "reprint-001.lrn, lane 2: a divider comes where the damaged roll had order a"),
    ("north:2+2", "reprint-001.lrn, lane 1: order a comes where the damaged roll had a divider"),
    ("north:1+2", "reprint-001.lrn, lane 1: no --roll names line north, roll 2"),
    ("north:2+1 south:1", "line south, roll 1: its replacements are 3 labels short"),
  ]

  for (rolls, problem) in cases {
    other = left_of(sample_job(), sample_orders(), rolls.words().map(roll => damage.parse(roll)))
    expect reprint_verdict(reprint, other) == problem
  }
}

type Tears = List<(Pick, Pick)> where 1 <= it.size <= 4

test "an edited reprint passes just when a plain model says that it's right" (
  drawn: Orders,
  setup: Setup,
  tears: Tears,
  edits: Edits,
  is_relisted: Bool,
) {
  press = setup.press()
  orders = orders_of(drawn)
  job = make_job(orders, press)
  listed = roll_list.decode(job.roll_list)
  if listed.is_empty() { return }
  var damages = List<Damage>(), needed = Map<Destination, List<Label>>()
  for (pick, taken) in tears {
    Entry { line, roll, .. } = listed[pick % listed.size]
    if needed.has(damaged_roll(line, roll)) { continue }
    labels = labels_on(job, packing_line(line), roll)
    used = taken % labels.size
    needed[damaged_roll(line, roll)] = copy labels[used..]
    damages.push(damage.parse("{line}:{roll}+{used}"))
  }

  left = left_of(job, orders, damages)
  var reprint = make_reprint(left, press)
  expect gives(reprint, needed, press)

  // The edits draw their stickers and lines from these.
  var sources = orders
  for change in edits { apply(change, edit reprint, edit sources) }
  if is_relisted {
    reprint.roll_list = roll_list.encode(true_entries(reprint), kind: :reprint)
  }

  expect (reprint_verdict(reprint, left, press) == "fine") == gives(reprint, needed, press)
}
