import ./job { make_job }
import ./labels { Row }
import ./model { keeps_the_rules, true_entries }
import ./samples { Drawn, order, orders_of }

type Small = Int where 1 <= it <= 9

test "every job that's made passes" (drawn: List<Drawn>, lanes: Small, capacity: Small) {
  orders = orders_of(drawn)
  press = Press { lanes, capacity }
  job = make_job(orders, press)
  for line, tally in verify(job, orders, press) {
    own = orders.filter(one => one.line == line)
    expect tally.stickers == own.sum(one => Int(one.stickers) + one.spares)
    expect tally.rolls == roll_list.decode(job.roll_list).count(entry => entry.line == line)
  }
}

const two_lanes = Press { lanes: 2, capacity: 4 }

fn sample_orders() -> List<Order> {
  [order("a", "north", 499, 5), order("c", "south", 499, 3), order("b", "north", 299, 2)]
}

// Its rolls are aaa and aa| in the first file, and bb and ccc in the second.
fn sample_job() -> Job { make_job(sample_orders(), two_lanes) }

fn verdict(job: Job, orders: [Order] = sample_orders(), press: Press = two_lanes) -> Text {
  _ = verify(job, orders, press) catch e { return "{e}" }
  "fine"
}

fn with_rows(file: Str, change: fn(edit List<Row>)) -> Job {
  var job = sample_job()
  var rows = print_file.decode(job.print_files.get(file) else panic("it's in the job")).rows
  change(edit rows)
  job.print_files[file] = print_file.encode(Sheet { lanes: 2, rows })
  job
}

fn with_list(from: Str, to: Str) -> Job {
  job = sample_job()
  Job { ..job, roll_list: job.roll_list.replace(from, to) }
}

test "a sheet that's printed in packing order unwinds the wrong way round" {
  expect verdict(with_rows("run-001.lrn", (edit rows) => rows.reverse()))
    == "run-001.lrn, lane 2: there's a divider where the price doesn't change"

  expect verdict(with_rows("run-002.lrn", (edit rows) => rows.reverse()))
    == "run-002.lrn, lane 1: there's a blank before the roll's last label"
}

test "a sticker on another line's roll is caught" {
  expect verdict(with_rows("run-002.lrn", (edit rows) => rows[1].labels.swap(0, 1)))
    == "run-002.lrn, lane 1: order c comes while the line is packing order b"
}

test "a sticker too many or too few is caught" {
  expect verdict(with_rows("run-002.lrn", (edit rows) => { rows[0].repeat += 1 })) != "fine"
  expect verdict(sample_job(), sample_orders() + [order("d", "west", 499, 1)])
    == "line west: order d has only 0 of its 1 stickers"
}

test "a job for another press is caught" {
  expect verdict(sample_job(), press: Press { lanes: 2, capacity: 3 }) == "fine"
  expect verdict(sample_job(), press: Press { lanes: 2, capacity: 2 })
    == "run-001.lrn: its rolls have 3 labels, over 2"

  expect verdict(sample_job(), press: Press { lanes: 3, capacity: 4 })
    == "run-001.lrn: it has 2 lanes, not 3"
}

test "a damaged or missing print file is caught" {
  var job = sample_job()
  job.print_files["run-002.lrn"] = copy "LRN1 and no more".bytes
  expect verdict(job) == "run-002.lrn: the checksum is wrong"
  _ = job.print_files.swap_remove("run-002.lrn")
  expect verdict(job) == "run-002.lrn: the file is missing"
}

test "a roll that's listed wrongly, twice or not at all is caught" {
  south = "run-002.lrn,2,south,1,1,3,0,0,c,c\n"
  expect verdict(with_list(south, "")) == "run-002.lrn, lane 2: the roll isn't in the roll list"
  expect verdict(with_list(south, south + south))
    == "rolls.csv: lane 2 of run-002.lrn is listed twice"

  expect verdict(with_list("2,south", "3,south")) == "rolls.csv: the press has no lane 3"
  expect verdict(with_list("south", "west")) == "run-002.lrn, lane 2: line west has no orders"
  expect verdict(with_list("2,south", "two,south")).starts_with("rolls.csv: ")
  expect verdict(with_rows("run-002.lrn", (edit rows) => rows.clear()))
    == "run-002.lrn, lane 1: the lane is listed, but is all blanks"
}

test "every column of the roll list is compared with the roll" {
  wrong = each(
    "2,1,3,0,0,c,c",
    "1,2,3,0,0,c,c",
    "1,1,4,0,0,c,c",
    "1,1,3,1,0,c,c",
    "1,1,3,0,1,c,c",
    "1,1,3,0,0,a,c",
    "1,1,3,0,0,c,a",
  )

  expect verdict(with_list("south,1,1,3,0,0,c,c", "south,{wrong}"))
    == "run-002.lrn, lane 2: the roll list describes another roll"
}

// A position, which is taken modulo the size of whatever it picks from.
type Pick = Int where 0 <= it <= 11

// Some of these leave a job right, which the check has to accept.
type Edit =
  | sheet(file: Pick, row: Pick, SheetEdit)
  | entry(Pick, EntryEdit)
  | drop_file(Pick)
  | print_last(Pick)
  | drop_order(Pick)
  | swap_orders(Pick, Pick)

type SheetEdit =
  | blank(lane: Pick)
  | divider(lane: Pick)
  | sticker(lane: Pick, order: Pick)
  | repeat(Small)
  | drop_row
  | split_row
  | swap_rows(Pick)
  | add_blank_row
  | swap_lanes(Pick, Pick)

type EntryEdit =
  | drop
  | repeat
  | swap_with(Pick)
  | send_to(order: Pick)
  | number(Small)
  | lane(Small)

type Edits = List<Edit> where it.size <= 3
type Orders = List<Drawn> where 1 <= it.size <= 6

fn edit_sheet(file: [u8], row: Pick, change: SheetEdit, orders: [Order]) -> List<u8> {
  var rows = print_file.decode(file).rows
  lanes = print_file.decode(file).lanes
  if rows.is_empty() { return copy file }
  at = row % rows.size
  match change {
    :blank(lane) => rows[at].labels[lane % lanes] = :blank
    :divider(lane) => rows[at].labels[lane % lanes] = :divider
    :sticker(lane, order) =>
      rows[at].labels[lane % lanes] = :sticker(Frozen.of(orders[order % orders.size].sticker))
    :repeat(count) => rows[at].repeat = count
    :drop_row => rows.remove(at)
    :split_row => if rows[at].repeat > 1 {
      rows[at].repeat -= 1
      rows.insert(at, Row { ..rows[at], repeat: 1 })
    }
    :swap_rows(other) => rows.swap(at, other % rows.size)
    :add_blank_row => rows.insert(at, Row { repeat: 1, labels: List.filled(lanes, Label.blank) })
    :swap_lanes(a, b) => for edit one in rows { one.labels.swap(a % lanes, b % lanes) }
  }

  print_file.encode(Sheet { lanes, rows })
}

fn edit_list(list: Str, pick: Pick, change: EntryEdit, orders: [Order]) -> Text {
  var entries = roll_list.decode(list)
  if entries.is_empty() { return list }
  at = pick % entries.size
  match change {
    :drop => entries.remove(at)
    :repeat => entries.push(entries[at])
    :swap_with(other) => entries.swap(at, other % entries.size)
    :send_to(order) => entries[at].line = orders[order % orders.size].line
    :number(roll) => entries[at].roll = roll
    :lane(lane) => entries[at].lane = lane
  }

  roll_list.encode(entries)
}

fn apply(change: Edit, edit job: Job, edit orders: List<Order>) {
  names = job.print_files.keys()
  if names.is_empty() { return }
  match change {
    :sheet(file, row, how) => {
      edit bytes = job.print_files.get(names[file % names.size]) else panic("it's in the job")
      bytes = edit_sheet(bytes, row, how, orders)
    }
    :entry(pick, how) => job.roll_list = edit_list(job.roll_list, pick, how, orders)
    :drop_file(file) => job.print_files.retain((name, _) => name != names[file % names.size])
    :print_last(file) => {
      name = names[file % names.size]
      bytes = job.print_files.swap_remove(name) else panic("it's in the job")
      job.print_files[name] = bytes
    }
    :drop_order(order) => if orders.size > 1 { orders.remove(order % orders.size) }
    :swap_orders(a, b) => orders.swap(a % orders.size, b % orders.size)
  }
}

test "an edited job passes just when a plain model says that it's right" (
  drawn: Orders,
  lanes: Small,
  capacity: Small,
  edits: Edits,
  is_relisted: Bool,
) {
  press = Press { lanes, capacity }
  var orders = orders_of(drawn)
  var job = make_job(orders, press)
  for change in edits { apply(change, edit job, edit orders) }

  // With a list that matches the edited sheets, only the packing lines can object.
  if is_relisted { job.roll_list = roll_list.encode(true_entries(job)) }
  if keeps_the_rules(job, orders, press) {
    expect verdict(job, orders, press) == "fine"
  } else {
    expect verdict(job, orders, press) != "fine"
  }
}

test "a roll list that has been sorted another way still passes" {
  job = sample_job()
  entries = roll_list.decode(job.roll_list).reversed()
  expect verdict(Job { ..job, roll_list: roll_list.encode(entries) }) == "fine"
}
