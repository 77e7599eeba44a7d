import ./labels { Label, Price }
import ./samples { Drawn, order, orders_of }

test "the roll list says where each roll goes and what's on it" {
  orders = [
    order("a", "north", 499, 4, spares: 1),
    order("c", "south", 499, 3),
    order("b", "north", 299, 2),
  ]

  job = make_job(orders, Press { lanes: 2, capacity: 4 })
  expect job.print_files.keys() == ["run-001.lrn", "run-002.lrn"]
  expect job.roll_list.lines() == [
    "file,lane,line,roll,of,stickers,dividers,blanks,first_order,last_order",
    "run-001.lrn,1,north,1,3,3,0,0,a,a",
    "run-001.lrn,2,north,2,3,2,1,0,a,a",
    "run-002.lrn,1,north,3,3,2,0,1,b,b",
    "run-002.lrn,2,south,1,1,3,0,0,c,c",
  ]
}

test "a thousand print files still sort in the order of printing" {
  names =
    make_job([order("a", "north", 499, 1000)], Press { lanes: 1, capacity: 1 }).print_files.keys()
  expect names.size == 1000 and names.is_sorted()
}

test "with nothing to print, there are no print files" {
  job = make_job([order("a", "north", 499, 0)], Press { lanes: 2, capacity: 4 })
  expect job.print_files.is_empty() and job.roll_list.lines().size == 1
}

// SPEC.md's rules, one label at a time.
fn labels_needed(orders: [Order], line: Str) -> List<Label> {
  var labels = List<Label>()
  var price: Price? = none
  for one in orders.filter(one => one.line == line) {
    for _ in 0..one.stickers + one.spares {
      if price is not none and price != one.sticker.price { labels.push(:divider) }
      labels.push(:sticker(Frozen.of(one.sticker)))
      price = one.sticker.price
    }
  }

  labels
}

// Prints a lane one label at a time onto a stack, and takes labels off until it meets a blank.
fn unwind_slowly(file: [u8], lane: Int, capacity: Int) -> List<Label> {
  var roll = List<Label>(), labels = List<Label>()
  for row in print_file.decode(file).rows {
    for _ in 0..row.repeat { roll.push(row.labels[lane - 1]) }
  }

  expect roll.size <= capacity
  while roll.pop() is some(label) and label != :blank { labels.push(label) }
  expect roll.all(label => label == :blank)
  labels
}

type Small = Int where 1 <= it <= 9

test "each line gets what a plain model says" (drawn: List<Drawn>, lanes: Small, capacity: Small) {
  orders = orders_of(drawn)
  job = make_job(orders, Press { lanes, capacity })
  entries = roll_list.decode(job.roll_list)
  var received = Map<Text, List<Label>>()
  for name, file in job.print_files {
    for lane in 1..=lanes {
      labels = unwind_slowly(file, lane, capacity)
      match entries.filter(entry => entry.file == name and entry.lane == lane) {
        [entry] => received.get_or_insert(entry.line, []).append(labels)
        else => expect labels == []
      }
    }
  }

  for one in orders {
    expect (received.get(one.line) else []) == labels_needed(orders, one.line)
  }
}
