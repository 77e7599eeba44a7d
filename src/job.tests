import ./destination { damaged_roll }
import ./model { keeps_the_rules }
import ./samples { Drawn, Setup, order, orders_of, sticker_label }
import ./sequence { Stretch }

test "the roll list says where each roll goes and what's on it" {
  orders = [
    order("a", "north", 499, 4, spares: 1),
    order("c", "south", 499, 3),
    order("b", "north", 299, 2),
  ]

  job = make_job(orders, Press { lanes: 2, capacity: 4 })
  expect job.print_files.keys() == ["run-001.lrn", "run-002.lrn"]
  expect job.roll_list.lines() == [
    "file,lane,line,roll,of,stickers,dividers,blanks,first_order,last_order",
    "run-001.lrn,1,north,1,3,3,0,0,a,a",
    "run-001.lrn,2,north,2,3,2,1,0,a,a",
    "run-002.lrn,1,north,3,3,2,0,1,b,b",
    "run-002.lrn,2,south,1,1,3,0,0,c,c",
  ]
}

test "a thousand print files still sort in the order of printing" {
  names =
    make_job([order("a", "north", 499, 1000)], Press { lanes: 1, capacity: 1 }).print_files.keys()
  expect names.size == 1000 and names.is_sorted()
}

test "with nothing to print, there are no print files" {
  job = make_job([order("a", "north", 499, 0)], Press { lanes: 2, capacity: 4 })
  expect job.print_files.is_empty() and job.roll_list.lines().size == 1
}

test "a leader takes up room on each roll, and is listed among its blanks" {
  orders = [order("a", "north", 499, 4), order("c", "south", 499, 1)]
  expect make_job(orders, Press { lanes: 3, capacity: 4, leader: 2 }).roll_list.lines()[1..] == [
    "run-001.lrn,1,north,1,2,2,0,2,a,a",
    "run-001.lrn,2,north,2,2,2,0,2,a,a",
    "run-001.lrn,3,south,1,1,1,0,3,c,c",
  ]
}

test "each line gets what a plain model says" (drawn: List<Drawn>, setup: Setup) {
  orders = orders_of(drawn)
  press = setup.press()
  expect keeps_the_rules(make_job(orders, press), orders, press)
}

test "a reprint has its own file names, and says which roll each replaces" {
  a = sticker_label("a")
  var remainders = Sequences()
  remainders[damaged_roll("north", 2)] = [
    Stretch { label: :divider, count: 1 },
    Stretch { label: a, count: 3 },
  ]

  remainders[damaged_roll("north", 3)] = [Stretch { label: a, count: 1 }]
  reprint = make_reprint(remainders, Press { lanes: 3, capacity: 4 })
  expect reprint.print_files.keys() == ["reprint-001.lrn"]
  expect reprint.roll_list.lines() == [
    "file,lane,line,replaces,roll,of,stickers,dividers,blanks,first_order,last_order",
    "reprint-001.lrn,1,north,2,1,2,1,1,0,a,a",
    "reprint-001.lrn,2,north,2,2,2,2,0,0,a,a",
    "reprint-001.lrn,3,north,3,1,1,1,0,1,a,a",
  ]
}
