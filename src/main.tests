// These tests run the real main, and the real C decoder, on a simulated machine.
import csv
import server/scenarios { CommandResult, read_file, read_file_bytes, run_command, write_file }
import ./job { Job, make_job }
import ./labels { Sticker }
import ./model { keeps_the_rules }
import ./orders { Order }
import ./plan { Press }
import ./roll_list { Kind }
import ./samples { Drawn, Setup, orders_of }
import ./scenes/disk { everything }

pub const header = "order,line,supermarket,product,currency,price,stickers,spares\n"

const sample = """
  order,line,supermarket,product,currency,price,stickers,spares
  a,north,Spar,Roses,EUR,4.99,4,1
  c,south,Tesco,Tulips,GBP,3.50,3,0
  b,north,Spar,Freesias,EUR,2.99,2,0
  """

pub const sample_report = """
  line north: 7 stickers and 1 divider on 3 rolls
  line south: 3 stickers and 0 dividers on 1 roll
  2 print files: every roll unwinds in packing order

  """

const sample_press = "--lanes 2 --capacity 4"
pub const other_press = "--lanes 3 --capacity 9"

// The four command lines. By default, the first two suit `with_tool`, and the others `with_job`.
pub fn write(press: Str = sample_press, folder: Str = "job") -> Text {
  "write orders.csv {folder} {press}"
}

pub fn check(press: Str = sample_press, folder: Str = "job") -> Text {
  "check orders.csv {folder} {press}"
}

pub fn reprint(
  rolls: Str = torn_rolls,
  folder: Str = "torn",
  press: Str = week_press,
  job: Str = "job",
) -> Text {
  "reprint orders.csv {job} {folder} {press} {rolls}"
}

pub fn check_reprint(
  rolls: Str = torn_rolls,
  folder: Str = "torn",
  press: Str = week_press,
) -> Text {
  "check-{reprint(rolls, folder, press)}"
}

pub fn with_tool(scene: fn()) {
  scenarios.run(main, autostart: false, files: [("orders.csv", sample)], scene)
}

pub fn refusal(exit_code: u8, message: Str) -> CommandResult {
  CommandResult { exit_code, stderr: "stickers: {message}\n" }
}

test "a job is written, and can be checked again" with scenarios {
  with_tool(() => {
    expect run_command(write()) == CommandResult { stdout: sample_report }
    expect run_command(check()) == CommandResult { stdout: sample_report }
  })
}

pub type Orders = List<Drawn> where it.size <= 8

pub fn order_file_of(wanted: [Order]) -> Text {
  var text: Text = header
  for order in wanted {
    Sticker { order: id, supermarket, product, price } = order.sticker
    amount = "{price.cents / 100}.{(price.cents % 100).zero_pad(2)}"
    text.add("{id},{order.line},{supermarket},{product},{price.currency},{amount},")
    text.add("{order.stickers},{order.spares}\n")
  }

  text
}

pub fn saved_files(folder: Str, prefix: Str, list: Str, kind: Kind) -> Job {
  var print_files = Map<Text, List<u8>>()
  loop {
    name = "{prefix}-{(print_files.size + 1).zero_pad(3)}.lrn"
    print_files[name] = read_file_bytes("{folder}/{name}") else break
  }

  Job { print_files, roll_list: read_file("{folder}/{list}") else panic("it has a list"), kind }
}

pub fn saved_job() -> Job { saved_files("job", "run", "rolls.csv", :job) }

pub fn options_for(press: Press) -> Text {
  leader = if press.leader == 0 { "" } else { " --leader {press.leader}" }
  "--lanes {press.lanes} --capacity {press.capacity}{leader}"
}

// The model gets the orders themselves, so a mistake in reading them can't cancel out here.
test "the saved files give each line what was ordered" (drawn: Orders, setup: Setup)
    with scenarios {
  wanted = orders_of(drawn)
  with_tool(() => {
    write_file("orders.csv", order_file_of(wanted))
    expect run_command(write(options_for(setup.press()))).exit_code == 0
    expect keeps_the_rules(saved_job(), wanted, setup.press())
  })
}

test "a job no longer passes once an order is moved, dropped or added" with scenarios {
  [_, a, c, b] = sample.lines() else panic("the sample has three orders")
  with_tool(() => {
    _ = run_command(write())
    for (rows, problem) in [
      (
        header + [b, c, a].join("\n"),
        "run-001.lrn, lane 1: order a comes while the line is packing order b",
      ),
      (header + [a, b].join("\n"), "run-002.lrn, lane 2: line south has no orders"),
      (
        "{sample}\nd,south,Tesco,Lilies,GBP,3.50,0,1",
        "line south: order d has only 0 of its 1 stickers",
      ),
    ] {
      write_file("orders.csv", rows)
      expect run_command(check()) == refusal(1, "don't print job: {problem}")
    }

    // Only the order within a line matters.
    write_file("orders.csv", header + [a, b, c].join("\n"))
    expect run_command(check()) == CommandResult { stdout: sample_report }
  })
}

test "a job is checked against the press that's named" with scenarios {
  with_tool(() => {
    _ = run_command(write())
    expect run_command(check("--lanes 2 --capacity 2"))
      == refusal(1, "don't print job: run-001.lrn: its rolls have 3 labels, over 2")

    expect run_command(check("--lanes 3 --capacity 4"))
      == refusal(1, "don't print job: run-001.lrn: it has 2 lanes, not 3")
  })
}

test "a job no longer passes once a price has changed" with scenarios {
  with_tool(() => {
    _ = run_command(write())
    write_file("orders.csv", sample.replace("3.50", "3.75"))
    problem = "order c has the wrong supermarket, product or price"
    expect run_command(check()) == refusal(1, "don't print job: run-002.lrn, lane 2: {problem}")
  })
}

test "a stray print file fails the check" with scenarios {
  with_tool(() => {
    _ = run_command(write())
    write_file("job/run-003.lrn", "left over")
    expect run_command(check()) == refusal(1, "don't print job: run-003.lrn: it isn't a print file")
  })
}

test "a print file from another job fails the check, whatever the case of its name" with scenarios {
  name = "z.{each("l", "L")}{each("r", "R")}{each("n", "N")}"
  with_tool(() => {
    _ = run_command(write())
    _ = run_command(write(folder: "other"))
    write_file("job/{name}", read_file_bytes("other/run-001.lrn") else panic("it was written"))
    expect run_command(check())
      == refusal(1, "don't print job: {name}, lane 1: the roll isn't in the roll list")
  })
}

test "bad input writes nothing" with scenarios {
  with_tool(() => {
    expect run_command(write("--lanes 0 --capacity 4"))
      == refusal(2, "--lanes must be 1 to 255 (see --help)")

    expect run_command("write lost.csv job --lanes 2 --capacity 4")
      == refusal(2, "lost.csv: no such file or folder")

    write_file("orders.csv", sample.replace("south", ""))
    expect run_command(write()) == refusal(2, "orders.csv: line 3: line is empty")
    expect read_file("job/rolls.csv") is none
  })
}

fn too_many_rolls(rolls: Int) -> CommandResult {
  refusal(2, "the job needs at least {rolls.with_commas()} rolls, and the limit is 20,000")
}

test "a job of over 20,000 rolls is refused, and nothing is written" with scenarios {
  (rows, lanes, rolls) = each(
    (
      """
        A1,north,Spar,Roses,EUR,4.99,99990,10
        A2,north,Spar,Tulips,EUR,2.99,99990,0
        A3,south,Spar,Roses,EUR,4.99,1,0
        """,
      250,
      20_001,
    ),
    ("A1,north,Spar,Roses,EUR,4.99,4294967295,0", 4, 429_496_730),
  )

  with_tool(() => {
    write_file("orders.csv", header + rows)
    before = everything()
    expect run_command(write("--lanes {lanes} --capacity 10")) == too_many_rolls(rolls)
    expect everything() == before
  })
}

test "a job of 20,000 rolls is written" with scenarios {
  with_tool(() => {
    rows = "A1,north,Spar,Roses,EUR,4.99,99990,10\nA2,north,Spar,Tulips,EUR,2.99,99999,0\n"
    write_file("orders.csv", header + rows)
    expect run_command(write("--lanes 250 --capacity 10")) == CommandResult {
      stdout: "line north: 199,999 stickers and 1 divider on 20,000 rolls\n"
        + "80 print files: every roll unwinds in packing order\n",
    }
  })
}

test "a larger job that was written earlier still passes its check" with scenarios {
  job = make_job([samples.order("A1", "north", 499, 20_001)], Press { lanes: 250, capacity: 1 })
  with_tool(() => {
    write_file("orders.csv", "{header}A1,north,Spar,Roses,EUR,4.99,20001,0\n")
    write_file("job/rolls.csv", job.roll_list)
    for name, bytes in job.print_files { write_file("job/{name}", bytes) }
    expect run_command(check("--lanes 250 --capacity 1")) == CommandResult {
      stdout: "line north: 20,001 stickers and 0 dividers on 20,001 rolls\n"
        + "81 print files: every roll unwinds in packing order\n",
    }
  })
}

const dutch_header = "order;line;supermarket;product;currency;price;stickers;spares\n"
const dutch_list_header = "file;lane;line;roll;of;stickers;dividers;blanks;first_order;last_order\n"

test "orders with semicolons get a roll list that suits a Dutch Excel" with scenarios {
  with_tool(() => {
    rows = "A1;Café;Spar;Roses;EUR;4,99;100;2\nA2;Cafe;Spar;Tulips;EUR;2,99;50;1\n"
    write_file("orders.csv", dutch_header + rows)
    expect run_command(write("--lanes 2 --capacity 1000")) == CommandResult {
      stdout: "line Café: 102 stickers and 0 dividers on 1 roll\n"
        + "line Cafe: 51 stickers and 0 dividers on 1 roll\n"
        + "1 print file: every roll unwinds in packing order\n",
    }

    expect read_file_bytes("job/rolls.csv") == concat([
      "\u{feff}{dutch_list_header}",
      "run-001.lrn;1;Café;1;1;102;0;0;A1;A1\n",
      "run-001.lrn;2;Cafe;1;1;51;0;51;A2;A2\n",
    ])
  })
}

test "a roll list with semicolons passes against orders with commas" with scenarios {
  with_tool(() => {
    write_file("orders.csv", "{header}A1,north,Spar,Roses,EUR,4.99,0,0\n")
    write_file("job/rolls.csv", "\u{feff}{dutch_list_header}")
    expect run_command(check("--lanes 2 --capacity 10")) == CommandResult {
      stdout: "line north: 0 stickers and 0 dividers on 0 rolls\n"
        + "0 print files: every roll unwinds in packing order\n",
    }
  })
}

table Piece | text: Str {
  letter    | "a"
  accent    | "é"
  semicolon | ";"
  comma     | ","
  bar       | "|"
  quote     | "\""
}

table Separator | text: Str {
  commas        | ","
  semicolons    | ";"
  tabs          | "\t"
  bars          | "|"
}

fn all_quoted(rows: [List<Text>], separator: Str) -> Text {
  lines = rows.map(row => row.map(cell => "\"{cell.replace("\"", "\"\"")}\"").join(separator))
  lines.join("\r\n")
}

test "the roll list follows the order file's separator, and passes in any form" (
  pieces: List<Piece>,
  separator: Separator,
) with scenarios {
  name = "n" + pieces.map(piece => piece.text).join("")
  order_rows: List<List<Text>> = [
    header.trim().split(',').map(cell => "{cell}"),
    [name, name, "Spar", "Roses", "EUR", "4.99", "3", "1"],
  ]

  listed: List<List<Text>> = [
    dutch_list_header.trim().split(';').map(cell => "{cell}"),
    ["run-001.lrn", "1", name, "1", "1", "4", "0", "0", name, name],
  ]

  passed = CommandResult {
    stdout: "line {name}: 4 stickers and 0 dividers on 1 roll\n"
      + "1 print file: every roll unwinds in packing order\n",
  }

  with_tool(() => {
    write_file("orders.csv", all_quoted(order_rows, separator.text))
    expect run_command(write("--lanes 1 --capacity 4")) == passed
    list = read_file_bytes("job/rolls.csv")?.utf8() else panic("every job has a roll list")
    is_dutch = separator == :semicolons
    expect list.starts_with(if is_dutch { "\u{feff}file;" } else { "file," })
    expect csv.rows(list, if is_dutch { ';' } else { ',' }) == listed

    for start in ["", "\u{feff}"] {
      for saved_with in [",", ";"] {
        write_file("job/rolls.csv", start + all_quoted(listed, saved_with))
        expect run_command(check("--lanes 1 --capacity 4")) == passed
      }
    }
  })
}

pub const week = """
  order,line,supermarket,product,currency,price,stickers,spares
  AH-101,north,Albert Heijn,Roses,EUR,4.99,1200,12
  TE-550,south,Tesco,Tulips,GBP,3.50,900,10
  AH-102,north,Albert Heijn,Freesias,EUR,4.99,300,3
  ED-731,north,Edeka,Spring mix,EUR,7.49,1500,15
  TE-551,south,Tesco,Lilies,GBP,6.00,450,5
  LI-208,west,Lidl,Tulips,EUR,2.99,600,6
  """

pub const week_press = "--lanes 4 --capacity 1000"
pub const torn_rolls = "--roll west:1+600 --roll North:3+149"

pub const torn_report = """
  line north, roll 3: 533 stickers and 1 divider on 3 rolls
  line west, roll 1: 6 stickers and 0 dividers on 1 roll
  1 print file: every roll unwinds in packing order

  """

pub const torn_list = """
  file,lane,line,replaces,roll,of,stickers,dividers,blanks,first_order,last_order
  reprint-001.lrn,1,north,3,1,3,177,1,0,ED-731,ED-731
  reprint-001.lrn,2,north,3,2,3,178,0,0,ED-731,ED-731
  reprint-001.lrn,3,north,3,3,3,178,0,0,ED-731,ED-731
  reprint-001.lrn,4,west,1,1,1,6,0,172,LI-208,LI-208

  """

pub const week_report = """
  line north: 3,030 stickers and 1 divider on 5 rolls
  line south: 1,365 stickers and 1 divider on 2 rolls
  line west: 606 stickers and 0 dividers on 1 roll
  2 print files: every roll unwinds in packing order

  """

pub fn with_job(scene: fn(), order_file: Str = week, options: Str = "") {
  with_tool(() => {
    write_file("orders.csv", order_file)
    expect run_command(write("{week_press} {options}")) == CommandResult { stdout: week_report }

    scene()
  })
}

test "a reprint's list follows the order file's separator, and passes in either form"
    with scenarios {
  with_job(() => {
    expect run_command(reprint()) == CommandResult { stdout: torn_report }
    expect read_file_bytes("torn/reprint.csv") == concat(["\u{feff}", torn_list.replace(",", ";")])
    expect run_command(check_reprint()) == CommandResult { stdout: torn_report }
    write_file("torn/reprint.csv", torn_list)
    expect run_command(check_reprint()) == CommandResult { stdout: torn_report }
  }, week.replace(",", ";"))
}

test "the limit of 20,000 rolls counts those that a leader adds" with scenarios {
  with_tool(() => {
    write_file("orders.csv", "{header}A1,north,Spar,Roses,EUR,4.99,20000,1\n")
    expect run_command(write("--lanes 250 --capacity 10 --leader 9")) == too_many_rolls(20_001)
  })
}

const dated_orders = """
  order,line,supermarket,product,currency,price,stickers,spares
  MAR12,north,Spar,Roses,EUR,4.99,10,0
  12 mei,mrt-1,Jumbo,Lilies,EUR,6.00,8,2
  SEP-2,north,Spar,Tulips,EUR,2.99,5,0
  MARKT12,west,Lidl,Tulips,EUR,2.99,3,0
  AH-101,west,Albert Heijn,Roses,EUR,2.99,4,0
  """

const dated_list = """
  file,lane,line,roll,of,stickers,dividers,blanks,first_order,last_order
  run-001.lrn,1,north,1,1,15,1,0,'MAR12,'SEP-2
  run-001.lrn,2,'mrt-1,1,1,10,0,6,'12 mei,'12 mei
  run-001.lrn,3,west,1,1,7,0,9,MARKT12,AH-101

  """

const dated_reprint_list = """
  file,lane,line,replaces,roll,of,stickers,dividers,blanks,first_order,last_order
  reprint-001.lrn,1,'mrt-1,1,1,3,2,0,0,'12 mei,'12 mei
  reprint-001.lrn,2,'mrt-1,1,2,3,2,0,0,'12 mei,'12 mei
  reprint-001.lrn,3,'mrt-1,1,3,3,2,0,0,'12 mei,'12 mei

  """

const dated_report = """
  line north: 15 stickers and 1 divider on 1 roll
  line mrt-1: 10 stickers and 0 dividers on 1 roll
  line west: 7 stickers and 0 dividers on 1 roll
  1 print file: every roll unwinds in packing order

  """

const dated_reprint_report = """
  line mrt-1, roll 1: 6 stickers and 0 dividers on 3 rolls
  1 print file: every roll unwinds in packing order

  """

const dated_press = "--lanes 3 --capacity 100"
const dated_roll = "--roll mrt-1:1+4"

fn with_dated_job(scene: fn()) {
  with_tool(() => {
    write_file("orders.csv", dated_orders)
    expect run_command(write(dated_press)) == CommandResult { stdout: dated_report }
    expect run_command(reprint(dated_roll, press: dated_press))
      == CommandResult { stdout: dated_reprint_report }
    scene()
  })
}

test "both lists mark the names that would turn into dates" with scenarios {
  with_dated_job(() => {
    expect read_file("job/rolls.csv")?.replace("\"", "") == dated_list
    expect read_file("torn/reprint.csv")?.replace("\"", "") == dated_reprint_list
  })
}

test "both checks accept such names marked or unmarked" with scenarios {
  mark = each("'", "")
  with_dated_job(() => {
    write_file("job/rolls.csv", dated_list.replace("'", mark))
    write_file("torn/reprint.csv", dated_reprint_list.replace("'", mark))
    expect run_command(check_reprint(dated_roll, press: dated_press))
      == CommandResult { stdout: dated_reprint_report }

    expect run_command(write(dated_press)) == refusal(2, "can't write job: it already exists")
    expect run_command(check(dated_press)) == CommandResult { stdout: dated_report }
  })
}

test "a name that has turned into a date fails the check, as does a Mac's stray file"
    with scenarios {
  (file, contents, place) = each(
    ("job/rolls.csv", dated_list.replace("'MAR12", "Mar-12"), "run-001.lrn, lane 1"),
    ("job/._run-001.lrn", "Mac OS X", "._run-001.lrn"),
  )

  with_dated_job(() => {
    write_file(file, contents)
    outcome = run_command(check(dated_press))
    expect outcome.exit_code == 1 and outcome.stdout == ""
    expect outcome.stderr.starts_with("stickers: don't print job: {place}: ")
  })
}

const mixed_orders = """
  order|line|supermarket|product|currency|price|stickers|spares
  A1|north|Spar|Roses|EUR|4.99|5|1
  A2|north|Spar|Lilies|EUR|6.00|0|0
  A3|north|Lidl|Tulips|eur|4,99|3|0
  A4|north|Tesco|Roses|GBP|4.99|2|0

  """

pub const mixed_report = """
  line north: 11 stickers and 1 divider on 1 roll
  1 print file: every roll unwinds in packing order

  """

pub const one_lane = "--lanes 1 --capacity 100"

// Only the change of currency gets a divider.
pub fn with_mixed_job(scene: fn()) {
  with_tool(() => {
    write_file("orders.csv", mixed_orders)
    expect run_command(write(one_lane)) == CommandResult { stdout: mixed_report }
    scene()
  })
}

test "an option that's repeated takes its last value" with scenarios {
  with_mixed_job(() => {
    options = "--lanes 4 --capacity 5 --leader 3 {one_lane} --leader 0"
    expect run_command(check(options)) == CommandResult { stdout: mixed_report }
  })
}

test "a price with three decimals is refused" with scenarios {
  with_tool(() => {
    write_file("orders.csv", "{header}A1,north,Spar,Roses,EUR,1.500,10,0\n")
    expect run_command(write(one_lane))
      == refusal(2, "orders.csv: line 2: price must be like 4.99 or 4,99, and at most 42949672.95")
  })
}
