// These tests run the real main, and the real C decoder, on a simulated machine.
import csv
import file_details
import io
import server/scenarios { CommandResult, read_file, read_file_bytes, run_command, write_file }
import ./job { Job, make_job }
import ./labels { Label, Sticker }
import ./model { gives, keeps_the_rules, labels_needed, labels_on }
import ./orders { Order }
import ./plan { Press }
import ./roll_list { Kind, damaged_roll_name }
import ./samples { Drawn, Setup, orders_of }
import ./scenes/disk { everything, job_files, on_machine }

const header = "order,line,supermarket,product,currency,price,stickers,spares\n"

const sample = """
  order,line,supermarket,product,currency,price,stickers,spares
  a,north,Spar,Roses,EUR,4.99,4,1
  c,south,Tesco,Tulips,GBP,3.50,3,0
  b,north,Spar,Freesias,EUR,2.99,2,0
  """

pub const sample_report = """
  line north: 7 stickers and 1 divider on 3 rolls
  line south: 3 stickers and 0 dividers on 1 roll
  2 print files: every roll unwinds in packing order

  """

const sample_press = "--lanes 2 --capacity 4"
pub const other_press = "--lanes 3 --capacity 9"

// The four command lines. By default, the first two suit `with_tool`, and the others `with_job`.
pub fn write(press: Str = sample_press, folder: Str = "job") -> Text {
  "write orders.csv {folder} {press}"
}

pub fn check(press: Str = sample_press, folder: Str = "job") -> Text {
  "check orders.csv {folder} {press}"
}

pub fn reprint(
  rolls: Str = torn_rolls,
  folder: Str = "torn",
  press: Str = week_press,
  job: Str = "job",
) -> Text {
  "reprint orders.csv {job} {folder} {press} {rolls}"
}

pub fn check_reprint(
  rolls: Str = torn_rolls,
  folder: Str = "torn",
  press: Str = week_press,
) -> Text {
  "check-{reprint(rolls, folder, press)}"
}

pub fn with_tool(scene: fn()) {
  scenarios.run(main, autostart: false, files: [("orders.csv", sample)], scene)
}

pub fn refusal(exit_code: u8, message: Str) -> CommandResult {
  CommandResult { exit_code, stderr: "stickers: {message}\n" }
}

test "a job is written, and can be checked again" with scenarios {
  with_tool(() => {
    expect run_command(write()) == CommandResult { stdout: sample_report }
    expect run_command(check()) == CommandResult { stdout: sample_report }
  })
}

type Orders = List<Drawn> where it.size <= 8

fn order_file_of(wanted: [Order]) -> Text {
  var text: Text = header
  for order in wanted {
    Sticker { order: id, supermarket, product, price } = order.sticker
    amount = "{price.cents / 100}.{(price.cents % 100).zero_pad(2)}"
    text.add("{id},{order.line},{supermarket},{product},{price.currency},{amount},")
    text.add("{order.stickers},{order.spares}\n")
  }

  text
}

fn saved_files(folder: Str, prefix: Str, list: Str, kind: Kind) -> Job {
  var print_files = Map<Text, List<u8>>()
  loop {
    name = "{prefix}-{(print_files.size + 1).zero_pad(3)}.lrn"
    print_files[name] = read_file_bytes("{folder}/{name}") else break
  }

  Job { print_files, roll_list: read_file("{folder}/{list}") else panic("it has a list"), kind }
}

fn saved_job() -> Job { saved_files("job", "run", "rolls.csv", :job) }

fn options_for(press: Press) -> Text {
  leader = if press.leader == 0 { "" } else { " --leader {press.leader}" }
  "--lanes {press.lanes} --capacity {press.capacity}{leader}"
}

// The model gets the orders themselves, so a mistake in reading them can't cancel out here.
test "the saved files give each line what was ordered" (drawn: Orders, setup: Setup)
    with scenarios {
  wanted = orders_of(drawn)
  with_tool(() => {
    write_file("orders.csv", order_file_of(wanted))
    expect run_command(write(options_for(setup.press()))).exit_code == 0
    expect keeps_the_rules(saved_job(), wanted, setup.press())
  })
}

test "a job no longer passes once an order is moved, dropped or added" with scenarios {
  [_, a, c, b] = sample.lines() else panic("the sample has three orders")
  with_tool(() => {
    _ = run_command(write())
    for (rows, problem) in [
      (
        header + [b, c, a].join("\n"),
        "run-001.lrn, lane 1: order a comes while the line is packing order b",
      ),
      (header + [a, b].join("\n"), "run-002.lrn, lane 2: line south has no orders"),
      (
        "{sample}\nd,south,Tesco,Lilies,GBP,3.50,0,1",
        "line south: order d has only 0 of its 1 stickers",
      ),
    ] {
      write_file("orders.csv", rows)
      expect run_command(check()) == refusal(1, "don't print job: {problem}")
    }

    // Only the order within a line matters.
    write_file("orders.csv", header + [a, b, c].join("\n"))
    expect run_command(check()) == CommandResult { stdout: sample_report }
  })
}

test "a job is checked against the press that's named" with scenarios {
  with_tool(() => {
    _ = run_command(write())
    expect run_command(check("--lanes 2 --capacity 2"))
      == refusal(1, "don't print job: run-001.lrn: its rolls have 3 labels, over 2")

    expect run_command(check("--lanes 3 --capacity 4"))
      == refusal(1, "don't print job: run-001.lrn: it has 2 lanes, not 3")
  })
}

test "a job no longer passes once a price has changed" with scenarios {
  with_tool(() => {
    _ = run_command(write())
    write_file("orders.csv", sample.replace("3.50", "3.75"))
    problem = "order c has the wrong supermarket, product or price"
    expect run_command(check()) == refusal(1, "don't print job: run-002.lrn, lane 2: {problem}")
  })
}

test "a stray print file fails the check" with scenarios {
  with_tool(() => {
    _ = run_command(write())
    write_file("job/run-003.lrn", "left over")
    expect run_command(check()) == refusal(1, "don't print job: run-003.lrn: it isn't a print file")
  })
}

test "a print file from another job fails the check, whatever the case of its name" with scenarios {
  name = "z.{each("l", "L")}{each("r", "R")}{each("n", "N")}"
  with_tool(() => {
    _ = run_command(write())
    _ = run_command(write(folder: "other"))
    write_file("job/{name}", read_file_bytes("other/run-001.lrn") else panic("it was written"))
    expect run_command(check())
      == refusal(1, "don't print job: {name}, lane 1: the roll isn't in the roll list")
  })
}

test "bad input writes nothing" with scenarios {
  with_tool(() => {
    expect run_command(write("--lanes 0 --capacity 4"))
      == refusal(2, "--lanes must be 1 to 255 (see --help)")

    expect run_command("write lost.csv job --lanes 2 --capacity 4")
      == refusal(2, "lost.csv: no such file or folder")

    write_file("orders.csv", sample.replace("south", ""))
    expect run_command(write()) == refusal(2, "orders.csv: line 3: line is empty")
    expect read_file("job/rolls.csv") is none
  })
}

fn too_many_rolls(rolls: Int) -> CommandResult {
  refusal(2, "the job needs at least {rolls.with_commas()} rolls, and the limit is 20,000")
}

test "a job of over 20,000 rolls is refused, and nothing is written" with scenarios {
  (rows, lanes, rolls) = each(
    (
      """
        A1,north,Spar,Roses,EUR,4.99,99990,10
        A2,north,Spar,Tulips,EUR,2.99,99990,0
        A3,south,Spar,Roses,EUR,4.99,1,0
        """,
      250,
      20_001,
    ),
    ("A1,north,Spar,Roses,EUR,4.99,4294967295,0", 4, 429_496_730),
  )

  with_tool(() => {
    write_file("orders.csv", header + rows)
    before = everything()
    expect run_command(write("--lanes {lanes} --capacity 10")) == too_many_rolls(rolls)
    expect everything() == before
  })
}

test "a job of 20,000 rolls is written" with scenarios {
  with_tool(() => {
    rows = "A1,north,Spar,Roses,EUR,4.99,99990,10\nA2,north,Spar,Tulips,EUR,2.99,99999,0\n"
    write_file("orders.csv", header + rows)
    expect run_command(write("--lanes 250 --capacity 10")) == CommandResult {
      stdout: "line north: 199,999 stickers and 1 divider on 20,000 rolls\n"
        + "80 print files: every roll unwinds in packing order\n",
    }
  })
}

test "a larger job that was written earlier still passes its check" with scenarios {
  job = make_job([samples.order("A1", "north", 499, 20_001)], Press { lanes: 250, capacity: 1 })
  with_tool(() => {
    write_file("orders.csv", "{header}A1,north,Spar,Roses,EUR,4.99,20001,0\n")
    write_file("job/rolls.csv", job.roll_list)
    for name, bytes in job.print_files { write_file("job/{name}", bytes) }
    expect run_command(check("--lanes 250 --capacity 1")) == CommandResult {
      stdout: "line north: 20,001 stickers and 0 dividers on 20,001 rolls\n"
        + "81 print files: every roll unwinds in packing order\n",
    }
  })
}

const dutch_header = "order;line;supermarket;product;currency;price;stickers;spares\n"
const dutch_list_header = "file;lane;line;roll;of;stickers;dividers;blanks;first_order;last_order\n"

test "orders with semicolons get a roll list that suits a Dutch Excel" with scenarios {
  with_tool(() => {
    rows = "A1;Café;Spar;Roses;EUR;4,99;100;2\nA2;Cafe;Spar;Tulips;EUR;2,99;50;1\n"
    write_file("orders.csv", dutch_header + rows)
    expect run_command(write("--lanes 2 --capacity 1000")) == CommandResult {
      stdout: "line Café: 102 stickers and 0 dividers on 1 roll\n"
        + "line Cafe: 51 stickers and 0 dividers on 1 roll\n"
        + "1 print file: every roll unwinds in packing order\n",
    }

    expect read_file_bytes("job/rolls.csv") == concat([
      "\u{feff}{dutch_list_header}",
      "run-001.lrn;1;Café;1;1;102;0;0;A1;A1\n",
      "run-001.lrn;2;Cafe;1;1;51;0;51;A2;A2\n",
    ])
  })
}

test "a roll list with semicolons passes against orders with commas" with scenarios {
  with_tool(() => {
    write_file("orders.csv", "{header}A1,north,Spar,Roses,EUR,4.99,0,0\n")
    write_file("job/rolls.csv", "\u{feff}{dutch_list_header}")
    expect run_command(check("--lanes 2 --capacity 10")) == CommandResult {
      stdout: "line north: 0 stickers and 0 dividers on 0 rolls\n"
        + "0 print files: every roll unwinds in packing order\n",
    }
  })
}

table Piece | text: Str {
  letter    | "a"
  accent    | "é"
  semicolon | ";"
  comma     | ","
  bar       | "|"
  quote     | "\""
}

table Separator | text: Str {
  commas        | ","
  semicolons    | ";"
  tabs          | "\t"
  bars          | "|"
}

fn all_quoted(rows: [List<Text>], separator: Str) -> Text {
  lines = rows.map(row => row.map(cell => "\"{cell.replace("\"", "\"\"")}\"").join(separator))
  lines.join("\r\n")
}

test "the roll list follows the order file's separator, and passes in any form" (
  pieces: List<Piece>,
  separator: Separator,
) with scenarios {
  name = "n" + pieces.map(piece => piece.text).join("")
  order_rows: List<List<Text>> = [
    header.trim().split(',').map(cell => "{cell}"),
    [name, name, "Spar", "Roses", "EUR", "4.99", "3", "1"],
  ]

  listed: List<List<Text>> = [
    dutch_list_header.trim().split(';').map(cell => "{cell}"),
    ["run-001.lrn", "1", name, "1", "1", "4", "0", "0", name, name],
  ]

  passed = CommandResult {
    stdout: "line {name}: 4 stickers and 0 dividers on 1 roll\n"
      + "1 print file: every roll unwinds in packing order\n",
  }

  with_tool(() => {
    write_file("orders.csv", all_quoted(order_rows, separator.text))
    expect run_command(write("--lanes 1 --capacity 4")) == passed
    list = read_file_bytes("job/rolls.csv")?.utf8() else panic("every job has a roll list")
    is_dutch = separator == :semicolons
    expect list.starts_with(if is_dutch { "\u{feff}file;" } else { "file," })
    expect csv.rows(list, if is_dutch { ';' } else { ',' }) == listed

    for start in ["", "\u{feff}"] {
      for saved_with in [",", ";"] {
        write_file("job/rolls.csv", start + all_quoted(listed, saved_with))
        expect run_command(check("--lanes 1 --capacity 4")) == passed
      }
    }
  })
}

const week = """
  order,line,supermarket,product,currency,price,stickers,spares
  AH-101,north,Albert Heijn,Roses,EUR,4.99,1200,12
  TE-550,south,Tesco,Tulips,GBP,3.50,900,10
  AH-102,north,Albert Heijn,Freesias,EUR,4.99,300,3
  ED-731,north,Edeka,Spring mix,EUR,7.49,1500,15
  TE-551,south,Tesco,Lilies,GBP,6.00,450,5
  LI-208,west,Lidl,Tulips,EUR,2.99,600,6
  """

pub const week_press = "--lanes 4 --capacity 1000"
const torn_rolls = "--roll west:1+600 --roll North:3+149"

pub const torn_report = """
  line north, roll 3: 533 stickers and 1 divider on 3 rolls
  line west, roll 1: 6 stickers and 0 dividers on 1 roll
  1 print file: every roll unwinds in packing order

  """

const torn_list = """
  file,lane,line,replaces,roll,of,stickers,dividers,blanks,first_order,last_order
  reprint-001.lrn,1,north,3,1,3,177,1,0,ED-731,ED-731
  reprint-001.lrn,2,north,3,2,3,178,0,0,ED-731,ED-731
  reprint-001.lrn,3,north,3,3,3,178,0,0,ED-731,ED-731
  reprint-001.lrn,4,west,1,1,1,6,0,172,LI-208,LI-208

  """

pub const week_report = """
  line north: 3,030 stickers and 1 divider on 5 rolls
  line south: 1,365 stickers and 1 divider on 2 rolls
  line west: 606 stickers and 0 dividers on 1 roll
  2 print files: every roll unwinds in packing order

  """

pub fn with_job(scene: fn(), order_file: Str = week, options: Str = "") {
  with_tool(() => {
    write_file("orders.csv", order_file)
    expect run_command(write("{week_press} {options}")) == CommandResult { stdout: week_report }

    scene()
  })
}

test "whole rolls are reprinted by their numbers" with scenarios {
  with_job(() => {
    expect run_command(reprint("--roll north:5 --roll north:3")) == CommandResult {
      stdout: "line north, roll 3: 682 stickers and 1 divider on 3 rolls\n"
        + "line north, roll 5: 299 stickers and 0 dividers on 1 roll\n"
        + "1 print file: every roll unwinds in packing order\n",
    }
  })
}

test "what was left of a roll is reprinted, and can be checked again" with scenarios {
  with_job(() => {
    expect run_command(reprint()) == CommandResult { stdout: torn_report }
    expect on_machine(() => io.list_names("torn")) == ["reprint-001.lrn", "reprint.csv"]
    expect read_file("torn/reprint.csv") == torn_list
    expect run_command(check_reprint("--roll north:3+149 --roll west:1+600"))
      == CommandResult { stdout: torn_report }

    problem = "reprint-001.lrn, lane 1: a divider comes where the damaged roll had order ED-731"
    expect run_command(check_reprint("--roll north:3+150 --roll west:1+600"))
      == refusal(1, "don't print torn: {problem}")
  })
}

test "a bad --roll is refused by either command, and nothing is written" with scenarios {
  prefix = each("", "check-")
  with_job(() => {
    before = everything()
    for (rolls, message) in [
      ("", "--roll is needed (see --help)"),
      (
        "--roll north",
        "--roll north: it must be LINE:NUMBER or LINE:NUMBER+USED, such as north:3+149",
      ),
      ("--roll -east:1", "--roll -east:1: the job has no line -east"),
      ("--roll north:6", "--roll north:6: line north has no such roll"),
      ("--roll north:3 --roll NORTH:3+5", "--roll NORTH:3+5: line north, roll 3 is named twice"),
      (
        "--roll north:5+299",
        "--roll north:5+299: there's nothing left, since the roll has 299 labels",
      ),
    ] {
      expect run_command(prefix + reprint(rolls)) == refusal(2, message)
    }

    expect everything() == before
  })
}

test "a job that doesn't pass is refused just as check refuses it" with scenarios {
  prefix = each("", "check-")
  (file, contents, exit_code) = each(
    ("orders.csv", week.replace("6.00", "6.50"), 1),
    ("job/run-003.lrn", "left over", 1),
    ("job/run-003.lrn/inside", "a folder can't be read", 2),
    ("orders.csv", "", 2),
  )

  with_job(() => {
    write_file(file, contents)
    before = everything()
    refused = run_command(check(week_press))
    expect refused.exit_code == exit_code
    for rolls in ["--roll west:1", "--roll west:2"] {
      expect run_command(prefix + reprint(rolls)) == refused
    }

    expect everything() == before
  })
}

test "a roll is reprinted as it was saved, even if write would cut it another way" with scenarios {
  with_tool(() => {
    // With room for nine labels, write would give north just one roll.
    _ = run_command(write())
    expect run_command(reprint("--roll north:3", press: "--lanes 2 --capacity 9"))
      == CommandResult {
        stdout: "line north, roll 3: 2 stickers and 0 dividers on 2 rolls\n"
          + "1 print file: every roll unwinds in packing order\n",
      }
  })
}

test "a reprint can't be taken for a job, nor a job for a reprint" with scenarios {
  with_job(() => {
    _ = run_command(reprint())
    expect run_command(check(week_press, "torn"))
      == refusal(2, "can't check torn: torn/rolls.csv: no such file or folder")

    expect run_command(check_reprint(folder: "job"))
      == refusal(2, "can't check job: job/reprint.csv: no such file or folder")
  })
}

test "a stray print file fails a reprint's check" with scenarios {
  name = each("run-001.lrn", "z.LRN")
  with_job(() => {
    _ = run_command(reprint())
    write_file("torn/{name}", read_file_bytes("job/run-001.lrn") else panic("it was written"))
    expect run_command(check_reprint())
      == refusal(1, "don't print torn: {name}, lane 1: the roll isn't in the roll list")
  })
}

test "every column of a reprint's list is checked" with scenarios {
  with_job(() => {
    _ = run_command(reprint())
    row = "reprint-001.lrn,4,west,1,1,1,6,0,172,LI-208,LI-208"
    wrong = "reprint-002.lrn,3,West,2,2,2,7,1,171,ED-731,ED-731".split(',').list()
    for column, cell in wrong {
      var cells = row.split(',').list()
      cells[column] = cell
      write_file("torn/reprint.csv", torn_list.replace(row, cells.join(",")))
      outcome = run_command(check_reprint())
      expect outcome.exit_code == 1 and outcome.stdout == ""
    }
  })
}

test "a reprint's list follows the order file's separator, and passes in either form"
    with scenarios {
  with_job(() => {
    expect run_command(reprint()) == CommandResult { stdout: torn_report }
    expect read_file_bytes("torn/reprint.csv") == concat(["\u{feff}", torn_list.replace(",", ";")])
    expect run_command(check_reprint()) == CommandResult { stdout: torn_report }
    write_file("torn/reprint.csv", torn_list)
    expect run_command(check_reprint()) == CommandResult { stdout: torn_report }
  }, week.replace(",", ";"))
}

test "wherever a reprint is sent, the job's files stay as they were" with scenarios {
  harm = "that would change the job's files"
  (folder, problem) = each(
    ("job", "it already exists"),
    ("job/rolls.csv", "it already exists"),
    ("job/run-001.lrn", harm),
    ("job/torn.lrn", harm),
    ("./job/../job/torn.LRN/", harm),
    ("link/torn.lrn", harm),
    ("job/torn", ""),
    ("torn.lrn", ""),
  )

  with_job(() => {
    on_machine(() => file_details.make_symlink("job", "link"))
    before = job_files()
    expect run_command(reprint(folder: folder))
      == if problem == "" {
        CommandResult { stdout: torn_report }
      } else {
        refusal(2, "can't write {folder}: {problem}")
      }

    expect job_files() == before
    expect run_command(check(week_press)).exit_code == 0
  })
}

test "a reprint doesn't clear away its own job as a killed save's leftovers" with scenarios {
  left_over = ".partial-tree-of-torn/job"
  with_job(() => {
    before = job_files()
    on_machine(() => {
      file_details.make_folder(".partial-tree-of-torn", 0o700)
      io.rename("job", ".partial-tree-of-torn/job")
    })

    expect run_command(reprint(job: left_over))
      == refusal(2, "can't write torn: that would change the job's files")

    expect job_files(left_over) == before
  })
}

// Each picks a roll, and how many of its labels were used.
type Tears = List<(u8, u8)> where 1 <= it.size <= 5

test "a line that swaps in the replacements packs just what was ordered" (
  drawn: Orders,
  setup: Setup,
  tears: Tears,
) with scenarios {
  wanted = orders_of(drawn)
  options = options_for(setup.press())
  with_tool(() => {
    write_file("orders.csv", order_file_of(wanted))
    _ = run_command(write(options))
    job = saved_job()
    listed = roll_list.decode(job.roll_list)
    if listed.is_empty() { return }
    var used = Map<(Text, Int), Int>()
    for (pick, taken) in tears {
      entry = listed[Int(pick) % listed.size]
      used[(entry.line, entry.roll)] = Int(taken) % (entry.stickers + entry.dividers)
    }

    rolls = used.map((roll, count) => "--roll '{roll.0}:{roll.1}+{count}'").join(" ")
    expect run_command(reprint(rolls, press: options)).exit_code == 0
    expect saved_job() == job
    saved = saved_files("torn", "reprint", "reprint.csv", :reprint)
    expect saved.print_files.size == used.size.ceil_div(setup.lanes)

    replacements = roll_list.decode(saved.roll_list, :reprint)
    var packed = Map<Text, List<Label>>(), left = Map<Text, List<Label>>()
    for entry in listed {
      labels = labels_on(job, entry.line, entry.roll)
      count = used.get((entry.line, entry.roll)) else labels.size
      name = damaged_roll_name(entry.line, entry.roll)
      left[name] = copy labels[count..]
      edit line = packed.get_or_insert(entry.line, [])
      line.extend(labels[..count])
      for number in 1..=replacements.count(one => one.line == name) {
        line.extend(labels_on(saved, name, number))
      }
    }

    expect packed.all((line, labels) => labels == labels_needed(wanted, line))
    expect gives(saved, left, setup.press())
  })
}

test "damaged rolls are cut and laid out just as write does for packing lines" with scenarios {
  with_job(() => {
    _ = run_command(reprint("--roll west:1+500 --roll north:5 --roll north:1+80"))
    write_file(
      "orders.csv",
      header
        + "AH-101,first,Albert Heijn,Roses,EUR,4.99,603,0\n"
        + "ED-731,fifth,Edeka,Spring mix,EUR,7.49,299,0\n"
        + "LI-208,west,Lidl,Tulips,EUR,2.99,106,0\n",
    )

    expect run_command(write(week_press, "typed")).exit_code == 0
    expect read_file_bytes("torn/reprint-001.lrn") == read_file_bytes("typed/run-001.lrn")
  })
}

fn with_leader_job(scene: fn()) { with_job(scene, options: "--leader 10") }

test "a job's rolls begin with a leader, and it passes with no other" with scenarios {
  with_leader_job(() => {
    rows = (read_file("job/rolls.csv") else panic("it has a list")).lines()
    expect rows.has("run-001.lrn,3,north,3,5,682,1,10,AH-102,ED-731")
    expect rows.has("run-002.lrn,2,north,5,5,299,0,394,ED-731,ED-731")
    expect run_command(check("{week_press} --leader 10")) == CommandResult { stdout: week_report }

    before = everything()
    for (option, problem) in [
      ("", "there's a blank before the roll's last label"),
      ("--leader 9", "the roll begins with 10 blanks, not 9"),
      ("--leader 11", "the roll begins with 10 blanks, not 11"),
      ("--leader 1000", "the roll begins with 10 blanks, not 1,000"),
    ] {
      refused = refusal(1, "don't print job: run-001.lrn, lane 1: {problem}")
      for command in [check(week_press), reprint(), check_reprint()] {
        expect run_command("{command} {option}") == refused
      }
    }

    expect everything() == before
  })
}

test "each replacement gets a whole leader, and USED doesn't count the old one" with scenarios {
  rolls = "--leader 10 --roll north:3+149 --roll west:1+600"
  with_leader_job(() => {
    expect run_command(reprint(rolls)) == CommandResult { stdout: torn_report }
    expect read_file("torn/reprint.csv")
      == torn_list.replace(",0,ED", ",10,ED").replace("172", "182")
    expect run_command(check_reprint(rolls)) == CommandResult { stdout: torn_report }
    expect run_command(reprint("--leader 10 --roll west:1+606", "again"))
      == refusal(2, "--roll west:1+606: there's nothing left, since the roll has 606 labels")
  })
}

test "a reprint fails its check unless it has the job's leader" with scenarios {
  with_leader_job(() => {
    _ = run_command(write(week_press, "plain"))
    expect run_command(reprint(job: "plain")).exit_code == 0
    expect run_command(check_reprint("--leader 10 {torn_rolls}")) == refusal(
      1,
      "don't print torn: reprint-001.lrn, lane 1: the roll begins with 0 blanks, not 10",
    )
  })
}

test "a leader of 0 is the same as none" with scenarios {
  with_job(() => {
    expect run_command(write("{week_press} --leader 0", "zero"))
      == CommandResult { stdout: week_report }
    expect job_files("zero") == job_files()
    expect run_command(reprint("--leader 0 {torn_rolls}")) == CommandResult { stdout: torn_report }
    expect read_file("torn/reprint.csv") == torn_list
  })
}

test "every command refuses a leader that isn't a whole number" with scenarios {
  typed = each("2.5", "-1", "ten", "1e3", "1,000", "''", "")
  with_job(() => {
    before = everything()
    for command in [write(week_press, "other"), check(week_press), reprint(), check_reprint()] {
      outcome = run_command("{command} --leader {typed}")
      expect outcome.exit_code == 2 and outcome.stdout == "" and outcome.stderr.contains("--leader")
    }

    expect everything() == before
  })
}

test "a leader that fills the roll is refused, unless there's nothing to print" with scenarios {
  leader = each(4, 5, 0x1_0000_0000, Int.max_value())
  with_tool(() => {
    before = everything()
    for counts in ["1,0", "0,1"] {
      write_file("orders.csv", "{header}a,north,Spar,Roses,EUR,4.99,{counts}\n")
      expect run_command("{write()} --leader {leader}")
        == refusal(2, "--leader must be less than --capacity, to leave room for a sticker")
    }

    expect everything() == before
    write_file("orders.csv", "{header}a,north,Spar,Roses,EUR,4.99,0,0\n")
    expect run_command("{write()} --leader {leader}") == CommandResult {
      stdout: "line north: 0 stickers and 0 dividers on 0 rolls\n"
        + "0 print files: every roll unwinds in packing order\n",
    }
  })
}

test "the limit of 20,000 rolls counts those that a leader adds" with scenarios {
  with_tool(() => {
    write_file("orders.csv", "{header}A1,north,Spar,Roses,EUR,4.99,20000,1\n")
    expect run_command(write("--lanes 250 --capacity 10 --leader 9")) == too_many_rolls(20_001)
  })
}

const dated_orders = """
  order,line,supermarket,product,currency,price,stickers,spares
  MAR12,north,Spar,Roses,EUR,4.99,10,0
  12 mei,mrt-1,Jumbo,Lilies,EUR,6.00,8,2
  SEP-2,north,Spar,Tulips,EUR,2.99,5,0
  MARKT12,west,Lidl,Tulips,EUR,2.99,3,0
  AH-101,west,Albert Heijn,Roses,EUR,2.99,4,0
  """

const dated_list = """
  file,lane,line,roll,of,stickers,dividers,blanks,first_order,last_order
  run-001.lrn,1,north,1,1,15,1,0,'MAR12,'SEP-2
  run-001.lrn,2,'mrt-1,1,1,10,0,6,'12 mei,'12 mei
  run-001.lrn,3,west,1,1,7,0,9,MARKT12,AH-101

  """

const dated_reprint_list = """
  file,lane,line,replaces,roll,of,stickers,dividers,blanks,first_order,last_order
  reprint-001.lrn,1,'mrt-1,1,1,3,2,0,0,'12 mei,'12 mei
  reprint-001.lrn,2,'mrt-1,1,2,3,2,0,0,'12 mei,'12 mei
  reprint-001.lrn,3,'mrt-1,1,3,3,2,0,0,'12 mei,'12 mei

  """

const dated_report = """
  line north: 15 stickers and 1 divider on 1 roll
  line mrt-1: 10 stickers and 0 dividers on 1 roll
  line west: 7 stickers and 0 dividers on 1 roll
  1 print file: every roll unwinds in packing order

  """

const dated_reprint_report = """
  line mrt-1, roll 1: 6 stickers and 0 dividers on 3 rolls
  1 print file: every roll unwinds in packing order

  """

const dated_press = "--lanes 3 --capacity 100"
const dated_roll = "--roll mrt-1:1+4"

fn with_dated_job(scene: fn()) {
  with_tool(() => {
    write_file("orders.csv", dated_orders)
    expect run_command(write(dated_press)) == CommandResult { stdout: dated_report }
    expect run_command(reprint(dated_roll, press: dated_press))
      == CommandResult { stdout: dated_reprint_report }
    scene()
  })
}

test "both lists mark the names that would turn into dates" with scenarios {
  with_dated_job(() => {
    expect read_file("job/rolls.csv")?.replace("\"", "") == dated_list
    expect read_file("torn/reprint.csv")?.replace("\"", "") == dated_reprint_list
  })
}

test "both checks accept such names marked or unmarked" with scenarios {
  mark = each("'", "")
  with_dated_job(() => {
    write_file("job/rolls.csv", dated_list.replace("'", mark))
    write_file("torn/reprint.csv", dated_reprint_list.replace("'", mark))
    expect run_command(check_reprint(dated_roll, press: dated_press))
      == CommandResult { stdout: dated_reprint_report }

    expect run_command(write(dated_press)) == refusal(2, "can't write job: it already exists")
    expect run_command(check(dated_press)) == CommandResult { stdout: dated_report }
  })
}

test "a name that has turned into a date fails the check, as does a Mac's stray file"
    with scenarios {
  (file, contents, place) = each(
    ("job/rolls.csv", dated_list.replace("'MAR12", "Mar-12"), "run-001.lrn, lane 1"),
    ("job/._run-001.lrn", "Mac OS X", "._run-001.lrn"),
  )

  with_dated_job(() => {
    write_file(file, contents)
    outcome = run_command(check(dated_press))
    expect outcome.exit_code == 1 and outcome.stdout == ""
    expect outcome.stderr.starts_with("stickers: don't print job: {place}: ")
  })
}

const mixed_orders = """
  order|line|supermarket|product|currency|price|stickers|spares
  A1|north|Spar|Roses|EUR|4.99|5|1
  A2|north|Spar|Lilies|EUR|6.00|0|0
  A3|north|Lidl|Tulips|eur|4,99|3|0
  A4|north|Tesco|Roses|GBP|4.99|2|0

  """

const mixed_report = """
  line north: 11 stickers and 1 divider on 1 roll
  1 print file: every roll unwinds in packing order

  """

const one_lane = "--lanes 1 --capacity 100"

// Only the change of currency gets a divider.
fn with_mixed_job(scene: fn()) {
  with_tool(() => {
    write_file("orders.csv", mixed_orders)
    expect run_command(write(one_lane)) == CommandResult { stdout: mixed_report }
    scene()
  })
}

test "a replacement may begin with a divider, and may be saved inside its job" with scenarios {
  with_mixed_job(() => {
    expect run_command(reprint("--roll north:1+9", "job/torn", one_lane)) == CommandResult {
      stdout: "line north, roll 1: 2 stickers and 1 divider on 1 roll\n"
        + "1 print file: every roll unwinds in packing order\n",
    }

    expect run_command(reprint("--roll north:1+9", "job/torn.lrn", one_lane))
      == refusal(2, "can't write job/torn.lrn: that would change the job's files")

    expect run_command(check(one_lane)) == CommandResult { stdout: mixed_report }
  })
}

test "an option that's repeated takes its last value" with scenarios {
  with_mixed_job(() => {
    options = "--lanes 4 --capacity 5 --leader 3 {one_lane} --leader 0"
    expect run_command(check(options)) == CommandResult { stdout: mixed_report }
  })
}

test "a + with no USED after it is refused" with scenarios {
  with_mixed_job(() => {
    problem = "it must be LINE:NUMBER or LINE:NUMBER+USED, such as north:3+149"
    expect run_command(reprint("--roll north:1+", "again", one_lane))
      == refusal(2, "--roll north:1+: {problem}")
  })
}

test "a leader as long as the capacity is refused, unless there's nothing to print" with scenarios {
  with_mixed_job(() => {
    command = write("{one_lane} --leader 100", "other")
    expect run_command(command)
      == refusal(2, "--leader must be less than --capacity, to leave room for a sticker")

    write_file("orders.csv", "{header}A1,north,Spar,Roses,EUR,4.99,0,0\n".replace(",", "\t"))
    expect run_command(command) == CommandResult {
      stdout: "line north: 0 stickers and 0 dividers on 0 rolls\n"
        + "0 print files: every roll unwinds in packing order\n",
    }
  })
}

test "a price with three decimals is refused" with scenarios {
  with_tool(() => {
    write_file("orders.csv", "{header}A1,north,Spar,Roses,EUR,1.500,10,0\n")
    expect run_command(write(one_lane))
      == refusal(2, "orders.csv: line 2: price must be like 4.99 or 4,99, and at most 42949672.95")
  })
}
