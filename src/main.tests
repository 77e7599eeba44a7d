// These tests run the real main, and the real C decoder, on a simulated machine.
import file_details
import server/scenarios {
  CommandResult, check_all_or_nothing, check_concurrent, main_host, read_file, read_file_bytes,
  run_command, write_file,
}
import ./model { keeps_the_rules }
import ./labels { Sticker }
import ./samples { Drawn, orders_of }

const header = "order,line,supermarket,product,currency,price,stickers,spares\n"

const sample = """
  order,line,supermarket,product,currency,price,stickers,spares
  a,north,Spar,Roses,EUR,4.99,4,1
  c,south,Tesco,Tulips,GBP,3.50,3,0
  b,north,Spar,Freesias,EUR,2.99,2,0
  """

const report = """
  line north: 7 stickers and 1 divider on 3 rolls
  line south: 3 stickers and 0 dividers on 1 roll
  2 print files: every roll unwinds in packing order

  """

const write = "write orders.csv job --lanes 2 --capacity 4"
const write_another = "write orders.csv job --lanes 3 --capacity 9"
const check = "check orders.csv job --lanes 2 --capacity 4"

fn with_tool(scene: fn()) {
  scenarios.run(main, autostart: false, files: [("orders.csv", sample)], scene)
}

fn refusal(exit_code: u8, message: Str) -> CommandResult {
  CommandResult { exit_code, stderr: "stickers: {message}\n" }
}

test "a job is written, and can be checked again" with scenarios {
  with_tool(() => {
    expect run_command(write) == CommandResult { stdout: report }
    expect run_command(check) == CommandResult { stdout: report }
  })
}

type Small = Int where 1 <= it <= 9
type Orders = List<Drawn> where it.size <= 8

// The model gets the orders themselves, so a mistake in reading them can't cancel out here.
test "the saved files give each line what was ordered" (
  drawn: Orders,
  lanes: Small,
  capacity: Small,
) with scenarios {
  wanted = orders_of(drawn)
  var text: Text = header
  for order in wanted {
    Sticker { order: id, supermarket, product, price } = order.sticker
    amount = "{price.cents / 100}.{(price.cents % 100).zero_pad(2)}"
    text.add("{id},{order.line},{supermarket},{product},{price.currency},{amount},")
    text.add("{order.stickers},{order.spares}\n")
  }

  with_tool(() => {
    write_file("orders.csv", text)
    expect run_command("write orders.csv job --lanes {lanes} --capacity {capacity}").exit_code == 0
    list = read_file("job/rolls.csv") else panic("every job has a roll list")
    var print_files = Map<Text, List<u8>>()
    while read_file_bytes("job/run-{(print_files.size + 1).zero_pad(3)}.lrn") is some(bytes) {
      print_files["run-{(print_files.size + 1).zero_pad(3)}.lrn"] = bytes
    }

    expect keeps_the_rules(Job { print_files, roll_list: list }, wanted, Press { lanes, capacity })
  })
}

test "a job no longer passes once an order is moved, dropped or added" with scenarios {
  [_, a, c, b] = sample.lines() else panic("the sample has three orders")
  with_tool(() => {
    _ = run_command(write)
    for (rows, problem) in [
      (
        header + [b, c, a].join("\n"),
        "run-001.lrn, lane 1: order a comes while the line is packing order b",
      ),
      (header + [a, b].join("\n"), "run-002.lrn, lane 2: line south has no orders"),
      (
        "{sample}\nd,south,Tesco,Lilies,GBP,3.50,0,1",
        "line south: order d has only 0 of its 1 stickers",
      ),
    ] {
      write_file("orders.csv", rows)
      expect run_command(check) == refusal(1, "don't print job: {problem}")
    }

    // Only the order within a line matters.
    write_file("orders.csv", header + [a, b, c].join("\n"))
    expect run_command(check) == CommandResult { stdout: report }
  })
}

test "a job is checked against the press that's named" with scenarios {
  with_tool(() => {
    _ = run_command(write)
    expect run_command("check orders.csv job --lanes 2 --capacity 2")
      == refusal(1, "don't print job: run-001.lrn: its rolls have 3 labels, over 2")

    expect run_command("check orders.csv job --lanes 3 --capacity 4")
      == refusal(1, "don't print job: run-001.lrn: it has 2 lanes, not 3")
  })
}

test "an earlier job is never replaced" with scenarios {
  with_tool(() => {
    _ = run_command(write)
    expect run_command(write_another) == refusal(2, "can't write job: it already exists")
    expect run_command(check) == CommandResult { stdout: report }
  })
}

test "a job no longer passes once a price has changed" with scenarios {
  with_tool(() => {
    _ = run_command(write)
    write_file("orders.csv", sample.replace("3.50", "3.75"))
    problem = "order c has the wrong supermarket, product or price"
    expect run_command(check) == refusal(1, "don't print job: run-002.lrn, lane 2: {problem}")
  })
}

test "a stray print file fails the check" with scenarios {
  with_tool(() => {
    _ = run_command(write)
    write_file("job/run-003.lrn", "left over")
    expect run_command(check) == refusal(1, "don't print job: run-003.lrn: it isn't a print file")
  })
}

test "a print file from another job fails the check, whatever the case of its name" with scenarios {
  name = "z.{each("l", "L")}{each("r", "R")}{each("n", "N")}"
  with_tool(() => {
    _ = run_command(write)
    _ = run_command("write orders.csv other --lanes 2 --capacity 4")
    write_file("job/{name}", read_file_bytes("other/run-001.lrn") else panic("it was written"))
    expect run_command(check)
      == refusal(1, "don't print job: {name}, lane 1: the roll isn't in the roll list")
  })
}

test "bad input writes nothing" with scenarios {
  with_tool(() => {
    expect run_command("write orders.csv job --lanes 0 --capacity 4")
      == refusal(2, "--lanes must be 1 to 255 (see --help)")

    expect run_command("write lost.csv job --lanes 2 --capacity 4")
      == refusal(2, "lost.csv: no such file or folder")

    write_file("orders.csv", sample.replace("south", ""))
    expect run_command(write) == refusal(2, "orders.csv: line 3: line is empty")
    expect read_file("job/rolls.csv") is none
  })
}

// Every file and folder on the machine.
fn everything() -> List<Text> {
  main_host().edit_disk(disk => disk.files.keys() + disk.folders.keys()).sorted()
}

fn too_many_rolls(rolls: Int) -> CommandResult {
  refusal(2, "the job needs at least {rolls.with_commas()} rolls, and the limit is 20,000")
}

test "a job of over 20,000 rolls is refused, and nothing is written" with scenarios {
  (rows, lanes, rolls) = each(
    (
      """
        A1,north,Spar,Roses,EUR,4.99,99990,10
        A2,north,Spar,Tulips,EUR,2.99,99990,0
        A3,south,Spar,Roses,EUR,4.99,1,0
        """,
      250,
      20_001,
    ),
    ("A1,north,Spar,Roses,EUR,4.99,4294967295,0", 4, 429_496_730),
  )

  with_tool(() => {
    write_file("orders.csv", header + rows)
    before = everything()
    expect run_command("write orders.csv job --lanes {lanes} --capacity 10")
      == too_many_rolls(rolls)
    expect everything() == before
  })
}

test "a job of 20,000 rolls is written" with scenarios {
  with_tool(() => {
    rows = "A1,north,Spar,Roses,EUR,4.99,99990,10\nA2,north,Spar,Tulips,EUR,2.99,99999,0\n"
    write_file("orders.csv", header + rows)
    expect run_command("write orders.csv job --lanes 250 --capacity 10") == CommandResult {
      stdout: "line north: 199,999 stickers and 1 divider on 20,000 rolls\n"
        + "80 print files: every roll unwinds in packing order\n",
    }
  })
}

test "a larger job that was written earlier still passes its check" with scenarios {
  job = make_job([samples.order("A1", "north", 499, 20_001)], Press { lanes: 250, capacity: 1 })
  with_tool(() => {
    write_file("orders.csv", "{header}A1,north,Spar,Roses,EUR,4.99,20001,0\n")
    write_file("job/rolls.csv", job.roll_list)
    for name, bytes in job.print_files { write_file("job/{name}", bytes) }
    expect run_command("check orders.csv job --lanes 250 --capacity 1") == CommandResult {
      stdout: "line north: 20,001 stickers and 0 dividers on 20,001 rolls\n"
        + "81 print files: every roll unwinds in packing order\n",
    }
  })
}

const press_group = 50

fn make_empty_folder(mode: Int, user: Int = 0, group: Int = press_group) {
  main_host().run_function(() => {
    {
      file_details.make_folder("job", 0o700)
      file_details.chown("job", user, group)
      file_details.chmod("job", mode)
    } catch e {
      panic("{e}")
    }
  })
}

fn access_to(path: Path) -> (Int, Int, Int) {
  found = main_host().run_function(() => file_details.metadata(path, false) catch _ { none })
  metadata = found else panic("it's there")
  (metadata.user, metadata.group, metadata.mode)
}

test "an empty folder keeps the press's group and its mode" with scenarios {
  name = each("job", "job/", "./job")
  with_tool(() => {
    make_empty_folder(0o2775)
    expect run_command(write.replace("job", name)) == CommandResult { stdout: report }
    expect access_to("job") == (0, press_group, 0o2775)

    // The files get the folder's group, as they would if they'd been made there.
    expect access_to("job/run-001.lrn") == (0, press_group, 0o644)
  })
}

test "whatever fails, the folder has the whole job or isn't there" with scenarios {
  with_tool(() => check_all_or_nothing(write, reads: [check]))
}

test "two commands at once never mix their jobs" with scenarios {
  second = each(write_another, check)
  with_tool(() => check_concurrent(write, second, busy: ["busy"]))
}
