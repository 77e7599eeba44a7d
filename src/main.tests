// These tests run the real main, and the real C decoder, on a simulated machine.
import server/scenarios {
  CommandResult, check_all_or_nothing, check_concurrent, read_file, run_command, write_file,
}

const sample = """
  order,line,supermarket,product,currency,price,stickers,spares
  a,north,Spar,Roses,EUR,4.99,4,1
  c,south,Tesco,Tulips,GBP,3.50,3,0
  b,north,Spar,Freesias,EUR,2.99,2,0
  """

const report = """
  line north: 7 stickers and 1 divider on 3 rolls
  line south: 3 stickers and 0 dividers on 1 roll
  2 print files: every roll unwinds in packing order

  """

const write = "write orders.csv job --lanes 2 --capacity 4"
const write_another = "write orders.csv job --lanes 3 --capacity 9"
const check = "check orders.csv job --lanes 2 --capacity 4"

fn with_tool(scene: fn()) {
  scenarios.run(main, autostart: false, files: [("orders.csv", sample)], scene)
}

fn refusal(exit_code: u8, message: Str) -> CommandResult {
  CommandResult { exit_code, stderr: "stickers: {message}\n" }
}

test "a job is written, and can be checked again" with scenarios {
  with_tool(() => {
    expect run_command(write) == CommandResult { stdout: report }
    expect run_command(check) == CommandResult { stdout: report }
  })
}

test "an earlier job is never replaced" with scenarios {
  with_tool(() => {
    _ = run_command(write)
    expect run_command(write_another) == refusal(2, "can't write job: it already exists")
    expect run_command(check) == CommandResult { stdout: report }
  })
}

test "a job no longer passes once a price has changed" with scenarios {
  with_tool(() => {
    _ = run_command(write)
    write_file("orders.csv", sample.replace("3.50", "3.75"))
    problem = "order c has the wrong supermarket, product or price"
    expect run_command(check) == refusal(1, "don't print job: run-002.lrn, lane 2: {problem}")
  })
}

test "a stray print file fails the check" with scenarios {
  with_tool(() => {
    _ = run_command(write)
    write_file("job/run-003.lrn", "left over")
    expect run_command(check) == refusal(1, "don't print job: run-003.lrn: it isn't a print file")
  })
}

test "bad input writes nothing" with scenarios {
  with_tool(() => {
    expect run_command("write orders.csv job --lanes 0 --capacity 4")
      == refusal(2, "--lanes must be 1 to 255 (see --help)")

    expect run_command("write lost.csv job --lanes 2 --capacity 4")
      == refusal(2, "lost.csv: no such file or folder")

    write_file("orders.csv", sample.replace("south", ""))
    expect run_command(write) == refusal(2, "orders.csv: line 3: line is empty")
    expect read_file("job/rolls.csv") is none
  })
}

test "whatever fails, the folder has the whole job or isn't there" with scenarios {
  with_tool(() => check_all_or_nothing(write, reads: [check]))
}

test "two commands at once never mix their jobs" with scenarios {
  second = each(write_another, check)
  with_tool(() => check_concurrent(write, second, busy: ["busy"]))
}
