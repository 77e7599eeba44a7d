// Writing a job, and checking it against orders and files that have changed.
import server/scenarios { CommandResult, read_file, read_file_bytes, run_command, write_file }
import ../main {
  Orders, check, header, mixed_report, one_lane, options_for, order_file_of, refusal, sample,
  sample_report, saved_job, with_mixed_job, with_tool, write,
}
import ../model { keeps_the_rules }
import ../samples { Setup, orders_of }

test "a job is written, and can be checked again" with scenarios {
  with_tool(() => {
    expect run_command(write()) == CommandResult { stdout: sample_report }
    expect run_command(check()) == CommandResult { stdout: sample_report }
  })
}

// The model gets the orders themselves, so a mistake in reading them can't cancel out here.
test "the saved files give each line what was ordered" (drawn: Orders, setup: Setup)
    with scenarios {
  wanted = orders_of(drawn)
  with_tool(() => {
    write_file("orders.csv", order_file_of(wanted))
    expect run_command(write(options_for(setup.press()))).exit_code == 0
    expect keeps_the_rules(saved_job(), wanted, setup.press())
  })
}

test "a job no longer passes once an order is moved, dropped or added" with scenarios {
  [_, a, c, b] = sample.lines() else panic("the sample has three orders")
  with_tool(() => {
    _ = run_command(write())
    for (rows, problem) in [
      (
        header + [b, c, a].join("\n"),
        "run-001.lrn, lane 1: order a comes while the line is packing order b",
      ),
      (header + [a, b].join("\n"), "run-002.lrn, lane 2: line south has no orders"),
      (
        "{sample}\nd,south,Tesco,Lilies,GBP,3.50,0,1",
        "line south: order d has only 0 of its 1 stickers",
      ),
    ] {
      write_file("orders.csv", rows)
      expect run_command(check()) == refusal(1, "don't print job: {problem}")
    }

    // Only the order within a line matters.
    write_file("orders.csv", header + [a, b, c].join("\n"))
    expect run_command(check()) == CommandResult { stdout: sample_report }
  })
}

test "a job no longer passes once a price has changed" with scenarios {
  with_tool(() => {
    _ = run_command(write())
    write_file("orders.csv", sample.replace("3.50", "3.75"))
    problem = "order c has the wrong supermarket, product or price"
    expect run_command(check()) == refusal(1, "don't print job: run-002.lrn, lane 2: {problem}")
  })
}

test "a job is checked against the press that's named" with scenarios {
  with_tool(() => {
    _ = run_command(write())
    expect run_command(check("--lanes 2 --capacity 2"))
      == refusal(1, "don't print job: run-001.lrn: its rolls have 3 labels, over 2")

    expect run_command(check("--lanes 3 --capacity 4"))
      == refusal(1, "don't print job: run-001.lrn: it has 2 lanes, not 3")
  })
}

test "an option that's repeated takes its last value" with scenarios {
  with_mixed_job(() => {
    options = "--lanes 4 --capacity 5 --leader 3 {one_lane} --leader 0"
    expect run_command(check(options)) == CommandResult { stdout: mixed_report }
  })
}

test "a stray print file fails the check" with scenarios {
  with_tool(() => {
    _ = run_command(write())
    write_file("job/run-003.lrn", "left over")
    expect run_command(check()) == refusal(1, "don't print job: run-003.lrn: it isn't a print file")
  })
}

test "a print file from another job fails the check, whatever the case of its name" with scenarios {
  name = "z.{each("l", "L")}{each("r", "R")}{each("n", "N")}"
  with_tool(() => {
    _ = run_command(write())
    _ = run_command(write(folder: "other"))
    write_file("job/{name}", read_file_bytes("other/run-001.lrn") else panic("it was written"))
    expect run_command(check())
      == refusal(1, "don't print job: {name}, lane 1: the roll isn't in the roll list")
  })
}

test "bad input writes nothing" with scenarios {
  with_tool(() => {
    expect run_command(write("--lanes 0 --capacity 4"))
      == refusal(2, "--lanes must be 1 to 255 (see --help)")

    expect run_command("write lost.csv job --lanes 2 --capacity 4")
      == refusal(2, "lost.csv: no such file or folder")

    write_file("orders.csv", sample.replace("south", ""))
    expect run_command(write()) == refusal(2, "orders.csv: line 3: line is empty")
    expect read_file("job/rolls.csv") is none
  })
}

test "a price with three decimals is refused" with scenarios {
  with_tool(() => {
    write_file("orders.csv", "{header}A1,north,Spar,Roses,EUR,1.500,10,0\n")
    expect run_command(write(one_lane))
      == refusal(2, "orders.csv: line 2: price must be like 4.99 or 4,99, and at most 42949672.95")
  })
}
