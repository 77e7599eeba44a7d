// The limit of 20,000 rolls.
import server/scenarios { CommandResult, run_command, write_file }
import ../job { make_job }
import ../main { check, header, refusal, with_tool, write }
import ../plan { Press }
import ../samples
import ./disk { everything }

fn too_many_rolls(rolls: Int) -> CommandResult {
  refusal(2, "the job needs at least {rolls.with_commas()} rolls, and the limit is 20,000")
}

test "a job of over 20,000 rolls is refused, and nothing is written" with scenarios {
  (rows, lanes, rolls) = each(
    (
      """
        A1,north,Spar,Roses,EUR,4.99,99990,10
        A2,north,Spar,Tulips,EUR,2.99,99990,0
        A3,south,Spar,Roses,EUR,4.99,1,0
        """,
      250,
      20_001,
    ),
    ("A1,north,Spar,Roses,EUR,4.99,4294967295,0", 4, 429_496_730),
  )

  with_tool(() => {
    write_file("orders.csv", header + rows)
    before = everything()
    expect run_command(write("--lanes {lanes} --capacity 10")) == too_many_rolls(rolls)
    expect everything() == before
  })
}

test "a job of 20,000 rolls is written" with scenarios {
  with_tool(() => {
    rows = "A1,north,Spar,Roses,EUR,4.99,99990,10\nA2,north,Spar,Tulips,EUR,2.99,99999,0\n"
    write_file("orders.csv", header + rows)
    expect run_command(write("--lanes 250 --capacity 10")) == CommandResult {
      stdout: "line north: 199,999 stickers and 1 divider on 20,000 rolls\n"
        + "80 print files: every roll unwinds in packing order\n",
    }
  })
}

test "a larger job that was written earlier still passes its check" with scenarios {
  job = make_job([samples.order("A1", "north", 499, 20_001)], Press { lanes: 250, capacity: 1 })
  with_tool(() => {
    write_file("orders.csv", "{header}A1,north,Spar,Roses,EUR,4.99,20001,0\n")
    write_file("job/rolls.csv", job.roll_list)
    for name, bytes in job.print_files { write_file("job/{name}", bytes) }
    expect run_command(check("--lanes 250 --capacity 1")) == CommandResult {
      stdout: "line north: 20,001 stickers and 0 dividers on 20,001 rolls\n"
        + "81 print files: every roll unwinds in packing order\n",
    }
  })
}

test "the limit of 20,000 rolls counts those that a leader adds" with scenarios {
  with_tool(() => {
    write_file("orders.csv", "{header}A1,north,Spar,Roses,EUR,4.99,20000,1\n")
    expect run_command(write("--lanes 250 --capacity 10 --leader 9")) == too_many_rolls(20_001)
  })
}
