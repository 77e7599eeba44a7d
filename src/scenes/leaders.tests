// The blanks that each roll begins with.
import server/scenarios { CommandResult, read_file, run_command, write_file }
import ../main {
  check, check_reprint, header, one_lane, refusal, reprint, torn_list, torn_report, torn_rolls,
  week_press, week_report, with_job, with_mixed_job, with_tool, write,
}
import ./disk { everything, job_files }

fn with_leader_job(scene: fn()) { with_job(scene, options: "--leader 10") }

test "a job's rolls begin with a leader, and it passes with no other" with scenarios {
  with_leader_job(() => {
    rows = (read_file("job/rolls.csv") else panic("it has a list")).lines()
    expect rows.has("run-001.lrn,3,north,3,5,682,1,10,AH-102,ED-731")
    expect rows.has("run-002.lrn,2,north,5,5,299,0,394,ED-731,ED-731")
    expect run_command(check("{week_press} --leader 10")) == CommandResult { stdout: week_report }

    before = everything()
    for (option, problem) in [
      ("", "there's a blank before the roll's last label"),
      ("--leader 9", "the roll begins with 10 blanks, not 9"),
      ("--leader 11", "the roll begins with 10 blanks, not 11"),
      ("--leader 1000", "the roll begins with 10 blanks, not 1,000"),
    ] {
      refused = refusal(1, "don't print job: run-001.lrn, lane 1: {problem}")
      for command in [check(week_press), reprint(), check_reprint()] {
        expect run_command("{command} {option}") == refused
      }
    }

    expect everything() == before
  })
}

test "each replacement gets a whole leader, and USED doesn't count the old one" with scenarios {
  rolls = "--leader 10 --roll north:3+149 --roll west:1+600"
  with_leader_job(() => {
    expect run_command(reprint(rolls)) == CommandResult { stdout: torn_report }
    expect read_file("torn/reprint.csv")
      == torn_list.replace(",0,ED", ",10,ED").replace("172", "182")
    expect run_command(check_reprint(rolls)) == CommandResult { stdout: torn_report }
    expect run_command(reprint("--leader 10 --roll west:1+606", "again"))
      == refusal(2, "--roll west:1+606: there's nothing left, since the roll has 606 labels")
  })
}

test "a reprint fails its check unless it has the job's leader" with scenarios {
  with_leader_job(() => {
    _ = run_command(write(week_press, "plain"))
    expect run_command(reprint(job: "plain")).exit_code == 0
    expect run_command(check_reprint("--leader 10 {torn_rolls}")) == refusal(
      1,
      "don't print torn: reprint-001.lrn, lane 1: the roll begins with 0 blanks, not 10",
    )
  })
}

test "a leader of 0 is the same as none" with scenarios {
  with_job(() => {
    expect run_command(write("{week_press} --leader 0", "zero"))
      == CommandResult { stdout: week_report }
    expect job_files("zero") == job_files()
    expect run_command(reprint("--leader 0 {torn_rolls}")) == CommandResult { stdout: torn_report }
    expect read_file("torn/reprint.csv") == torn_list
  })
}

test "every command refuses a leader that isn't a whole number" with scenarios {
  typed = each("2.5", "-1", "ten", "1e3", "1,000", "''", "")
  with_job(() => {
    before = everything()
    for command in [write(week_press, "other"), check(week_press), reprint(), check_reprint()] {
      outcome = run_command("{command} --leader {typed}")
      expect outcome.exit_code == 2 and outcome.stdout == "" and outcome.stderr.contains("--leader")
    }

    expect everything() == before
  })
}

test "a leader that fills the roll is refused, unless there's nothing to print" with scenarios {
  leader = each(4, 5, 0x1_0000_0000, Int.max_value())
  with_tool(() => {
    before = everything()
    for counts in ["1,0", "0,1"] {
      write_file("orders.csv", "{header}a,north,Spar,Roses,EUR,4.99,{counts}\n")
      expect run_command("{write()} --leader {leader}")
        == refusal(2, "--leader must be less than --capacity, to leave room for a sticker")
    }

    expect everything() == before
    write_file("orders.csv", "{header}a,north,Spar,Roses,EUR,4.99,0,0\n")
    expect run_command("{write()} --leader {leader}") == CommandResult {
      stdout: "line north: 0 stickers and 0 dividers on 0 rolls\n"
        + "0 print files: every roll unwinds in packing order\n",
    }
  })
}

test "a leader as long as the capacity is refused, unless there's nothing to print" with scenarios {
  with_mixed_job(() => {
    command = write("{one_lane} --leader 100", "other")
    expect run_command(command)
      == refusal(2, "--leader must be less than --capacity, to leave room for a sticker")

    write_file("orders.csv", "{header}A1,north,Spar,Roses,EUR,4.99,0,0\n".replace(",", "\t"))
    expect run_command(command) == CommandResult {
      stdout: "line north: 0 stickers and 0 dividers on 0 rolls\n"
        + "0 print files: every roll unwinds in packing order\n",
    }
  })
}
