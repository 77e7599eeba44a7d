// Reprinting damaged rolls, and checking a reprint.
import file_details
import io
import server/scenarios { CommandResult, read_file, read_file_bytes, run_command, write_file }
import ../destination { Destination, damaged_roll, packing_line }
import ../labels { Label }
import ../main {
  Orders, check, check_reprint, header, mixed_report, one_lane, options_for, order_file_of, refusal,
  reprint, saved_files, saved_job, torn_list, torn_report, week, week_press, with_job,
  with_mixed_job, with_tool, write,
}
import ../model { gives, labels_needed, labels_on }
import ../roll_list
import ../samples { Setup, orders_of }
import ./disk { everything, job_files, on_machine }

test "whole rolls are reprinted by their numbers" with scenarios {
  with_job(() => {
    expect run_command(reprint("--roll north:5 --roll north:3")) == CommandResult {
      stdout: "line north, roll 3: 682 stickers and 1 divider on 3 rolls\n"
        + "line north, roll 5: 299 stickers and 0 dividers on 1 roll\n"
        + "1 print file: every roll unwinds in packing order\n",
    }
  })
}

test "what was left of a roll is reprinted, and can be checked again" with scenarios {
  with_job(() => {
    expect run_command(reprint()) == CommandResult { stdout: torn_report }
    expect on_machine(() => io.list_names("torn")) == ["reprint-001.lrn", "reprint.csv"]
    expect read_file("torn/reprint.csv") == torn_list
    expect run_command(check_reprint("--roll north:3+149 --roll west:1+600"))
      == CommandResult { stdout: torn_report }

    problem = "reprint-001.lrn, lane 1: a divider comes where the damaged roll had order ED-731"
    expect run_command(check_reprint("--roll north:3+150 --roll west:1+600"))
      == refusal(1, "don't print torn: {problem}")
  })
}

test "a roll is reprinted as it was saved, even if write would cut it another way" with scenarios {
  with_tool(() => {
    // With room for nine labels, write would give north just one roll.
    _ = run_command(write())
    expect run_command(reprint("--roll north:3", press: "--lanes 2 --capacity 9"))
      == CommandResult {
        stdout: "line north, roll 3: 2 stickers and 0 dividers on 2 rolls\n"
          + "1 print file: every roll unwinds in packing order\n",
      }
  })
}

test "damaged rolls are cut and laid out just as write does for packing lines" with scenarios {
  with_job(() => {
    _ = run_command(reprint("--roll west:1+500 --roll north:5 --roll north:1+80"))
    write_file(
      "orders.csv",
      header
        + "AH-101,first,Albert Heijn,Roses,EUR,4.99,603,0\n"
        + "ED-731,fifth,Edeka,Spring mix,EUR,7.49,299,0\n"
        + "LI-208,west,Lidl,Tulips,EUR,2.99,106,0\n",
    )

    expect run_command(write(week_press, "typed")).exit_code == 0
    expect read_file_bytes("torn/reprint-001.lrn") == read_file_bytes("typed/run-001.lrn")
  })
}

// Each picks a roll, and how many of its labels were used.
type Tears = List<(u8, u8)> where 1 <= it.size <= 5

test "a line that swaps in the replacements packs just what was ordered" (
  drawn: Orders,
  setup: Setup,
  tears: Tears,
) with scenarios {
  wanted = orders_of(drawn)
  options = options_for(setup.press())
  with_tool(() => {
    write_file("orders.csv", order_file_of(wanted))
    _ = run_command(write(options))
    job = saved_job()
    listed = roll_list.decode(job.roll_list)
    if listed.is_empty() { return }
    var used = Map<(Text, Int), Int>()
    for (pick, taken) in tears {
      entry = listed[Int(pick) % listed.size]
      used[(entry.line, entry.roll)] = Int(taken) % (entry.stickers + entry.dividers)
    }

    rolls = used.map((roll, count) => "--roll '{roll.0}:{roll.1}+{count}'").join(" ")
    expect run_command(reprint(rolls, press: options)).exit_code == 0
    expect saved_job() == job
    saved = saved_files("torn", "reprint", "reprint.csv", :reprint)
    expect saved.print_files.size == used.size.ceil_div(setup.lanes)

    replacements = roll_list.decode(saved.roll_list, :reprint)
    var packed = Map<Text, List<Label>>(), left = Map<Destination, List<Label>>()
    for entry in listed {
      labels = labels_on(job, packing_line(entry.line), entry.roll)
      count = used.get((entry.line, entry.roll)) else labels.size
      damaged = damaged_roll(entry.line, entry.roll)
      left[damaged] = copy labels[count..]
      edit line = packed.get_or_insert(entry.line, [])
      line.extend(labels[..count])
      for number in 1..=replacements.count(one => one.destination() == damaged) {
        line.extend(labels_on(saved, damaged, number))
      }
    }

    expect packed.all((line, labels) => labels == labels_needed(wanted, line))
    expect gives(saved, left, setup.press())
  })
}

test "a replacement may begin with a divider, and may be saved inside its job" with scenarios {
  with_mixed_job(() => {
    expect run_command(reprint("--roll north:1+9", "job/torn", one_lane)) == CommandResult {
      stdout: "line north, roll 1: 2 stickers and 1 divider on 1 roll\n"
        + "1 print file: every roll unwinds in packing order\n",
    }

    expect run_command(reprint("--roll north:1+9", "job/torn.lrn", one_lane))
      == refusal(2, "can't write job/torn.lrn: that would change the job's files")

    expect run_command(check(one_lane)) == CommandResult { stdout: mixed_report }
  })
}

test "a bad --roll is refused by either command, and nothing is written" with scenarios {
  prefix = each("", "check-")
  with_job(() => {
    before = everything()
    for (rolls, message) in [
      ("", "--roll is needed (see --help)"),
      (
        "--roll north",
        "--roll north: it must be LINE:NUMBER or LINE:NUMBER+USED, such as north:3+149",
      ),
      ("--roll -east:1", "--roll -east:1: the job has no line -east"),
      ("--roll north:6", "--roll north:6: line north has no such roll"),
      ("--roll north:3 --roll NORTH:3+5", "--roll NORTH:3+5: line north, roll 3 is named twice"),
      (
        "--roll north:5+299",
        "--roll north:5+299: there's nothing left, since the roll has 299 labels",
      ),
    ] {
      expect run_command(prefix + reprint(rolls)) == refusal(2, message)
    }

    expect everything() == before
  })
}

test "a + with no USED after it is refused" with scenarios {
  with_mixed_job(() => {
    problem = "it must be LINE:NUMBER or LINE:NUMBER+USED, such as north:3+149"
    expect run_command(reprint("--roll north:1+", "again", one_lane))
      == refusal(2, "--roll north:1+: {problem}")
  })
}

test "a job that doesn't pass is refused just as check refuses it" with scenarios {
  prefix = each("", "check-")
  (file, contents, exit_code) = each(
    ("orders.csv", week.replace("6.00", "6.50"), 1),
    ("job/run-003.lrn", "left over", 1),
    ("job/run-003.lrn/inside", "a folder can't be read", 2),
    ("orders.csv", "", 2),
  )

  with_job(() => {
    write_file(file, contents)
    before = everything()
    refused = run_command(check(week_press))
    expect refused.exit_code == exit_code
    for rolls in ["--roll west:1", "--roll west:2"] {
      expect run_command(prefix + reprint(rolls)) == refused
    }

    expect everything() == before
  })
}

test "a reprint can't be taken for a job, nor a job for a reprint" with scenarios {
  with_job(() => {
    _ = run_command(reprint())
    expect run_command(check(week_press, "torn"))
      == refusal(2, "can't check torn: torn/rolls.csv: no such file or folder")

    expect run_command(check_reprint(folder: "job"))
      == refusal(2, "can't check job: job/reprint.csv: no such file or folder")
  })
}

test "a stray print file fails a reprint's check" with scenarios {
  name = each("run-001.lrn", "z.LRN")
  with_job(() => {
    _ = run_command(reprint())
    write_file("torn/{name}", read_file_bytes("job/run-001.lrn") else panic("it was written"))
    expect run_command(check_reprint())
      == refusal(1, "don't print torn: {name}, lane 1: the roll isn't in the roll list")
  })
}

test "every column of a reprint's list is checked" with scenarios {
  with_job(() => {
    _ = run_command(reprint())
    row = "reprint-001.lrn,4,west,1,1,1,6,0,172,LI-208,LI-208"
    wrong = "reprint-002.lrn,3,West,2,2,2,7,1,171,ED-731,ED-731".split(',').list()
    for column, cell in wrong {
      var cells = row.split(',').list()
      cells[column] = cell
      write_file("torn/reprint.csv", torn_list.replace(row, cells.join(",")))
      outcome = run_command(check_reprint())
      expect outcome.exit_code == 1 and outcome.stdout == ""
    }
  })
}

test "wherever a reprint is sent, the job's files stay as they were" with scenarios {
  harm = "that would change the job's files"
  (folder, problem) = each(
    ("job", "it already exists"),
    ("job/rolls.csv", "it already exists"),
    ("job/run-001.lrn", harm),
    ("job/torn.lrn", harm),
    ("./job/../job/torn.LRN/", harm),
    ("link/torn.lrn", harm),
    ("job/torn", ""),
    ("torn.lrn", ""),
  )

  with_job(() => {
    on_machine(() => file_details.make_symlink("job", "link"))
    before = job_files()
    expect run_command(reprint(folder: folder))
      == if problem == "" {
        CommandResult { stdout: torn_report }
      } else {
        refusal(2, "can't write {folder}: {problem}")
      }

    expect job_files() == before
    expect run_command(check(week_press)).exit_code == 0
  })
}

test "a reprint doesn't clear away its own job as a killed save's leftovers" with scenarios {
  left_over = ".partial-tree-of-torn/job"
  with_job(() => {
    before = job_files()
    on_machine(() => {
      file_details.make_folder(".partial-tree-of-torn", 0o700)
      io.rename("job", ".partial-tree-of-torn/job")
    })

    expect run_command(reprint(job: left_over))
      == refusal(2, "can't write torn: that would change the job's files")

    expect job_files(left_over) == before
  })
}
