// What a run removes, and what it leaves, when it fails after saving.
import io
import sim
import server/scenarios { CommandResult, main_host, run_command }
import ../main {
  check, check_reprint, other_press, refusal, reprint, sample_report, torn_report, with_job,
  with_tool, write,
}
import ../roll_list { Kind }
import ./disk { all_files, everything, is_private, make_empty_folder, on_machine }
import ./faults {
  Target, disk_calls_to_save_and_withdraw, expect_withdrawn, file_operations_to_save,
  file_operations_to_save_and_withdraw, run_failing, run_pausing, run_with_lost_report, save_torn,
  torn_files, torn_paths, with_target,
}

// Flips a bit as a bad disk would, leaving no other trace. Returns whether the file was there.
fn damage_file(path: Str) -> Bool {
  main_host().edit_disk(disk => {
    edit bytes = disk.files.get(path) else return false
    bytes[0] ^= 1
    true
  })
}

// Runs `write`, with a pause as soon as its job is in place. `f` returns false if it isn't yet.
fn write_pausing(f: concurrent fn() -> Bool) -> CommandResult {
  for operation in 1..file_operations_to_save {
    (outcome, was_saved) = run_pausing(write(), operation, f)
    if was_saved == true { return outcome }
    on_machine(() => io.remove_tree("job"))
  }

  panic("a job is in place before its second check")
}

test "a job that the disk has damaged is removed, and can be written again" with scenarios {
  with_tool(() => {
    expect write_pausing(() => damage_file("job/run-002.lrn"))
      == refusal(1, "nothing was kept: don't print job: run-002.lrn: it isn't a print file")

    expect not on_machine(() => io.exists("job"))
    expect run_command(write()) == CommandResult { stdout: sample_report }
  })
}

test "a run that finds a file damaged leaves nothing, whenever that happened" with scenarios {
  set_time_limit(120s)
  target = each(Target.all)
  kind = each(Kind.all)
  file = each(torn_files(kind))
  with_target(target, () => {
    before = torn_paths()
    var failures = 0, has_ended = false
    for operation in 1..file_operations_to_save {
      (outcome, was_damaged) = run_pausing(save_torn(kind), operation, () => damage_file(file))
      if outcome.exit_code != 0 {
        failures += 1
        expect outcome.exit_code == 1 and was_damaged == true
        if not expect_withdrawn(outcome, kind, target, before) {
          expect outcome.stderr.starts_with("stickers: nothing was kept: ")
          continue
        }
      }

      has_ended = was_damaged is none
      if has_ended { break }
      on_machine(() => {
        for name in io.list_names("torn") { io.remove("torn/{name}") }
        if target == :new { io.remove("torn") }
      })
    }

    expect failures > 0 and has_ended
  })
}

test "if the disk fails while a run withdraws, what stays is whole and comes with a warning"
    with scenarios {
  set_time_limit(120s)
  call = each(0..disk_calls_to_save_and_withdraw)
  target = each(Target.all)
  with_target(target, () => {
    outcome =
      run_failing(call, disk_calls_to_save_and_withdraw, () => run_with_lost_report(reprint()))
    expect outcome.exit_code == 2
    if all_files().any((path, _) => path.starts_with("torn")) {
      expect outcome.stderr.ends_with("so it stays whole in torn: don't print it\n")
      expect run_command(check_reprint()) == CommandResult { stdout: torn_report }
    }
  })
}

test "a write that finds another job in its place fails, and leaves both" with scenarios {
  with_tool(() => {
    _ = run_command(write(other_press, "other"))
    outcome = write_pausing(() => on_machine(() => {
      if not io.exists("job") { return false }
      io.rename("job", "sent")
      io.rename("other", "job")
      true
    }))

    expect outcome == refusal(
      1,
      "don't print job: rolls.csv: the press has no lane 3, and this run's files weren't removed, "
        + "since job has been moved, replaced or changed, so don't print them",
    )

    expect run_command(check(folder: "sent")) == CommandResult { stdout: sample_report }
    expect run_command(check(other_press)).exit_code == 0
  })
}

test "a failing run removes the rest of its files if one has been taken out" with scenarios {
  with_tool(() => {
    outcome = write_pausing(() => on_machine(() => {
      if not io.exists("job") { return false }
      io.rename("job/rolls.csv", "taken.csv")
      true
    }))

    expect outcome == refusal(
      2,
      "nothing was kept, apart from any files that were moved out of job: "
        + "can't check job: job/rolls.csv: no such file or folder",
    )

    expect all_files().keys().sorted() == ["orders.csv", "taken.csv"]
  })
}

// What someone may do to a folder while its run is still going. Whatever they put there is a copy,
// so its names and bytes don't give it away.
type Meddling = move | replace | move_files | replace_files | overwrite | add_file

fn meddle(meddling: Meddling, folder: Path) {
  names = io.list_names(folder)
  match meddling {
    :move | :replace => io.rename(folder, "sent")
    :move_files | :replace_files => {
      io.make_folders("sent")
      for name in names { io.rename("{folder}/{name}", "sent/{name}") }
    }
    :overwrite => io.open_to_write("{folder}/{names[0]}").write_at(0, "LRN1")
    :add_file => io.save("{folder}/note.txt", "for the night shift")
  }

  if meddling is :replace | :replace_files {
    io.make_folders(folder)
    for name in names { io.copy_file("sent/{name}", "{folder}/{name}") }
  }
}

// Returns the files that this leaves, or none if it did nothing. As README.md says, a change inside
// the folder isn't noticed in the last steps of removing it, so none is made during a swap.
fn meddle_if_saved(meddling: Meddling, folder: Path) -> Map<Text, List<u8>>? {
  if on_machine(() => not io.exists(folder) or io.list_names(folder).is_empty()) { return none }
  if meddling is not :move | :replace and everything().any(path => is_private(path)) { return none }
  main_host().edit_disk(disk => { disk.time += 1 })
  on_machine(() => meddle(meddling, folder))
  all_files()
}

test "a failing run removes nothing once its folder has been meddled with" with scenarios {
  set_time_limit(120s)
  meddling = each(Meddling.all)
  operation = each(1..=file_operations_to_save_and_withdraw)
  was_there = each(false, true)
  with_job(() => {
    if was_there { make_empty_folder(0o2775, 0, 0, "torn") }
    (outcome, paused) = sim.pause_at_file_operation(
      operation,
      1m,
      () => run_with_lost_report(reprint()),
      _ => meddle_if_saved(meddling, "torn"),
    )

    expect operation < file_operations_to_save_and_withdraw or paused is none
    expect outcome.exit_code == 2
    if paused is some(some(files)) {
      expect all_files() == files
      expect outcome.stderr.contains(
        if meddling == :add_file {
          "couldn't be removed"
        } else {
          "this run's files weren't removed"
        }
      )
    } else {
      expect outcome.stderr.starts_with("stickers: nothing was kept: ")
      expect all_files().all((path, _) => not path.starts_with("torn"))
    }
  })
}
