// Which folders a job is saved to, and who may use them afterward.
import file_details
import io
import unix
import server/scenarios { CommandResult, main_host, run_command }
import ../main { check, other_press, refusal, sample_report, with_tool, write }
import ./disk { access_to, everything, make_empty_folder, on_machine, press_group }

test "an earlier job is never replaced" with scenarios {
  with_tool(() => {
    _ = run_command(write())
    expect run_command(write(other_press)) == refusal(2, "can't write job: it already exists")
    expect run_command(check()) == CommandResult { stdout: sample_report }
  })
}

test "a job is written to a new folder whose name is as long as can be" with scenarios {
  with_tool(() => {
    expect run_command(write(folder: "j".repeat(255))) == CommandResult { stdout: sample_report }
  })
}

test "an empty folder keeps the press's group and its mode" with scenarios {
  name = each("job", "job/", "./job")
  with_tool(() => {
    make_empty_folder(0o2775)
    expect run_command(write(folder: name)) == CommandResult { stdout: sample_report }
    expect access_to("job") == (0, press_group, 0o2775)

    // The files get the folder's group, as they would if they'd been made there.
    expect access_to("job/run-001.lrn") == (0, press_group, 0o644)
  })
}

fn advice_for(folder: Str) -> CommandResult {
  problem = "the job can't appear there all at once and keep the folder's group and permissions"
  refusal(2, "can't write {folder}: {problem}, so name a new folder inside it")
}

type Mode = Int where 0 <= it <= 0o7777
type Umask = Int where 0 <= it <= 0o77

// Each has a group with the same number, and is in no other.
table Person | id: Int {
  root       | 0
  clerk      | 1000
  printer    | press_group
}

data Sharing { writer: Person, umask: Umask, owner: Person, group: Person, mode: Mode }

test "whoever writes, an empty folder gets the job or is refused, and its access stays" (
  sharing: Sharing,
) with scenarios {
  Sharing { writer, umask, owner, group, .. } = sharing
  mode = sharing.mode | 0o700  // The next test has the owner's bits.
  with_tool(() => {
    make_empty_folder(mode, owner.id, group.id)
    main_host().edit_disk(disk => {
      (disk.user, disk.group, disk.default_umask) = (writer.id, writer.id, umask)
    })

    before = everything()
    if owner == writer and (group == writer or writer == :root) {
      expect run_command(write()) == CommandResult { stdout: sample_report }
    } else {
      expect run_command(write()) == advice_for("job")
      expect everything() == before
    }

    expect access_to("job") == (owner.id, group.id, mode)
  })
}

test "a folder that its owner may not fully use is left as it was" with scenarios {
  mode = each(0..7) << 6 | 0o55
  with_tool(() => {
    make_empty_folder(mode)
    before = everything()
    expect run_command(write()).exit_code == 2
    expect everything() == before and access_to("job") == (0, press_group, mode)
  })
}

// The simulated disk has no access lists, so test/shared_folder.py tries real ones.
test "an empty folder keeps its extended attributes" with scenarios {
  name = "user.shared_with"
  with_tool(() => {
    make_empty_folder(0o770)
    set = on_machine(() => {
      unix.FileControl.set_attribute(io.Folder.open_to_edit("job").handle, name, "the press")
    })

    expect set == :done
    expect run_command(write()) == CommandResult { stdout: sample_report }
    expect on_machine(() => unix.FileInfo.get_attribute(io.Folder.open_to_read("job").handle, name))
      == :ok("the press".bytes)
  })
}

test "a folder that can't be replaced is refused, and a new one inside it works" with scenarios {
  obstacle = each("mount", "closed parent", "link", "dot", "owner")
  with_tool(() => {
    owner = if obstacle == "owner" { press_group } else { 0 }
    make_empty_folder(0o2775, owner)
    var name = "job"
    match obstacle {
      "mount" => main_host().edit_disk(disk => disk.mount("job"))
      "closed parent" => on_machine(() => file_details.chmod("/here", 0o555))
      "link" => {
        name = "link"
        on_machine(() => file_details.make_symlink("job", "link"))
      }
      "dot" => name = "job/."
      else => {}
    }

    before = everything()
    expect run_command(write(folder: name)) == advice_for(name)
    expect everything() == before
    expect run_command(write(folder: "{name}/monday")) == CommandResult { stdout: sample_report }
    expect access_to("job") == (owner, press_group, 0o2775)
  })
}

test "where a disk chooses the mode, a folder is only replaced if it has that one" with scenarios {
  chosen = each(0o775, 0o755)
  with_tool(() => {
    make_empty_folder(0o775)
    main_host().edit_disk(disk => { disk.fixed_mode = chosen })
    expected = if chosen == 0o775 {
      CommandResult { stdout: sample_report }
    } else {
      advice_for("job")
    }

    expect run_command(write()) == expected
    expect access_to("job") == (0, press_group, 0o775)
  })
}

test "a full disk isn't blamed on the folder" with scenarios {
  with_tool(() => {
    make_empty_folder(0o2775)
    main_host().edit_disk(disk => { disk.free_bytes = 0 })
    before = everything()
    expect run_command(write()) == refusal(2, "can't write job: the disk is full")
    expect everything() == before
  })
}
