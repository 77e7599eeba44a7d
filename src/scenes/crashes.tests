// A run that's killed, meets a failing disk or a second run, or loses its decoder or its report.
import io
import sim
import server/scenarios { CommandResult, check_all_or_nothing, check_concurrent, run_command }
import ../main { check, check_reprint, other_press, reprint, sample_report, with_tool, write }
import ../old_module { OldModule, Refused, StoredRun, StoredSticker }
import ../roll_list { Kind }
import ./disk { access_to, make_empty_folder, on_machine, press_group }
import ./faults {
  Target, check_torn, decoder_calls_to_save, disk_calls_to_save, expect_withdrawn, run_failing,
  run_with_lost_report, save_torn, torn_paths, torn_success, with_target,
}

// The files are compared, and not check's message. That differs for the empty folder that stays if
// a run is killed while it withdraws.
test "whatever fails, a new folder has the whole job or none of it" with scenarios {
  with_tool(() => check_all_or_nothing(write()))
}

test "whatever fails, an empty folder gets the whole job or none of it" with scenarios {
  with_tool(() => {
    make_empty_folder(0o2775)
    on_machine(() => io.sync_tree("."))
    check_all_or_nothing(write(), reads: [check()])
  })
}

test "whatever fails, an empty folder keeps its access" with scenarios {
  with_tool(() => {
    make_empty_folder(0o2775)
    on_machine(() => io.sync_tree("."))
    _ = simulate(() => run_command(write()))
    expect access_to("job") == (0, press_group, 0o2775)
  })
}

test "whatever fails, the folder has the whole reprint or none of it" with scenarios {
  set_time_limit(120s)
  with_target(each(Target.all), () => check_all_or_nothing(reprint()))
}

test "a run that fails leaves nothing in its place, whichever disk call fails" with scenarios {
  set_time_limit(120s)
  call = each(0..disk_calls_to_save)
  target = each(Target.all)
  kind = each(Kind.all)
  with_target(target, () => {
    before = torn_paths()
    outcome = run_failing(call, disk_calls_to_save, () => run_command(save_torn(kind)))
    expect outcome == torn_success(kind) or outcome.exit_code == 2
    if outcome.exit_code == 0 or expect_withdrawn(outcome, kind, target, before) {
      expect run_command(check_torn(kind)) == torn_success(kind)
    }
  })
}

test "two commands at once never mix their jobs" with scenarios {
  second = each(write(other_press), check())
  with_tool(() => check_concurrent(write(), second, busy: ["busy"]))
}

test "two commands at once never mix their jobs in an empty folder" with scenarios {
  second = each(write(other_press), check())
  with_tool(() => {
    make_empty_folder(0o2775)
    check_concurrent(write(), second, busy: ["busy"])
    expect access_to("job") == (0, press_group, 0o2775)
  })
}

test "two commands at once never mix their reprints" with scenarios {
  second = each(reprint(), reprint("--roll south:1"), check_reprint())
  with_target(each(Target.all), () => check_concurrent(reprint(), second, busy: ["busy"]))
}

test "a good job stays if its report is lost" with scenarios {
  with_tool(() => {
    expect run_with_lost_report(write()) == CommandResult { exit_code: 141 }
    expect run_command(check()) == CommandResult { stdout: sample_report }
  })
}

// Says whether the decoder dies in this call.
port Fate {
  is_fatal() readonly -> Bool
}

shared type Countdown { calls_left: Int = -1 }

Countdown is Fate {
  fn is_fatal(edit self) -> Bool {
    @calls_left -= 1
    @calls_left == -1
  }
}

// Passes each call on to the real decoder, or else panics, as a call does whose process dies.
type MortalDecoder {}

MortalDecoder is OldModule {
  fn encode(self, lanes: u8, stickers: [StoredSticker], codes: [u32]) -> List<u8> fails Refused {
    OldModule.encode(lanes, stickers, codes)
  }

  fn decode(self, bytes: [u8]) -> StoredRun fails Refused {
    if Fate.is_fatal() { panic("the decoder died") }
    OldModule.decode(bytes)
  }
}

const unchecked = "the check couldn't be made: the decoder died or couldn't start"

test "whichever call the decoder dies in, a command says so and keeps nothing"
    with Fate = Countdown {}, OldModule = MortalDecoder {}, scenarios {
  call = each(0..decoder_calls_to_save)
  target = each(Target.all)
  kind = each(Kind.all)
  only_checks = each(false, true)
  sim.allow_panics(1)
  with_target(target, () => {
    if only_checks { _ = run_command(save_torn(kind)) }
    before = torn_paths()
    Fate.calls_left = call
    outcome = run_command(if only_checks { check_torn(kind) } else { save_torn(kind) })
    if Fate.calls_left >= 0 {
      expect outcome == torn_success(kind)
    } else {
      expect call < decoder_calls_to_save - 1
      expect outcome.exit_code == 2 and outcome.stderr.contains(unchecked)
      _ = expect_withdrawn(outcome, kind, target, before)
    }
  })
}
