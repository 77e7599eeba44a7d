// What the tests of crashes, disk faults and withdrawals share.
import io
import sim
import server/scenarios { CommandResult, main_host, run_command, start_command }
import ../main {
  check, check_reprint, reprint, torn_report, week_press, week_report, with_job, write,
}
import ../roll_list { Kind }
import ./disk { access_to, everything, job_files, make_empty_folder, on_machine, press_group }

// These tests try a fault at each step of a run, so each bound is a little more than a run takes.
// A test that reaches its bound fails, since it would otherwise leave the last steps untried.
pub const disk_calls_to_save = 170
pub const disk_calls_to_save_and_withdraw = 300
pub const file_operations_to_save = 170
pub const file_operations_to_save_and_withdraw = 220
pub const decoder_calls_to_save = 7

// The folder torn is new, or is an empty one with the writer's group or the press's.
pub type Target = new | own | press

pub fn with_target(target: Target, scene: fn()) {
  group = if target == :press { press_group } else { 0 }
  with_job(() => {
    if target != :new { make_empty_folder(0o2775, 0, group, "torn") }
    on_machine(() => io.sync_tree("."))
    before = job_files()
    scene()
    expect job_files() == before
    if target != :new { expect access_to("torn") == (0, group, 0o2775) }
  })
}

pub fn torn_paths() -> List<Text> { everything().filter(path => path.starts_with("torn")) }

// Saves the week's job, or its reprint, to the folder torn.
pub fn save_torn(kind: Kind) -> Text {
  if kind == :job { write(week_press, "torn") } else { reprint() }
}

pub fn check_torn(kind: Kind) -> Text {
  if kind == :job { check(week_press, "torn") } else { check_reprint() }
}

pub fn torn_success(kind: Kind) -> CommandResult {
  CommandResult { stdout: if kind == :job { week_report } else { torn_report } }
}

pub fn torn_files(kind: Kind) -> List<Text> {
  match kind {
    :job => ["torn/rolls.csv", "torn/run-001.lrn", "torn/run-002.lrn"]
    :reprint => ["torn/reprint-001.lrn", "torn/reprint.csv"]
  }
}

// Expects that a run which failed has left its folder as it was `before`, or else says that it
// hasn't. Returns whether it stays.
pub fn expect_withdrawn(
  outcome: CommandResult,
  kind: Kind,
  target: Target,
  before: [Text],
) -> Bool {
  expect outcome.stdout == ""

  // Only taking the files one by one would empty the press's folder, and could leave half of them.
  warning = "couldn't be removed: access is denied, so it stays whole in torn: don't print it\n"
  is_stuck = target == :press and outcome.stderr.ends_with(warning)
  expect torn_paths() == if is_stuck { before + torn_files(kind) } else { before }
  expect is_stuck or not outcome.stderr.contains("removed")
  is_stuck
}

// Calls `run` with the given disk call failing, which is one of those below `bound`.
pub fn run_failing(call: Int, bound: Int, run: fn() -> CommandResult) -> CommandResult {
  main_host().edit_disk(disk => { disk.failing_calls = [call] })
  outcome = run()
  was_reached = main_host().edit_disk(disk => replace(edit disk.failing_calls, []).is_empty())
  expect call < bound - 1 or not was_reached
  outcome
}

// Runs a command, and pauses it before its given file operation to call `f`, if it gets that far.
pub fn run_pausing<T>(
  command: Str,
  operation: Int,
  f: concurrent fn() -> T,
) -> (CommandResult, T?) {
  sim.pause_at_file_operation(operation, 1m, () => run_command(command), _ => f())
}

pub fn run_with_lost_report(command: Str) -> CommandResult {
  process = start_command(command)
  process.close_output()
  exit_code = process.wait_for_exit(1m) else panic("it ends")
  CommandResult { exit_code, stdout: process.stdout(), stderr: process.stderr() }
}
