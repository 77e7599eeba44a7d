// How a run ends badly: its exit code and its one-line message.
import runtime
import tasks
import ./print_file { NoAnswer }

pub data Failure { exit_code: u8, message: Text } where exit_code != 0

pub fn failed_check(take message: Text) -> Failure { Failure { exit_code: 1, message } }
pub fn unusable(take message: Text) -> Failure { Failure { exit_code: 2, message } }

// Turns every way that `f` can end badly into a Failure, so that the caller can clean up and report
// it. A panic and a lack of memory keep the exit codes that the runtime gives them.
pub fn contained(f: concurrent fn() fails Failure | NoAnswer) {
  tasks.isolated(f) catch e {
    fail match e {
      Failure(failure) => failure
      NoAnswer(why) => unusable("the check couldn't be made: {why.problem}")
      tasks.StopReport(stop) => stopped(stop.reason)
    }
  }
}

fn stopped(reason: tasks.StopReason) -> Failure {
  if reason == :memory {
    return Failure { exit_code: 102, message: "there isn't enough memory" }
  }

  place = runtime.last_stop().map(stop => " at {stop.file}:{stop.line} {stop.message}") else ""
  Failure { exit_code: 101, message: "stopped: {reason}{place}" }
}
