// What each command does.
import cli
import io
import ./damage { BadRoll, Damage }
import ./failure { Failure, contained, failed_check, unusable }
import ./history { folder_has_passed, were_left }
import ./job { Job, make_job, make_reprint }
import ./job_folder { Saved }
import ./options { Command, PressOptions, RollOptions }
import ./orders { Order }
import ./plan { Press }
import ./print_file { NoAnswer }
import ./roll_list { Form, Kind }
import ./sequence { Sequences }
import ./size_limit { check_size }
import ./unwind { Mismatch, Tally, verify, verify_reprint }

pub fn run(command: Command) {
  claim if succeeds { folder_has_passed(command) }

  // A run that fails never just leaves what it has saved.
  claim if fails {
    after job_folder.save(_, _) returned saved {
      any job_folder.withdraw(withdrawn) returned _ { identical(withdrawn, saved) }
    }
  }

  match command {
    :write(file, folder, options) => {
      (wanted, form) = read_orders(file)
      write_job(wanted, folder, options.press(), form)
    }
    :check(file, folder, options) => {
      (wanted, _) = read_orders(file)
      check_job(wanted, folder, options.press())
    }
    :reprint(file, original, folder, options, named) => {
      (left, form) = read_remainders(file, original, options, named)
      check_apart(folder, original)
      write_reprint(left, folder, options.press(), form)
    }
    :check_reprint(file, original, folder, options, named) => {
      (left, _) = read_remainders(file, original, options, named)
      check_reprint(left, folder, options.press())
    }
  }
}

// Also returns the form of roll list that suits whoever saved the file.
fn read_orders(file: cli.File) -> (List<Order>, Form) {
  text = io.read_text(file.path()) catch e { fail unusable(e.unquoted()) }
  wanted = orders.parse(text) catch e { fail unusable("{file}: {e}") }
  (wanted, roll_list.form_for(orders.separator_of(text)))
}

fn write_job(wanted: [Order], folder: cli.File, press: Press, form: Form) {
  check_size(wanted, press)
  job = make_job(wanted, press, form)
  _ = verify(job, wanted, press) catch Mismatch(e) {
    fail failed_check("nothing was written, since the job failed its check: {e}")
  }

  save_and_check(job, folder, () => check_job(wanted, folder, press))
}

fn check_job(wanted: [Order], folder: cli.File, press: Press) {
  (job, tallies) = load_checked_job(wanted, folder, press)
  for line in report_on(job, tallies) { Console.print(line) }
}

fn load_checked_job(wanted: [Order], folder: cli.File, press: Press) -> (Job, Map<Text, Tally>) {
  job = load(folder, :job)
  tallies = verify(job, wanted, press) catch Mismatch(e) {
    fail failed_check("don't print {folder}: {e}")
  }

  (job, tallies)
}

fn load(folder: cli.File, kind: Kind) -> Job {
  job_folder.load(folder.path(), kind) catch e {
    fail unusable("can't check {folder}: {e.unquoted()}")
  }
}

fn read_damages(named: RollOptions) -> List<Damage> {
  if named.rolls.is_empty() { fail unusable("--roll is needed (see --help)") }
  named.rolls.map(typed => damage.parse(typed.text())) catch e { fail unusable("{e}") }
}

// Checks the job, and returns what was left on its damaged rolls and the form of roll list to use.
fn read_remainders(
  file: cli.File,
  original: cli.File,
  given: PressOptions,
  named: RollOptions,
) -> (Sequences, Form) {
  claim if succeeds { were_left(result.0, file, original, given, named) }

  damages = read_damages(named)
  (wanted, form) = read_orders(file)
  (job, tallies) = load_checked_job(wanted, original, given.press())
  left = damage.remainders(job, tallies.keys(), damages) catch BadRoll(e) { fail unusable("{e}") }
  (left, form)
}

fn check_apart(folder: cli.File, original: cli.File) {
  would_disturb = job_folder.would_disturb(folder.path(), original.path()) catch e {
    fail unusable("can't write {folder}: {e.unquoted()}")
  }

  if would_disturb {
    fail unusable("can't write {folder}: that would change the job's files")
  }
}

fn write_reprint(left: Sequences, folder: cli.File, press: Press, form: Form) {
  reprint = make_reprint(left, press, form)
  _ = verify_reprint(reprint, left, press) catch Mismatch(e) {
    fail failed_check("nothing was written, since the reprint failed its check: {e}")
  }

  save_and_check(reprint, folder, () => check_reprint(left, folder, press))
}

// What's saved only stays if `check` succeeds.
fn save_and_check(
  take job: Job,
  folder: cli.File,
  check: concurrent fn() fails Failure | NoAnswer,
) {
  saved = job_folder.save(folder.path(), job) catch e { fail unusable("can't write {folder}: {e}") }
  {
    if not saved.is_finished {
      fail unusable("can't write {folder}: the disk failed in the last step")
    }

    contained(check)
  } catch failure {
    fail withdraw(saved, folder, failure)
  }
}

// Removes what a run saved before it failed, and adds to its message what became of that.
fn withdraw(saved: Saved, folder: cli.File, failure: Failure) -> Failure {
  problem = failure.message
  message = match job_folder.withdraw(saved) {
    :removed => "nothing was kept: {problem}"
    :rest_removed =>
      "nothing was kept, apart from any files that were moved out of {folder}: {problem}"
    :displaced => "{problem}, and this run's files weren't removed, "
      + "since {folder} has been moved, replaced or changed, so don't print them"
    :stuck(reason) => "{problem}, and it couldn't be removed: {reason}, "
      + "so it stays whole in {folder}: don't print it"
  }

  Failure { ..failure, message }
}

fn check_reprint(left: Sequences, folder: cli.File, press: Press) {
  reprint = load(folder, :reprint)
  tallies = verify_reprint(reprint, left, press) catch Mismatch(e) {
    fail failed_check("don't print {folder}: {e}")
  }

  // Console.print would end the program if it failed, with no chance to withdraw the reprint.
  io.write_stdout(report_on(reprint, tallies).join("\n") + "\n") catch e {
    fail unusable("can't print the report: {e.unquoted()}")
  }
}

fn report_on(job: Job, tallies: Map<Text, Tally>) -> List<Text> {
  tallies.map((line, tally) => "line {line}: {describe(tally)}")
    + ["{job.print_files.size.with_noun("print file")}: every roll unwinds in packing order"]
}

fn describe(tally: Tally) -> Text {
  stickers = tally.stickers.with_noun("sticker")
  "{stickers} and {tally.dividers.with_noun("divider")} on {tally.rolls.with_noun("roll")}"
}
