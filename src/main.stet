// stickers write ORDERS FOLDER --lanes N --capacity N
// stickers check ORDERS FOLDER --lanes N --capacity N
// stickers reprint ORDERS JOB FOLDER --lanes N --capacity N --roll LINE:NUMBER[+USED]...
// stickers check-reprint ORDERS JOB FOLDER --lanes N --capacity N --roll LINE:NUMBER[+USED]...
//
// Each also takes --leader N.
import cli
import io
import runtime
import system { Stdout }
import tasks
import ./damage { BadRoll, Damage }
import ./error_output
import ./job { Job, make_job, make_reprint, rolls_needed }
import ./job_folder { Saved }
import ./labels { Lanes, Leader, Length }
import ./old_module { OldModule }
import ./orders { Order }
import ./plan { Press }
import ./print_file { NoAnswer }
import ./roll_list { Form, Kind }
import ./rules { fewest_rolls, ordered }
import ./sequence { Sequences }
import ./unwind { Mismatch, Tally, verify, verify_reprint }

// Only `write` and `reprint` save, to the folder that they were given, and only what has passed its
// check against the order file, the press and any job and rolls that the command line names.
claim before job_folder.save(path, saved) {
  any cli.read<Options>(_, _, _, _, _) returned options {
    match options.command {
      :write(file, folder, given) => path == folder.path() and has_passed(saved, file, given)
      :reprint(file, original, folder, given, named) => path == folder.path()
        and reprint_has_passed(saved, file, original, given, named)
        and any job_folder.would_disturb(to, from) returned false {
          to == path and from == original.path()
        }
      :check(_, _, _) | :check_reprint(_, _, _, _, _) => false
    }
  }
}

// Nothing is ever withdrawn but what this run has just saved, from the folder that it saved it to.
claim before job_folder.withdraw(withdrawn) {
  any job_folder.save(to, _) returned saved { identical(saved, withdrawn) and to == saved.folder }
}

claim never uses files except [files.read, job_folder.save, job_folder.withdraw]

// The decoder is only called where its dying is contained.
claim never uses OldModule except [print_file.decode]

// A job is made in memory, so none is even begun if it needs too many rolls.
claim before make_job(wanted, press, _) { is_within_limit(wanted, press) }

// If a leader fills a whole roll, no number of rolls can hold a sticker.
spec fn is_within_limit(wanted: [Order], press: Press) -> Bool {
  if press.leader < press.capacity {
    fewest_rolls(wanted, press) <= 20_000
  } else {
    every order in wanted { ordered(order) == 0 }
  }
}

spec fn has_passed(job: Job, file: cli.File, given: PressOptions) -> Bool {
  any verify(checked, wanted, press) returned _ {
    identical(checked, job)
      and press.lanes == given.lanes
      and press.capacity == given.capacity
      and press.leader == given.leader
      and were_read(wanted, file)
  }
}

spec fn were_read(wanted: [Order], file: cli.File) -> Bool {
  any io.read_text(path, _) returned text {
    path == file.path()
      and any orders.parse(given) returned parsed { given == text and parsed == wanted }
  }
}

spec fn reprint_has_passed(
  reprint: Job,
  file: cli.File,
  original: cli.File,
  given: PressOptions,
  named: RollOptions,
) -> Bool {
  any verify_reprint(checked, left, press) returned _ {
    identical(checked, reprint)
      and press.lanes == given.lanes
      and press.capacity == given.capacity
      and press.leader == given.leader
      and were_left(left, file, original, given, named)
  }
}

// `left` is what was left on the named rolls, in a job that has passed its check.
spec fn were_left(
  left: Sequences,
  file: cli.File,
  original: cli.File,
  given: PressOptions,
  named: RollOptions,
) -> Bool {
  any damage.remainders(job, _, damages) returned found {
    identical(found, left)
      and was_loaded(job, original)
      and has_passed(job, file, given)
      and any read_damages(typed) returned parsed { identical(typed, named) and parsed == damages }
  }
}

spec fn was_loaded(job: Job, folder: cli.File) -> Bool {
  any job_folder.load(path, _) returned loaded { path == folder.path() and identical(loaded, job) }
}

spec fn folder_has_passed(command: Command) -> Bool {
  match command {
    :write(file, folder, given) | :check(file, folder, given) => any job_folder.load(
      path, _,
    ) returned job {
      path == folder.path() and has_passed(job, file, given)
    }
    :reprint(file, original, folder, given, named)
      | :check_reprint(file, original, folder, given, named) => any job_folder.load(
        path, _,
      ) returned reprint {
        path == folder.path() and reprint_has_passed(reprint, file, original, given, named)
      }
  }
}

// Arranges price stickers in lanes, so that each roll unwinds in its packing line's order.
data Options { command: Command }

type Command =
  // write a job to a new folder, and check it
  | write(orders: cli.File, folder: cli.File, PressOptions)
  | check(orders: cli.File, folder: cli.File, PressOptions)  // check a job that was written earlier
  // write replacements for a job's damaged rolls to a new folder, and check them
  | reprint(orders: cli.File, job: cli.File, folder: cli.File, PressOptions, RollOptions)
  // check a reprint that was written earlier
  | check_reprint(orders: cli.File, job: cli.File, folder: cli.File, PressOptions, RollOptions)

data PressOptions {
  lanes: Lanes,        // how many stickers are printed abreast
  capacity: Length,    // the most labels that fit on a roll, counting its leader
  leader: Leader = 0,  // how many blanks each roll begins with
}

data RollOptions {
  rolls: List<cli.AnyText>,  // a damaged roll: LINE:NUMBER, or LINE:NUMBER+USED if labels were used
}

Options is cli.Cli { command as "COMMAND" }

PressOptions is cli.Cli {
  lanes as "--lanes N", capacity as "--capacity N", leader as "--leader N"
}

RollOptions is cli.Cli { rolls as "--roll ROLL" }

fn PressOptions.press(self) -> Press {
  Press { lanes: @lanes, capacity: @capacity, leader: @leader }
}

type Failure { exit_code: u8, message: Text } where exit_code != 0

fn failed_check(take message: Text) -> Failure { Failure { exit_code: 1, message } }
fn unusable(take message: Text) -> Failure { Failure { exit_code: 2, message } }

// Turns every way that `f` can end badly into a Failure, so that the caller can clean up and report
// it. A panic and a lack of memory keep the exit codes that the runtime gives them.
fn contained(f: concurrent fn() fails Failure | NoAnswer) {
  tasks.isolated(f) catch e {
    fail match e {
      Failure(failure) => failure
      NoAnswer(why) => unusable("the check couldn't be made: {why.problem}")
      tasks.StopReport(stop) => stopped(stop.reason)
    }
  }
}

fn stopped(reason: tasks.StopReason) -> Failure {
  if reason == :memory {
    return Failure { exit_code: 102, message: "there isn't enough memory" }
  }

  place = runtime.last_stop().map(stop => " at {stop.file}:{stop.line} {stop.message}") else ""
  Failure { exit_code: 101, message: "stopped: {reason}{place}" }
}

// Also returns the form of roll list that suits whoever saved the file.
fn read_orders(file: cli.File) -> (List<Order>, Form) {
  text = io.read_text(file.path()) catch e { fail unusable(e.unquoted()) }
  wanted = orders.parse(text) catch e { fail unusable("{file}: {e}") }
  (wanted, roll_list.form_for(orders.separator_of(text)))
}

const max_rolls = 20_000

fn check_size(wanted: [Order], press: Press) {
  claim succeeds == is_within_limit(wanted, press)

  if press.leader >= press.capacity {
    if wanted.all(order => order.stickers == 0 and order.spares == 0) { return }
    fail unusable("--leader must be less than --capacity, to leave room for a sticker")
  }

  rolls = rolls_needed(wanted, press)
  if rolls > max_rolls {
    limit = max_rolls.with_commas()
    fail unusable("the job needs at least {rolls.with_commas()} rolls, and the limit is {limit}")
  }
}

fn write_job(wanted: [Order], folder: cli.File, press: Press, form: Form) {
  check_size(wanted, press)
  job = make_job(wanted, press, form)
  _ = verify(job, wanted, press) catch Mismatch(e) {
    fail failed_check("nothing was written, since the job failed its check: {e}")
  }

  save_and_check(job, folder, () => check_job(wanted, folder, press))
}

fn check_job(wanted: [Order], folder: cli.File, press: Press) {
  (job, tallies) = load_checked_job(wanted, folder, press)
  for line in report_on(job, tallies) { Console.print(line) }
}

fn load_checked_job(wanted: [Order], folder: cli.File, press: Press) -> (Job, Map<Text, Tally>) {
  job = load(folder, :job)
  tallies = verify(job, wanted, press) catch Mismatch(e) {
    fail failed_check("don't print {folder}: {e}")
  }

  (job, tallies)
}

fn load(folder: cli.File, kind: Kind) -> Job {
  job_folder.load(folder.path(), kind) catch e {
    fail unusable("can't check {folder}: {e.unquoted()}")
  }
}

fn read_damages(named: RollOptions) -> List<Damage> {
  if named.rolls.is_empty() { fail unusable("--roll is needed (see --help)") }
  named.rolls.map(typed => damage.parse(typed.text())) catch e { fail unusable("{e}") }
}

// Checks the job, and returns what was left on its damaged rolls and the form of roll list to use.
fn read_remainders(
  file: cli.File,
  original: cli.File,
  given: PressOptions,
  named: RollOptions,
) -> (Sequences, Form) {
  claim if succeeds { were_left(result.0, file, original, given, named) }

  damages = read_damages(named)
  (wanted, form) = read_orders(file)
  (job, tallies) = load_checked_job(wanted, original, given.press())
  left = damage.remainders(job, tallies.keys(), damages) catch BadRoll(e) { fail unusable("{e}") }
  (left, form)
}

fn check_apart(folder: cli.File, original: cli.File) {
  would_disturb = job_folder.would_disturb(folder.path(), original.path()) catch e {
    fail unusable("can't write {folder}: {e.unquoted()}")
  }

  if would_disturb {
    fail unusable("can't write {folder}: that would change the job's files")
  }
}

fn write_reprint(left: Sequences, folder: cli.File, press: Press, form: Form) {
  reprint = make_reprint(left, press, form)
  _ = verify_reprint(reprint, left, press) catch Mismatch(e) {
    fail failed_check("nothing was written, since the reprint failed its check: {e}")
  }

  save_and_check(reprint, folder, () => check_reprint(left, folder, press))
}

// What's saved only stays if `check` succeeds.
fn save_and_check(
  take job: Job,
  folder: cli.File,
  check: concurrent fn() fails Failure | NoAnswer,
) {
  saved = job_folder.save(folder.path(), job) catch e { fail unusable("can't write {folder}: {e}") }
  {
    if not saved.is_finished {
      fail unusable("can't write {folder}: the disk failed in the last step")
    }

    contained(check)
  } catch failure {
    fail withdraw(saved, folder, failure)
  }
}

// Removes what a run saved before it failed, and adds to its message what became of that.
fn withdraw(saved: Saved, folder: cli.File, failure: Failure) -> Failure {
  problem = failure.message
  message = match job_folder.withdraw(saved) {
    :removed => "nothing was kept: {problem}"
    :rest_removed =>
      "nothing was kept, apart from any files that were moved out of {folder}: {problem}"
    :displaced => "{problem}, and this run's files weren't removed, "
      + "since {folder} has been moved, replaced or changed, so don't print them"
    :stuck(reason) => "{problem}, and it couldn't be removed: {reason}, "
      + "so it stays whole in {folder}: don't print it"
  }

  Failure { ..failure, message }
}

fn check_reprint(left: Sequences, folder: cli.File, press: Press) {
  reprint = load(folder, :reprint)
  tallies = verify_reprint(reprint, left, press) catch Mismatch(e) {
    fail failed_check("don't print {folder}: {e}")
  }

  // Console.print would end the program if it failed, with no chance to withdraw the reprint.
  io.write_stdout(report_on(reprint, tallies).join("\n") + "\n") catch e {
    fail unusable("can't print the report: {e.unquoted()}")
  }
}

fn report_on(job: Job, tallies: Map<Text, Tally>) -> List<Text> {
  tallies.map((line, tally) => "line {line}: {describe(tally)}")
    + ["{job.print_files.size.with_noun("print file")}: every roll unwinds in packing order"]
}

fn describe(tally: Tally) -> Text {
  stickers = tally.stickers.with_noun("sticker")
  "{stickers} and {tally.dividers.with_noun("divider")} on {tally.rolls.with_noun("roll")}"
}

fn run(command: Command) {
  claim if succeeds { folder_has_passed(command) }

  // A run that fails never just leaves what it has saved.
  claim if fails {
    after job_folder.save(_, _) returned saved {
      any job_folder.withdraw(withdrawn) returned _ { identical(withdrawn, saved) }
    }
  }

  match command {
    :write(file, folder, options) => {
      (wanted, form) = read_orders(file)
      write_job(wanted, folder, options.press(), form)
    }
    :check(file, folder, options) => {
      (wanted, _) = read_orders(file)
      check_job(wanted, folder, options.press())
    }
    :reprint(file, original, folder, options, named) => {
      (left, form) = read_remainders(file, original, options, named)
      check_apart(folder, original)
      write_reprint(left, folder, options.press(), form)
    }
    :check_reprint(file, original, folder, options, named) => {
      (left, _) = read_remainders(file, original, options, named)
      check_reprint(left, folder, options.press())
    }
  }
}

fn flush_report() {
  if Stdout.flush() is :failed(reason) {
    fail Failure { exit_code: 101, message: "can't print the report: {reason}" }
  }
}

fn main() -> u8 {
  // A command exits with 0 only if what it read from the folder has passed that same check.
  claim if result == 0 {
    any cli.read<Options>(_, _, _, _, _) returned options { folder_has_passed(options.command) }
  }

  options = cli.read<Options>("stickers") catch e { return cli.report(e) }
  errors = error_output.take_over()
  {
    contained(() => run(options.command))
    flush_report()
  } catch failure {
    errors.print("stickers: {system.unquoted_line(failure.message)}")
    return failure.exit_code
  }

  0
}
