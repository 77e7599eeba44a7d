// stickers write ORDERS FOLDER --lanes N --capacity N
// stickers check ORDERS FOLDER --lanes N --capacity N
import cli
import io
import system
import ./job { Job, make_job, rolls_needed }
import ./job_folder
import ./labels { Lanes, Length }
import ./orders { Order }
import ./plan { Press }
import ./roll_list { Form }
import ./rules { fewest_rolls }
import ./unwind { Mismatch, Tally, verify }

// Only `write` saves, to the folder that it was given, and only a job that has passed its check
// against the order file and the press that the command line names.
claim before job_folder.save(path, saved) {
  any cli.read<Options>(_, _, _, _, _) returned options {
    options.command is :write(file, folder, given)
      and path == folder.path()
      and has_passed(saved, file, given)
  }
}

claim never uses files except [files.read, job_folder.save]

// A job is made in memory, so none is even begun if it needs too many rolls.
claim before make_job(wanted, press, _) { fewest_rolls(wanted, press) <= 20_000 }

spec fn has_passed(job: Job, file: cli.File, given: PressOptions) -> Bool {
  any verify(checked, wanted, press) returned _ {
    identical(checked, job)
      and press.lanes == given.lanes
      and press.capacity == given.capacity
      and were_read(wanted, file)
  }
}

spec fn were_read(wanted: [Order], file: cli.File) -> Bool {
  any io.read_text(path, _) returned text {
    path == file.path()
      and any orders.parse(given) returned parsed { given == text and parsed == wanted }
  }
}

spec fn folder_has_passed(command: Command) -> Bool {
  match command {
    :write(file, folder, given) | :check(file, folder, given) => any job_folder.load(
      path, _,
    ) returned job {
      path == folder.path() and has_passed(job, file, given)
    }
  }
}

// Arranges price stickers in lanes, so that each roll unwinds in its packing line's order.
data Options { command: Command }

type Command =
  // write a job to a new folder, and check it
  | write(orders: cli.File, folder: cli.File, PressOptions)
  | check(orders: cli.File, folder: cli.File, PressOptions)  // check a job that was written earlier

data PressOptions {
  lanes: Lanes,      // how many stickers are printed abreast
  capacity: Length,  // the most labels that fit on a roll
}

Options is cli.Cli { command as "COMMAND" }
PressOptions is cli.Cli { lanes as "--lanes N", capacity as "--capacity N" }

fn PressOptions.press(self) -> Press { Press { lanes: @lanes, capacity: @capacity } }

type Failure { exit_code: u8, message: Text }

fn failed_check(take message: Text) -> Failure { Failure { exit_code: 1, message } }
fn unusable(take message: Text) -> Failure { Failure { exit_code: 2, message } }

// Also returns the form of roll list that suits whoever saved the file.
fn read_orders(file: cli.File) -> (List<Order>, Form) {
  text = io.read_text(file.path()) catch e { fail unusable(e.unquoted()) }
  wanted = orders.parse(text) catch e { fail unusable("{file}: {e}") }
  (wanted, roll_list.form_for(orders.separator_of(text)))
}

const max_rolls = 20_000

fn check_size(wanted: [Order], press: Press) {
  claim fails == (fewest_rolls(wanted, press) > 20_000)

  rolls = rolls_needed(wanted, press)
  if rolls > max_rolls {
    limit = max_rolls.with_commas()
    fail unusable("the job needs at least {rolls.with_commas()} rolls, and the limit is {limit}")
  }
}

fn write_job(wanted: [Order], folder: cli.File, press: Press, form: Form) {
  check_size(wanted, press)
  job = make_job(wanted, press, form)
  _ = verify(job, wanted, press) catch e {
    fail failed_check("nothing was written, since the job failed its check: {e}")
  }

  job_folder.save(folder.path(), job) catch e { fail unusable("can't write {folder}: {e}") }
}

fn check_job(wanted: [Order], folder: cli.File, press: Press) {
  job = job_folder.load(folder.path(), :job) catch e {
    fail unusable("can't check {folder}: {e.unquoted()}")
  }

  tallies = verify(job, wanted, press) catch e { fail failed_check("don't print {folder}: {e}") }
  for line, tally in tallies { Console.print("line {line}: {describe(tally)}") }
  Console.print(
    "{job.print_files.size.with_noun("print file")}: every roll unwinds in packing order"
  )
}

fn describe(tally: Tally) -> Text {
  stickers = tally.stickers.with_noun("sticker")
  "{stickers} and {tally.dividers.with_noun("divider")} on {tally.rolls.with_noun("roll")}"
}

fn run(command: Command) {
  match command {
    :write(file, folder, options) => {
      (wanted, form) = read_orders(file)
      write_job(wanted, folder, options.press(), form)
      check_job(wanted, folder, options.press())
    }
    :check(file, folder, options) => {
      (wanted, _) = read_orders(file)
      check_job(wanted, folder, options.press())
    }
  }
}

fn main() -> u8 {
  // Either command exits with 0 only if what it read from the folder has passed that same check.
  claim if result == 0 {
    any cli.read<Options>(_, _, _, _, _) returned options { folder_has_passed(options.command) }
  }

  options = cli.read<Options>("stickers") catch e { return cli.report(e) }
  run(options.command) catch failure {
    return io.report(failure.exit_code, "stickers: {system.unquoted_line(failure.message)}")
  }

  0
}
