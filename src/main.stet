// stickers write ORDERS FOLDER --lanes N --capacity N
// stickers check ORDERS FOLDER --lanes N --capacity N
import cli
import io
import system
import ./job { Job, make_job }
import ./job_folder
import ./labels { Lanes, Length }
import ./orders { Order }
import ./plan { Press }
import ./unwind { Mismatch, Tally, verify }

// Nothing is saved but a job that has passed its check.
claim before job_folder.save(_, saved) { verify(job: saved) returned _ }
claim never uses files except [files.read, job_folder.save]

// Arranges price stickers in lanes, so that each roll unwinds in its packing line's order.
data Options { command: Command }

type Command =
  // write a job to a new folder, and check it
  | write(orders: cli.File, folder: cli.File, PressOptions)
  | check(orders: cli.File, folder: cli.File, PressOptions)  // check a job that was written earlier

data PressOptions {
  lanes: Lanes,      // how many stickers are printed abreast
  capacity: Length,  // the most labels that fit on a roll
}

Options is cli.Cli { command as "COMMAND" }
PressOptions is cli.Cli { lanes as "--lanes N", capacity as "--capacity N" }

fn PressOptions.press(self) -> Press { Press { lanes: @lanes, capacity: @capacity } }

type Failure { exit_code: u8, message: Text }

fn failed_check(take message: Text) -> Failure { Failure { exit_code: 1, message } }
fn unusable(take message: Text) -> Failure { Failure { exit_code: 2, message } }

fn read_orders(file: cli.File) -> List<Order> {
  text = io.read_text(file.path()) catch e { fail unusable(e.unquoted()) }
  orders.parse(text) catch e { fail unusable("{file}: {e}") }
}

fn write_job(wanted: [Order], folder: cli.File, press: Press) {
  job = make_job(wanted, press)
  _ = verify(job, wanted, press) catch e {
    fail failed_check("nothing was written, since the job failed its check: {e}")
  }

  job_folder.save(folder.path(), job) catch e { fail unusable("can't write {folder}: {e}") }
}

fn check_job(wanted: [Order], folder: cli.File, press: Press) {
  job = job_folder.load(folder.path()) catch e {
    fail unusable("can't check {folder}: {e.unquoted()}")
  }

  tallies = verify(job, wanted, press) catch e { fail failed_check("don't print {folder}: {e}") }
  for line, tally in tallies { Console.print("line {line}: {describe(tally)}") }
  Console.print(
    "{job.print_files.size.with_noun("print file")}: every roll unwinds in packing order"
  )
}

fn describe(tally: Tally) -> Text {
  stickers = tally.stickers.with_noun("sticker")
  "{stickers} and {tally.dividers.with_noun("divider")} on {tally.rolls.with_noun("roll")}"
}

fn run(command: Command) {
  match command {
    :write(file, folder, options) => {
      wanted = read_orders(file)
      write_job(wanted, folder, options.press())
      check_job(wanted, folder, options.press())
    }
    :check(file, folder, options) => check_job(read_orders(file), folder, options.press())
  }
}

fn main() -> u8 {
  options = cli.read<Options>("stickers") catch e { return cli.report(e) }
  run(options.command) catch failure {
    return io.report(failure.exit_code, "stickers: {system.unquoted_line(failure.message)}")
  }

  0
}
