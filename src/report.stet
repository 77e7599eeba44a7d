// The report on a job or a reprint that has passed its check.
import io
import system { Stdout }
import ./failure { Failure, unusable }
import ./job { Job }
import ./unwind { Tallies, Tally }

// A job is kept if its report is lost, and a reprint isn't, so each needs its own way of printing.
pub fn print(job: Job, tallies: Tallies) {
  lines = lines_of(job, tallies)
  match job.kind {
    // This never fails. A closed pipe ends the program at once, and `flush` finds any other loss.
    :job => for line in lines { Console.print(line) }

    // This fails for any loss, while the reprint can still be withdrawn.
    :reprint => io.write_stdout(lines.join("\n") + "\n") catch e {
      fail unusable("can't print the report: {e.unquoted()}")
    }
  }
}

// Fails if a job's report was lost, as on a full disk. The runtime would also exit with 101, but
// can't say why once error_output.stet has taken standard error. Call this after the command has
// ended, so that its failure withdraws nothing.
pub fn flush() {
  if Stdout.flush() is :failed(reason) {
    fail Failure { exit_code: 101, message: "can't print the report: {reason}" }
  }
}

fn lines_of(job: Job, tallies: Tallies) -> List<Text> {
  tallies.map((to, tally) => "line {to}: {describe(tally)}")
    + ["{job.print_files.size.with_noun("print file")}: every roll unwinds in packing order"]
}

fn describe(tally: Tally) -> Text {
  stickers = tally.stickers.with_noun("sticker")
  "{stickers} and {tally.dividers.with_noun("divider")} on {tally.rolls.with_noun("roll")}"
}
