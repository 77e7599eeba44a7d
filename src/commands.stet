// What each command does. A job and a reprint take the same steps, from different demands.
import cli
import io
import ./damage { BadRoll, Damage }
import ./failure { Failure, contained, failed_check, unusable }
import ./history { folder_has_passed, were_left }
import ./job { Job, make_job, make_reprint }
import ./job_folder { Withdrawal }
import ./options { Command, PressOptions, RollOptions }
import ./orders { Order }
import ./plan { Press }
import ./report
import ./roll_list { Form, Kind }
import ./sequence { Sequences }
import ./size_limit { check_size }
import ./unwind { Mismatch, Tallies, verify, verify_reprint }

pub fn run(command: Command) {
  claim if succeeds { folder_has_passed(command) }

  // A run that fails never just leaves what it has saved.
  claim if fails {
    after job_folder.save(_, _) returned saved {
      any job_folder.withdraw(withdrawn) returned _ { identical(withdrawn, saved) }
    }
  }

  match command {
    :write(file, folder, options) => {
      (wanted, form) = read_orders(file)
      write(folder, :orders(wanted), options.press(), form)
    }
    :check(file, folder, options) => {
      (wanted, _) = read_orders(file)
      check_and_report(folder, :orders(wanted), options.press())
    }
    :reprint(file, original, folder, options, named) => {
      (left, form) = read_remainders(file, original, options, named)
      check_apart(folder, original)
      write(folder, :remainders(left), options.press(), form)
    }
    :check_reprint(file, original, folder, options, named) => {
      (left, _) = read_remainders(file, original, options, named)
      check_and_report(folder, :remainders(left), options.press())
    }
  }
}

// What the rolls have to give: a job's orders, or what was left on a reprint's damaged rolls.
type Demand = orders(List<Order>) | remainders(Sequences)

fn Demand.kind(self) -> Kind {
  match self {
    :orders(_) => :job
    :remainders(_) => :reprint
  }
}

fn Demand.make(self, press: Press, form: Form) -> Job {
  match self {
    :orders(wanted) => {
      check_size(wanted, press)
      make_job(wanted, press, form)
    }
    :remainders(left) => make_reprint(left, press, form)
  }
}

fn Demand.check(self, job: Job, press: Press) -> Tallies {
  match self {
    :orders(wanted) => verify(job, wanted, press)
    :remainders(left) => verify_reprint(job, left, press)
  }
}

// The first check keeps a bad job off the disk, and the second reads back what was saved.
fn write(folder: cli.File, demand: Demand, press: Press, form: Form) {
  job = demand.make(press, form)
  _ = demand.check(job, press) catch Mismatch(e) {
    fail failed_check("nothing was written, since the {job.kind.name} failed its check: {e}")
  }

  saved = job_folder.save(folder.path(), job) catch e { fail unusable("can't write {folder}: {e}") }
  {
    if not saved.is_finished {
      fail unusable("can't write {folder}: the disk failed in the last step")
    }

    // main contains the whole run too, but a panic or a lack of memory would go straight there,
    // past this `catch`, and leave an unchecked job for the press.
    contained(() => check_and_report(folder, demand, press))
  } catch failure {
    withdrawal = job_folder.withdraw(saved)
    fail Failure { ..failure, message: describe_withdrawal(withdrawal, folder, failure.message) }
  }
}

// Adds to a run's `problem` what became of the files that it had saved.
fn describe_withdrawal(withdrawal: Withdrawal, folder: cli.File, problem: Str) -> Text {
  match withdrawal {
    :removed => "nothing was kept: {problem}"
    :rest_removed =>
      "nothing was kept, apart from any files that were moved out of {folder}: {problem}"
    :left(:displaced) => "{problem}, and this run's files weren't removed, "
      + "since {folder} has been moved, replaced or changed, so don't print them"
    :left(:stuck(reason)) => "{problem}, and it couldn't be removed: {reason}, "
      + "so it stays whole in {folder}: don't print it"
  }
}

fn check_and_report(folder: cli.File, demand: Demand, press: Press) {
  (job, tallies) = load_checked(folder, demand, press)
  report.print(job, tallies)
}

fn load_checked(folder: cli.File, demand: Demand, press: Press) -> (Job, Tallies) {
  job = job_folder.load(folder.path(), demand.kind()) catch e {
    fail unusable("can't check {folder}: {e.unquoted()}")
  }

  tallies = demand.check(job, press) catch Mismatch(e) {
    fail failed_check("don't print {folder}: {e}")
  }

  (job, tallies)
}

// Also returns the form of roll list that suits whoever saved the file.
fn read_orders(file: cli.File) -> (List<Order>, Form) {
  text = io.read_text(file.path()) catch e { fail unusable(e.unquoted()) }
  wanted = orders.parse(text) catch e { fail unusable("{file}: {e}") }
  (wanted, roll_list.form_for(orders.separator_of(text)))
}

// Checks the job, and returns what was left on its damaged rolls and the form of roll list to use.
fn read_remainders(
  file: cli.File,
  original: cli.File,
  given: PressOptions,
  named: RollOptions,
) -> (Sequences, Form) {
  claim if succeeds { were_left(result.0, file, original, given, named) }

  damages = read_damages(named)
  (wanted, form) = read_orders(file)
  (job, tallies) = load_checked(original, :orders(wanted), given.press())
  lines = tallies.map((to, _) => to.line)
  left = damage.remainders(job, lines, damages) catch BadRoll(e) { fail unusable("{e}") }
  (left, form)
}

fn read_damages(named: RollOptions) -> List<Damage> {
  if named.rolls.is_empty() { fail unusable("--roll is needed (see --help)") }
  named.rolls.map(typed => damage.parse(typed.text())) catch e { fail unusable("{e}") }
}

fn check_apart(folder: cli.File, original: cli.File) {
  would_disturb = job_folder.would_disturb(folder.path(), original.path()) catch e {
    fail unusable("can't write {folder}: {e.unquoted()}")
  }

  if would_disturb {
    fail unusable("can't write {folder}: that would change the job's files")
  }
}
