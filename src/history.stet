// What a run has read and checked so far, for the claims in main.stet and commands.stet to use.
// None of this runs.
import cli
import io
import ./commands
import ./damage
import ./job { Job }
import ./job_folder
import ./options { Command, PressOptions, RollOptions }
import ./orders { Order }
import ./sequence { Sequences }
import ./unwind { verify, verify_reprint }

pub spec fn has_passed(job: Job, file: cli.File, given: PressOptions) -> Bool {
  any verify(checked, wanted, press) returned _ {
    identical(checked, job)
      and press.lanes == given.lanes
      and press.capacity == given.capacity
      and press.leader == given.leader
      and were_read(wanted, file)
  }
}

spec fn were_read(wanted: [Order], file: cli.File) -> Bool {
  any io.read_text(path, _) returned text {
    path == file.path()
      and any orders.parse(given) returned parsed { given == text and parsed == wanted }
  }
}

pub spec fn reprint_has_passed(
  reprint: Job,
  file: cli.File,
  original: cli.File,
  given: PressOptions,
  named: RollOptions,
) -> Bool {
  any verify_reprint(checked, left, press) returned _ {
    identical(checked, reprint)
      and press.lanes == given.lanes
      and press.capacity == given.capacity
      and press.leader == given.leader
      and were_left(left, file, original, given, named)
  }
}

// `left` is what was left on the named rolls, in a job that has passed its check.
pub spec fn were_left(
  left: Sequences,
  file: cli.File,
  original: cli.File,
  given: PressOptions,
  named: RollOptions,
) -> Bool {
  any damage.remainders(job, _, damages) returned found {
    identical(found, left)
      and was_loaded(job, original)
      and has_passed(job, file, given)
      and any commands.read_damages(typed) returned parsed {
        identical(typed, named) and parsed == damages
      }
  }
}

spec fn was_loaded(job: Job, folder: cli.File) -> Bool {
  any job_folder.load(path, _) returned loaded { path == folder.path() and identical(loaded, job) }
}

pub spec fn folder_has_passed(command: Command) -> Bool {
  match command {
    :write(file, folder, given) | :check(file, folder, given) => any job_folder.load(
      path, _,
    ) returned job {
      path == folder.path() and has_passed(job, file, given)
    }
    :reprint(file, original, folder, given, named)
      | :check_reprint(file, original, folder, given, named) => any job_folder.load(
        path, _,
      ) returned reprint {
        path == folder.path() and reprint_has_passed(reprint, file, original, given, named)
      }
  }
}
