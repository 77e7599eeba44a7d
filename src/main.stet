// stickers write ORDERS FOLDER --lanes N --capacity N
// stickers check ORDERS FOLDER --lanes N --capacity N
// stickers reprint ORDERS JOB FOLDER --lanes N --capacity N --roll LINE:NUMBER[+USED]...
// stickers check-reprint ORDERS JOB FOLDER --lanes N --capacity N --roll LINE:NUMBER[+USED]...
//
// Each also takes --leader N.
import cli
import system
import ./commands
import ./error_output
import ./failure { contained }
import ./history { folder_has_passed, has_passed, reprint_has_passed }
import ./job { make_job }
import ./job_folder
import ./old_module { OldModule }
import ./options { Options }
import ./print_file
import ./report
import ./size_limit { is_within_limit }

// Only `write` and `reprint` save, to the folder that they were given, and only what has passed its
// check against the order file, the press and any job and rolls that the command line names.
claim before job_folder.save(path, saved) {
  any cli.read<Options>(_, _, _, _, _) returned options {
    match options.command {
      :write(file, folder, given) => path == folder.path() and has_passed(saved, file, given)
      :reprint(file, original, folder, given, named) => path == folder.path()
        and reprint_has_passed(saved, file, original, given, named)
        and any job_folder.would_disturb(to, from) returned false {
          to == path and from == original.path()
        }
      :check(_, _, _) | :check_reprint(_, _, _, _, _) => false
    }
  }
}

// Nothing is ever withdrawn but what this run has just saved, from the folder that it saved it to.
claim before job_folder.withdraw(withdrawn) {
  any job_folder.save(to, _) returned saved { identical(saved, withdrawn) and to == saved.folder }
}

claim never uses files except [files.read, job_folder.save, job_folder.withdraw]

// The decoder is only called where its dying is contained.
claim never uses OldModule except [print_file.decode]

// A job is made in memory, so none is even begun if it needs too many rolls.
claim before make_job(wanted, press, _) { is_within_limit(wanted, press) }

fn main() -> u8 {
  // A command exits with 0 only if what it read from the folder has passed that same check.
  claim if result == 0 {
    any cli.read<Options>(_, _, _, _, _) returned options { folder_has_passed(options.command) }
  }

  options = cli.read<Options>("stickers") catch e { return cli.report(e) }
  errors = error_output.take_over()
  {
    // The runtime can no longer report a panic or a lack of memory, so the program has to.
    contained(() => commands.run(options.command))
    report.flush()
  } catch failure {
    errors.print("stickers: {system.unquoted_line(failure.message)}")
    return failure.exit_code
  }

  0
}
