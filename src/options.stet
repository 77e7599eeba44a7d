// The command line. The comments on these types and their fields are the text of `--help`.
import cli
import ./labels { Lanes, Leader, Length }
import ./plan { Press }

// Arranges price stickers in lanes, so that each roll unwinds in its packing line's order.
pub data Options { command: Command }

pub type Command =
  // write a job to a new folder, and check it
  | write(orders: cli.File, folder: cli.File, PressOptions)
  | check(orders: cli.File, folder: cli.File, PressOptions)  // check a job that was written earlier
  // write replacements for a job's damaged rolls to a new folder, and check them
  | reprint(orders: cli.File, job: cli.File, folder: cli.File, PressOptions, RollOptions)
  // check a reprint that was written earlier
  | check_reprint(orders: cli.File, job: cli.File, folder: cli.File, PressOptions, RollOptions)

pub data PressOptions {
  lanes: Lanes,        // how many stickers are printed abreast
  capacity: Length,    // the most labels that fit on a roll, counting its leader
  leader: Leader = 0,  // how many blanks each roll begins with
}

pub data RollOptions {
  rolls: List<cli.AnyText>,  // a damaged roll: LINE:NUMBER, or LINE:NUMBER+USED if labels were used
}

pub Options is cli.Cli { command as "COMMAND" }

PressOptions is cli.Cli {
  lanes as "--lanes N", capacity as "--capacity N", leader as "--leader N"
}

RollOptions is cli.Cli { rolls as "--roll ROLL" }

pub fn PressOptions.press(self) -> Press {
  Press { lanes: @lanes, capacity: @capacity, leader: @leader }
}
