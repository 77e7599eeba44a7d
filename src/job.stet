// Turns the orders into a job: its print files and its roll list.
import ./labels { Label }
import ./layout { lay_out }
import ./orders { Order }
import ./plan { Press }
import ./print_file
import ./roll_list { Entry }
import ./rolls { Roll, cut_rolls, label_count }
import ./sequence { packing_sequence }

pub const print_file_suffix = ".lrn"

// The print files are by name, in the order that they're printed.
pub data Job { print_files: Map<Text, List<u8>>, roll_list: Text }

pub fn make_job(orders: [Order], press: Press) -> Job {
  by_line = orders.group_by(order => order.line)
  lines = by_line.keys()
  runs = cut_rolls(by_line.map((_, own) => packing_sequence(own)), press)

  var roll_counts = List.filled(lines.size, 0), rolls_listed = List.filled(lines.size, 0)
  for run in runs {
    for roll in run { roll_counts[roll.line] += 1 }
  }

  var print_files = Map<Text, List<u8>>(), entries = List<Entry>()
  for run_index, run in runs {
    file = print_file_name(run_index + 1, runs.size)
    sheet = lay_out(run, press.lanes)
    print_files[file] = print_file.encode(sheet)
    length = sheet.rows.sum(row => Int(row.repeat))
    for lane, roll in run {
      rolls_listed[roll.line] += 1
      ids = roll.stretches.filter_map(stretch => order_of(stretch.label))
      labels = label_count(roll.stretches)
      dividers = roll.stretches.count(stretch => stretch.label is :divider)
      entries.push(Entry {
        file,
        lane: lane + 1,
        line: lines[roll.line],
        roll: rolls_listed[roll.line],
        of: roll_counts[roll.line],
        stickers: labels - dividers,
        dividers,
        blanks: length - labels,
        first_order: ids.first() else "",
        last_order: ids.last() else "",
      })
    }
  }

  Job { print_files, roll_list: roll_list.encode(entries) }
}

// All of a job's names are equally long, so that they sort in the order of printing.
fn print_file_name(number: Int, count: Int) -> Text {
  "run-{number.zero_pad(max(3, "{count}".size))}{print_file_suffix}"
}

fn order_of(label: Label) -> Text? {
  if label is :sticker(sticker) { sticker.order } else { none }
}
