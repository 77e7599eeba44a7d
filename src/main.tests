// The tests of whole commands are in scenes/, a file for each subject. They run the real main, and
// the real C decoder, on a simulated machine. Here are the commands and the jobs that they share.
import server/scenarios { CommandResult, read_file, read_file_bytes, run_command, write_file }
import ./job { Job }
import ./labels { Sticker }
import ./orders { Order }
import ./plan { Press }
import ./roll_list { Kind }
import ./samples { Drawn }

// The four command lines. By default, the first two suit `with_tool`, and the others `with_job`.
pub fn write(press: Str = sample_press, folder: Str = "job") -> Text {
  "write orders.csv {folder} {press}"
}

pub fn check(press: Str = sample_press, folder: Str = "job") -> Text {
  "check orders.csv {folder} {press}"
}

pub fn reprint(
  rolls: Str = torn_rolls,
  folder: Str = "torn",
  press: Str = week_press,
  job: Str = "job",
) -> Text {
  "reprint orders.csv {job} {folder} {press} {rolls}"
}

pub fn check_reprint(
  rolls: Str = torn_rolls,
  folder: Str = "torn",
  press: Str = week_press,
) -> Text {
  "check-{reprint(rolls, folder, press)}"
}

pub fn refusal(exit_code: u8, message: Str) -> CommandResult {
  CommandResult { exit_code, stderr: "stickers: {message}\n" }
}

pub const header = "order,line,supermarket,product,currency,price,stickers,spares\n"

pub const sample = """
  order,line,supermarket,product,currency,price,stickers,spares
  a,north,Spar,Roses,EUR,4.99,4,1
  c,south,Tesco,Tulips,GBP,3.50,3,0
  b,north,Spar,Freesias,EUR,2.99,2,0
  """

const sample_press = "--lanes 2 --capacity 4"
pub const other_press = "--lanes 3 --capacity 9"

pub const sample_report = """
  line north: 7 stickers and 1 divider on 3 rolls
  line south: 3 stickers and 0 dividers on 1 roll
  2 print files: every roll unwinds in packing order

  """

pub fn with_tool(scene: fn()) {
  scenarios.run(main, autostart: false, files: [("orders.csv", sample)], scene)
}

pub const week = """
  order,line,supermarket,product,currency,price,stickers,spares
  AH-101,north,Albert Heijn,Roses,EUR,4.99,1200,12
  TE-550,south,Tesco,Tulips,GBP,3.50,900,10
  AH-102,north,Albert Heijn,Freesias,EUR,4.99,300,3
  ED-731,north,Edeka,Spring mix,EUR,7.49,1500,15
  TE-551,south,Tesco,Lilies,GBP,6.00,450,5
  LI-208,west,Lidl,Tulips,EUR,2.99,600,6
  """

pub const week_press = "--lanes 4 --capacity 1000"

pub const week_report = """
  line north: 3,030 stickers and 1 divider on 5 rolls
  line south: 1,365 stickers and 1 divider on 2 rolls
  line west: 606 stickers and 0 dividers on 1 roll
  2 print files: every roll unwinds in packing order

  """

pub const torn_rolls = "--roll west:1+600 --roll North:3+149"

pub const torn_report = """
  line north, roll 3: 533 stickers and 1 divider on 3 rolls
  line west, roll 1: 6 stickers and 0 dividers on 1 roll
  1 print file: every roll unwinds in packing order

  """

pub const torn_list = """
  file,lane,line,replaces,roll,of,stickers,dividers,blanks,first_order,last_order
  reprint-001.lrn,1,north,3,1,3,177,1,0,ED-731,ED-731
  reprint-001.lrn,2,north,3,2,3,178,0,0,ED-731,ED-731
  reprint-001.lrn,3,north,3,3,3,178,0,0,ED-731,ED-731
  reprint-001.lrn,4,west,1,1,1,6,0,172,LI-208,LI-208

  """

pub fn with_job(scene: fn(), order_file: Str = week, options: Str = "") {
  with_tool(() => {
    write_file("orders.csv", order_file)
    expect run_command(write("{week_press} {options}")) == CommandResult { stdout: week_report }

    scene()
  })
}

const mixed_orders = """
  order|line|supermarket|product|currency|price|stickers|spares
  A1|north|Spar|Roses|EUR|4.99|5|1
  A2|north|Spar|Lilies|EUR|6.00|0|0
  A3|north|Lidl|Tulips|eur|4,99|3|0
  A4|north|Tesco|Roses|GBP|4.99|2|0

  """

pub const one_lane = "--lanes 1 --capacity 100"

pub const mixed_report = """
  line north: 11 stickers and 1 divider on 1 roll
  1 print file: every roll unwinds in packing order

  """

// Only the change of currency gets a divider.
pub fn with_mixed_job(scene: fn()) {
  with_tool(() => {
    write_file("orders.csv", mixed_orders)
    expect run_command(write(one_lane)) == CommandResult { stdout: mixed_report }
    scene()
  })
}

pub type Orders = List<Drawn> where it.size <= 8

pub fn order_file_of(wanted: [Order]) -> Text {
  var text: Text = header
  for order in wanted {
    Sticker { order: id, supermarket, product, price } = order.sticker
    amount = "{price.cents / 100}.{(price.cents % 100).zero_pad(2)}"
    text.add("{id},{order.line},{supermarket},{product},{price.currency},{amount},")
    text.add("{order.stickers},{order.spares}\n")
  }

  text
}

pub fn options_for(press: Press) -> Text {
  leader = if press.leader == 0 { "" } else { " --leader {press.leader}" }
  "--lanes {press.lanes} --capacity {press.capacity}{leader}"
}

pub fn saved_files(folder: Str, prefix: Str, list: Str, kind: Kind) -> Job {
  var print_files = Map<Text, List<u8>>()
  loop {
    name = "{prefix}-{(print_files.size + 1).zero_pad(3)}.lrn"
    print_files[name] = read_file_bytes("{folder}/{name}") else break
  }

  Job { print_files, roll_list: read_file("{folder}/{list}") else panic("it has a list"), kind }
}

pub fn saved_job() -> Job { saved_files("job", "run", "rolls.csv", :job) }
