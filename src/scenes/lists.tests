// The forms of both lists, and the names in them that a spreadsheet would change.
import csv
import server/scenarios { CommandResult, read_file, read_file_bytes, run_command, write_file }
import ../main {
  check, check_reprint, header, refusal, reprint, torn_list, torn_report, week, with_job, with_tool,
  write,
}

const dutch_header = "order;line;supermarket;product;currency;price;stickers;spares\n"
const dutch_list_header = "file;lane;line;roll;of;stickers;dividers;blanks;first_order;last_order\n"

test "orders with semicolons get a roll list that suits a Dutch Excel" with scenarios {
  with_tool(() => {
    rows = "A1;Café;Spar;Roses;EUR;4,99;100;2\nA2;Cafe;Spar;Tulips;EUR;2,99;50;1\n"
    write_file("orders.csv", dutch_header + rows)
    expect run_command(write("--lanes 2 --capacity 1000")) == CommandResult {
      stdout: "line Café: 102 stickers and 0 dividers on 1 roll\n"
        + "line Cafe: 51 stickers and 0 dividers on 1 roll\n"
        + "1 print file: every roll unwinds in packing order\n",
    }

    expect read_file_bytes("job/rolls.csv") == concat([
      "\u{feff}{dutch_list_header}",
      "run-001.lrn;1;Café;1;1;102;0;0;A1;A1\n",
      "run-001.lrn;2;Cafe;1;1;51;0;51;A2;A2\n",
    ])
  })
}

test "a roll list with semicolons passes against orders with commas" with scenarios {
  with_tool(() => {
    write_file("orders.csv", "{header}A1,north,Spar,Roses,EUR,4.99,0,0\n")
    write_file("job/rolls.csv", "\u{feff}{dutch_list_header}")
    expect run_command(check("--lanes 2 --capacity 10")) == CommandResult {
      stdout: "line north: 0 stickers and 0 dividers on 0 rolls\n"
        + "0 print files: every roll unwinds in packing order\n",
    }
  })
}

table Piece | text: Str {
  letter    | "a"
  accent    | "é"
  semicolon | ";"
  comma     | ","
  bar       | "|"
  quote     | "\""
}

table Separator | text: Str {
  commas        | ","
  semicolons    | ";"
  tabs          | "\t"
  bars          | "|"
}

fn all_quoted(rows: [List<Text>], separator: Str) -> Text {
  lines = rows.map(row => row.map(cell => "\"{cell.replace("\"", "\"\"")}\"").join(separator))
  lines.join("\r\n")
}

test "the roll list follows the order file's separator, and passes in any form" (
  pieces: List<Piece>,
  separator: Separator,
) with scenarios {
  name = "n" + pieces.map(piece => piece.text).join("")
  order_rows: List<List<Text>> = [
    header.trim().split(',').map(cell => "{cell}"),
    [name, name, "Spar", "Roses", "EUR", "4.99", "3", "1"],
  ]

  listed: List<List<Text>> = [
    dutch_list_header.trim().split(';').map(cell => "{cell}"),
    ["run-001.lrn", "1", name, "1", "1", "4", "0", "0", name, name],
  ]

  passed = CommandResult {
    stdout: "line {name}: 4 stickers and 0 dividers on 1 roll\n"
      + "1 print file: every roll unwinds in packing order\n",
  }

  with_tool(() => {
    write_file("orders.csv", all_quoted(order_rows, separator.text))
    expect run_command(write("--lanes 1 --capacity 4")) == passed
    list = read_file_bytes("job/rolls.csv")?.utf8() else panic("every job has a roll list")
    is_dutch = separator == :semicolons
    expect list.starts_with(if is_dutch { "\u{feff}file;" } else { "file," })
    expect csv.rows(list, if is_dutch { ';' } else { ',' }) == listed

    for start in ["", "\u{feff}"] {
      for saved_with in [",", ";"] {
        write_file("job/rolls.csv", start + all_quoted(listed, saved_with))
        expect run_command(check("--lanes 1 --capacity 4")) == passed
      }
    }
  })
}

test "a reprint's list follows the order file's separator, and passes in either form"
    with scenarios {
  with_job(() => {
    expect run_command(reprint()) == CommandResult { stdout: torn_report }
    expect read_file_bytes("torn/reprint.csv") == concat(["\u{feff}", torn_list.replace(",", ";")])
    expect run_command(check_reprint()) == CommandResult { stdout: torn_report }
    write_file("torn/reprint.csv", torn_list)
    expect run_command(check_reprint()) == CommandResult { stdout: torn_report }
  }, week.replace(",", ";"))
}

const dated_orders = """
  order,line,supermarket,product,currency,price,stickers,spares
  MAR12,north,Spar,Roses,EUR,4.99,10,0
  12 mei,mrt-1,Jumbo,Lilies,EUR,6.00,8,2
  SEP-2,north,Spar,Tulips,EUR,2.99,5,0
  MARKT12,west,Lidl,Tulips,EUR,2.99,3,0
  AH-101,west,Albert Heijn,Roses,EUR,2.99,4,0
  """

const dated_list = """
  file,lane,line,roll,of,stickers,dividers,blanks,first_order,last_order
  run-001.lrn,1,north,1,1,15,1,0,'MAR12,'SEP-2
  run-001.lrn,2,'mrt-1,1,1,10,0,6,'12 mei,'12 mei
  run-001.lrn,3,west,1,1,7,0,9,MARKT12,AH-101

  """

const dated_reprint_list = """
  file,lane,line,replaces,roll,of,stickers,dividers,blanks,first_order,last_order
  reprint-001.lrn,1,'mrt-1,1,1,3,2,0,0,'12 mei,'12 mei
  reprint-001.lrn,2,'mrt-1,1,2,3,2,0,0,'12 mei,'12 mei
  reprint-001.lrn,3,'mrt-1,1,3,3,2,0,0,'12 mei,'12 mei

  """

const dated_report = """
  line north: 15 stickers and 1 divider on 1 roll
  line mrt-1: 10 stickers and 0 dividers on 1 roll
  line west: 7 stickers and 0 dividers on 1 roll
  1 print file: every roll unwinds in packing order

  """

const dated_reprint_report = """
  line mrt-1, roll 1: 6 stickers and 0 dividers on 3 rolls
  1 print file: every roll unwinds in packing order

  """

const dated_press = "--lanes 3 --capacity 100"
const dated_roll = "--roll mrt-1:1+4"

fn with_dated_job(scene: fn()) {
  with_tool(() => {
    write_file("orders.csv", dated_orders)
    expect run_command(write(dated_press)) == CommandResult { stdout: dated_report }
    expect run_command(reprint(dated_roll, press: dated_press))
      == CommandResult { stdout: dated_reprint_report }
    scene()
  })
}

test "both lists mark the names that would turn into dates" with scenarios {
  with_dated_job(() => {
    expect read_file("job/rolls.csv")?.replace("\"", "") == dated_list
    expect read_file("torn/reprint.csv")?.replace("\"", "") == dated_reprint_list
  })
}

test "both checks accept such names marked or unmarked" with scenarios {
  mark = each("'", "")
  with_dated_job(() => {
    write_file("job/rolls.csv", dated_list.replace("'", mark))
    write_file("torn/reprint.csv", dated_reprint_list.replace("'", mark))
    expect run_command(check_reprint(dated_roll, press: dated_press))
      == CommandResult { stdout: dated_reprint_report }

    expect run_command(write(dated_press)) == refusal(2, "can't write job: it already exists")
    expect run_command(check(dated_press)) == CommandResult { stdout: dated_report }
  })
}

test "a name that has turned into a date fails the check, as does a Mac's stray file"
    with scenarios {
  (file, contents, place) = each(
    ("job/rolls.csv", dated_list.replace("'MAR12", "Mar-12"), "run-001.lrn, lane 1"),
    ("job/._run-001.lrn", "Mac OS X", "._run-001.lrn"),
  )

  with_dated_job(() => {
    write_file(file, contents)
    outcome = run_command(check(dated_press))
    expect outcome.exit_code == 1 and outcome.stdout == ""
    expect outcome.stderr.starts_with("stickers: don't print job: {place}: ")
  })
}
