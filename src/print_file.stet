// The new writer of print files, and the old decoder's reading of one. legacy/lanerun.h has the
// format.
import crc
import tasks
import ./labels { Label, Lanes, Length, Price, Row, Sheet, Sticker }
import ./old_module { OldModule, Refused, StoredRun, StoredSticker }

const blank_code = 0
const divider_code = 1
const first_sticker_code = 2

// The file lists the sheet's stickers in the order that they're first printed.
pub fn encode(sheet: Sheet) -> List<u8> {
  var codes = Map<Sticker, Int>(), rows = List<u8>()
  for row in sheet.rows {
    rows.put_le32(u32(row.repeat))
    for label in row.labels {
      code = match label {
        :blank => blank_code
        :divider => divider_code
        :sticker(sticker) => codes.get_or_insert(sticker.value, first_sticker_code + codes.size)
      }

      rows.put_le32(u32(code))
    }
  }

  var file = concat(["LRN1", [u8(sheet.lanes)]])
  file.put_le32(u32(codes.size))
  for sticker, _ in codes { put_sticker(edit file, sticker) }
  file.put_le32(u32(sheet.rows.size))
  file.append(rows)
  file.put_le32(crc.crc32(0, file))
  file
}

fn put_sticker(edit file: List<u8>, sticker: Sticker) {
  put_text(edit file, sticker.order)
  put_text(edit file, sticker.supermarket)
  put_text(edit file, sticker.product)
  put_text(edit file, sticker.price.currency)
  file.put_le32(sticker.price.cents)
}

fn put_text(edit file: List<u8>, text: Str) {
  file.put_le32(u32(text.size))
  file.extend(text)
}

// Why the decoder couldn't say whether a file is damaged.
pub table NoAnswer | problem: Str {
  died             | "the decoder died or couldn't start"
  out_of_memory    | "the decoder ran out of memory"
}

// Fails with `Refused` if the file is damaged.
pub fn decode(file: [u8]) -> Sheet {
  run = run_decoder(file)
  var by_code: List<Label> = [:blank, :divider]
  for stored in run.stickers { by_code.push(:sticker(Frozen.of(read_sticker(stored)))) }

  // The old decoder has refused any file with no lanes, a repeat of 0 or an unknown code.
  Sheet {
    lanes: Lanes(run.lanes),
    rows: run.rows.map(row => Row {
      repeat: Length(row.repeat),
      labels: row.codes.map(code => by_code[code]),
    }),
  }
}

// A call panics if the decoder's process dies or can't start.
fn run_decoder(file: [u8]) -> StoredRun {
  tasks.isolated(() => OldModule.decode(file)) catch e {
    match e {
      Refused(refused) if refused.reason == "out of memory" => fail NoAnswer.out_of_memory
      Refused(refused) => fail refused
      tasks.StopReport(stop) if stop.reason == :memory => fail NoAnswer.out_of_memory
      tasks.StopReport(_) => fail NoAnswer.died
    }
  }
}

fn read_sticker(stored: StoredSticker) -> Sticker {
  Sticker {
    order: read_text(stored.order),
    supermarket: read_text(stored.supermarket),
    product: read_text(stored.product),
    price: Price { currency: read_text(stored.currency), cents: stored.cents },
  }
}

fn read_text(bytes: [u8]) -> Text {
  bytes.utf8() else fail Refused { reason: "a sticker's text isn't UTF-8" }
}
