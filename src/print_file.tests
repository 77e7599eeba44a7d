fn stored(sticker: Sticker) -> StoredSticker {
  StoredSticker {
    order: copy sticker.order.bytes,
    supermarket: copy sticker.supermarket.bytes,
    product: copy sticker.product.bytes,
    currency: copy sticker.price.currency.bytes,
    cents: sticker.price.cents,
  }
}

// Gives the old writer every row in full, as it expects.
fn encode_the_old_way(sheet: Sheet) -> List<u8> {
  var stickers = List<StoredSticker>(), codes = List<u32>()
  for row in sheet.rows {
    for _ in 0..row.repeat {
      for label in row.labels {
        codes.push(match label {
          :blank => 0
          :divider => 1
          :sticker(sticker) => {
            if not stickers.has(stored(sticker.value)) { stickers.push(stored(sticker.value)) }
            u32(2 + (stickers.find(stored(sticker.value)) else panic("it was just added")))
          }
        })
      }
    }
  }

  OldModule.encode(u8(sheet.lanes), stickers, codes)
}

type Few = Int where 1 <= it <= 4

// Each row is a repeat count and a choice of label for up to four lanes. There are only two
// stickers, so that they come back.
fn sheet_of(lanes: Few, rows: [(Length, [Few; 4])], first: Sticker, second: Sticker) -> Sheet {
  choices: List<Label> = [:blank, :divider, :sticker(Frozen.of(first)), :sticker(Frozen.of(second))]
  Sheet {
    lanes,
    rows: rows.map(((repeat, picks)) => Row {
      repeat,
      labels: picks[..lanes].map(pick => choices[pick - 1]),
    }),
  }
}

test "the old decoder reads what the new writer writes" (
  lanes: Few,
  rows: List<(Length, [Few; 4])>,
  first: Sticker,
  second: Sticker,
) {
  sheet = sheet_of(lanes, rows, first, second)
  expect decode(encode(sheet)) == sheet
}

test "the new writer writes the same bytes as the old one" (
  lanes: Few,
  rows: List<(Few, [Few; 4])>,
  first: Sticker,
  second: Sticker,
) {
  var sheet = sheet_of(lanes, rows.map(row => (Length(row.0), row.1)), first, second)
  sheet.rows.dedup_by(row => row.labels)  // The old writer would count these as repeats.
  expect encode(sheet) == encode_the_old_way(sheet)
}

test "the widest and longest sheet fits the format" {
  row = Row { repeat: 0xffff_ffff, labels: List.filled(255, Label.divider) }
  sheet = Sheet { lanes: 255, rows: [row] }
  expect decode(encode(sheet)) == sheet
}

test "a sticker in another encoding is refused" {
  latin_1 = StoredSticker { order: [0xe9], supermarket: [], product: [], currency: [], cents: 0 }
  expect decode(OldModule.encode(1, [latin_1], [2])) fails Refused {
    reason: "a sticker's text isn't UTF-8",
  }
}

type StarvedDecoder {}

StarvedDecoder is OldModule {
  fn encode(self, _lanes: u8, _stickers: [StoredSticker], _codes: [u32]) -> List<u8> fails Refused {
    fail Refused { reason: "out of memory" }
  }

  fn decode(self, _bytes: [u8]) -> StoredRun fails Refused {
    fail Refused { reason: "out of memory" }
  }
}

test "a file isn't called damaged because the decoder ran out of memory"
    with OldModule = StarvedDecoder {} {
  expect decode(encode(Sheet { lanes: 1, rows: [] })) fails NoAnswer.out_of_memory
}
