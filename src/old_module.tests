// These tests call the real C code, in its sandbox.
import crc

fn roses() -> StoredSticker {
  StoredSticker {
    order: copy "A1".bytes,
    supermarket: copy "Spar".bytes,
    product: copy "Roses".bytes,
    currency: copy "EUR".bytes,
    cents: 499,
  }
}

// A file without its checksum, written out by hand from the layout in lanerun.h.
fn sample_body() -> List<u8> {
  concat([
    "LRN1\x02",
    "\x01\0\0\0",
    "\x02\0\0\0A1\x04\0\0\0Spar\x05\0\0\0Roses\x03\0\0\0EUR",
    [0xf3, 1, 0, 0],
    [2, 0, 0, 0],
    [3, 0, 0, 0, 2, 0, 0, 0, 0, 0, 0, 0],
    [1, 0, 0, 0, 1, 0, 0, 0, 2, 0, 0, 0],
  ])
}

fn with_checksum(body: [u8]) -> List<u8> { concat([body, crc.crc32(0, body).le_bytes()]) }

fn sample_with(at: Int, byte: u8) -> List<u8> {
  var body = sample_body()
  body[at] = byte
  with_checksum(body)
}

test "equal rows are stored once, with a repeat count" {
  file = with_checksum(sample_body())
  expect OldModule.encode(2, [roses()], [2, 0, 2, 0, 2, 0, 1, 2]) == file
  expect OldModule.decode(file) == StoredRun {
    lanes: 2,
    stickers: [roses()],
    rows: [StoredRow { repeat: 3, codes: [2, 0] }, StoredRow { repeat: 1, codes: [1, 2] }],
  }
}

type Code = u32 where it <= 2

test "decoding gives back every row" (rows: List<(Code, Code)>) {
  var codes = List<u32>(), decoded = List<u32>()
  for (left, right) in rows { codes.extend([left, right]) }
  for row in OldModule.decode(OldModule.encode(2, [roses()], codes)).rows {
    for _ in 0..row.repeat { decoded.extend(row.codes) }
  }

  expect decoded == codes
}

test "the writer refuses rows that make no sense" {
  expect OldModule.encode(0, [], []) fails Refused { reason: "there are no lanes" }
  expect OldModule.encode(2, [], [0]) fails Refused { reason: "the last row is incomplete" }
  expect OldModule.encode(1, [], [2]) fails Refused { reason: "a row names an unknown sticker" }
}

test "a changed byte or a missing end is noticed" {
  file = with_checksum(sample_body())
  for at in 0..file.size {
    var changed = copy file
    changed[at] ^= 1
    expect OldModule.decode(changed) fails Refused { .. }
    expect OldModule.decode(file[..at]) fails Refused { .. }
  }
}

test "a good checksum doesn't excuse bad contents" {
  for (file, reason) in [
    (sample_with(3, '2'), "it isn't a print file"),
    (sample_with(4, 0), "there are no lanes"),
    (sample_with(8, 0xff), "the file is cut short"),   // billions of stickers
    (sample_with(12, 0xff), "the file is cut short"),  // a text of gigabytes
    (sample_with(46, 0xff), "the file is cut short"),  // billions of rows
    (sample_with(43, 1), "there are bytes after the last row"),
    (sample_with(47, 0), "a row has a repeat count of 0"),
    (sample_with(51, 3), "a row names an unknown sticker"),
  ] {
    expect OldModule.decode(file) fails Refused { reason: said } and said == reason
  }
}
