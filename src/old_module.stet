// The old C module in legacy/, which old_module.c connects to this port. The command only calls
// its decoder. The tests call its writer too, to check that the new one writes the same bytes.

// The texts are bytes, since the old module doesn't know about encodings.
pub data StoredSticker {
  order: List<u8>,
  supermarket: List<u8>,
  product: List<u8>,
  currency: List<u8>,
  cents: u32,
}

// A row has a code for each lane: 0 for a blank, 1 for a divider, and 2 + n for sticker n.
pub data StoredRow { repeat: u32, codes: List<u32> }
pub data StoredRun { lanes: u8, stickers: List<StoredSticker>, rows: List<StoredRow> }

pub data Refused { reason: Text }

pub port OldModule {
  // `codes` has every printed row in full, one after another. The old writer counts the repeats.
  encode(lanes: u8, stickers: [StoredSticker], codes: [u32]) readonly -> List<u8> fails Refused
  decode(bytes: [u8]) readonly -> StoredRun fails Refused
}
