// Connects the port in old_module.stet to the old C module.
// files: legacy
// cc: -Ilegacy legacy/lanerun.c
#include <stdlib.h>
#include "lanerun.h"
#include "stet.h"

static StetOutcome refuse(const char *reason) {
  return fail_with_Refused((Refused){stet_string(reason)});
}

static lanerun_text to_old(Bytes bytes) { return (lanerun_text){bytes.data, bytes.size}; }
static Bytes from_old(lanerun_text text) { return (Bytes){text.data, text.size}; }

static StetOutcome old_module_encode(uint8_t lanes, StoredStickerList stickers, U32Slice codes,
                                     StetOutcome ok(Bytes result)) {
  lanerun_sticker *table = stet_allocate(stickers.size * sizeof *table);
  for (size_t i = 0; i < stickers.size; i++) {
    StoredSticker sticker = stickers.data[i];
    table[i] = (lanerun_sticker){
      .order = to_old(sticker.order),
      .supermarket = to_old(sticker.supermarket),
      .product = to_old(sticker.product),
      .currency = to_old(sticker.currency),
      .cents = sticker.cents,
    };
  }

  uint8_t *file;
  size_t size;
  const char *error =
    lanerun_encode(lanes, table, stickers.size, codes.data, codes.size, &file, &size);
  if (error) return refuse(error);

  Bytes result = stet_bytes(file, size);
  free(file);
  return ok(result);
}

static StetOutcome old_module_decode(Bytes bytes, StetOutcome ok(StoredRun result)) {
  lanerun run;
  const char *error = lanerun_decode(bytes.data, bytes.size, &run);
  if (error) return refuse(error);

  // The texts point into the argument, which lasts until the result has been copied.
  StoredRun result = {.lanes = run.lanes};
  for (size_t i = 0; i < run.sticker_count; i++) {
    lanerun_sticker sticker = run.stickers[i];
    stet_push(&result.stickers, (StoredSticker){
      .order = from_old(sticker.order),
      .supermarket = from_old(sticker.supermarket),
      .product = from_old(sticker.product),
      .currency = from_old(sticker.currency),
      .cents = sticker.cents,
    });
  }
  for (size_t i = 0; i < run.row_count; i++) {
    StoredRow row = {.repeat = run.repeats[i]};
    stet_append(&row.codes, &run.codes[i * run.lanes], run.lanes);
    stet_push(&result.rows, row);
  }

  lanerun_free(&run);
  return ok(result);
}
