#include "lanerun.h"

#include <stdbool.h>
#include <stdlib.h>
#include <string.h>

static const uint8_t MAGIC[4] = {'L', 'R', 'N', '1'};
enum { CHECKSUM_SIZE = 4, SMALLEST_STICKER_SIZE = 20 };

static uint32_t checksum(const uint8_t *data, size_t size) {
  uint32_t crc = 0xffffffff;
  for (size_t i = 0; i < size; i++) {
    crc ^= data[i];
    for (int bit = 0; bit < 8; bit++) crc = (crc >> 1) ^ (crc & 1 ? 0xedb88320 : 0);
  }
  return ~crc;
}

static bool is_known_code(uint32_t code, size_t sticker_count) {
  return code < LANERUN_FIRST_STICKER || code - LANERUN_FIRST_STICKER < sticker_count;
}

/* After an error, a writer ignores whatever else it's given. */
typedef struct {
  uint8_t *data;
  size_t size, capacity;
  const char *error;
} writer;

static void put(writer *out, const uint8_t *data, size_t size) {
  if (out->error || size == 0) return;
  if (size > out->capacity - out->size) {
    size_t capacity = 2 * (out->size + size);
    uint8_t *grown = realloc(out->data, capacity);
    if (!grown) {
      out->error = "out of memory";
      return;
    }
    out->data = grown;
    out->capacity = capacity;
  }
  memcpy(out->data + out->size, data, size);
  out->size += size;
}

static void put_number(writer *out, size_t number) {
  if (number > UINT32_MAX) out->error = "a number is too large for the format";
  uint8_t bytes[4];
  for (int i = 0; i < 4; i++) bytes[i] = (uint8_t)(number >> 8 * i);
  put(out, bytes, sizeof bytes);
}

static void put_text(writer *out, lanerun_text text) {
  put_number(out, text.size);
  put(out, text.data, text.size);
}

/* Counts the rows from `row` on that are equal to it. */
static size_t count_repeats(const uint32_t *row, size_t codes_left, size_t lanes) {
  size_t repeat = 1;
  while (repeat * lanes < codes_left && !memcmp(row, row + repeat * lanes, lanes * sizeof *row))
    repeat++;
  return repeat;
}

const char *lanerun_encode(uint8_t lanes, const lanerun_sticker *stickers, size_t sticker_count,
                           const uint32_t *codes, size_t code_count, uint8_t **file,
                           size_t *file_size) {
  if (lanes == 0) return "there are no lanes";
  if (code_count % lanes != 0) return "the last row is incomplete";
  for (size_t i = 0; i < code_count; i++)
    if (!is_known_code(codes[i], sticker_count)) return "a row names an unknown sticker";

  writer out = {0};
  put(&out, MAGIC, sizeof MAGIC);
  put(&out, &lanes, 1);
  put_number(&out, sticker_count);
  for (size_t i = 0; i < sticker_count; i++) {
    put_text(&out, stickers[i].order);
    put_text(&out, stickers[i].supermarket);
    put_text(&out, stickers[i].product);
    put_text(&out, stickers[i].currency);
    put_number(&out, stickers[i].cents);
  }

  size_t row_count = 0;
  for (size_t at = 0; at < code_count; row_count++)
    at += lanes * count_repeats(codes + at, code_count - at, lanes);
  put_number(&out, row_count);
  for (size_t at = 0; at < code_count;) {
    size_t repeat = count_repeats(codes + at, code_count - at, lanes);
    put_number(&out, repeat);
    for (size_t lane = 0; lane < lanes; lane++) put_number(&out, codes[at + lane]);
    at += lanes * repeat;
  }
  put_number(&out, checksum(out.data, out.size));

  if (out.error) {
    free(out.data);
    return out.error;
  }
  *file = out.data;
  *file_size = out.size;
  return NULL;
}

typedef struct {
  const uint8_t *next;
  size_t left;
} reader;

static bool get(reader *in, size_t size, lanerun_text *bytes) {
  if (size > in->left) return false;
  *bytes = (lanerun_text){in->next, size};
  in->next += size;
  in->left -= size;
  return true;
}

static bool get_number(reader *in, uint32_t *number) {
  lanerun_text bytes;
  if (!get(in, 4, &bytes)) return false;
  *number = 0;
  for (int i = 0; i < 4; i++) *number |= (uint32_t)bytes.data[i] << 8 * i;
  return true;
}

static bool get_text(reader *in, lanerun_text *text) {
  uint32_t size;
  return get_number(in, &size) && get(in, size, text);
}

static const char CUT_SHORT[] = "the file is cut short";

/* Each count is compared with the bytes that are left before anything is allocated for it. */
static const char *get_stickers(reader *in, lanerun *run) {
  uint32_t count;
  if (!get_number(in, &count) || count > in->left / SMALLEST_STICKER_SIZE) return CUT_SHORT;
  if (count == 0) return NULL;
  run->stickers = calloc(count, sizeof *run->stickers);
  if (!run->stickers) return "out of memory";
  run->sticker_count = count;
  for (size_t i = 0; i < count; i++) {
    lanerun_sticker *sticker = &run->stickers[i];
    if (!get_text(in, &sticker->order) || !get_text(in, &sticker->supermarket) ||
        !get_text(in, &sticker->product) || !get_text(in, &sticker->currency) ||
        !get_number(in, &sticker->cents))
      return CUT_SHORT;
  }
  return NULL;
}

static const char *get_rows(reader *in, lanerun *run) {
  uint32_t count;
  if (!get_number(in, &count) || count > in->left / (4u + 4u * run->lanes)) return CUT_SHORT;
  if (count == 0) return NULL;
  run->repeats = calloc(count, sizeof *run->repeats);
  run->codes = calloc(count, run->lanes * sizeof *run->codes);
  if (!run->repeats || !run->codes) return "out of memory";
  run->row_count = count;
  for (size_t row = 0; row < count; row++) {
    if (!get_number(in, &run->repeats[row])) return CUT_SHORT;
    if (run->repeats[row] == 0) return "a row has a repeat count of 0";
    for (size_t lane = 0; lane < run->lanes; lane++) {
      uint32_t *code = &run->codes[row * run->lanes + lane];
      if (!get_number(in, code)) return CUT_SHORT;
      if (!is_known_code(*code, run->sticker_count)) return "a row names an unknown sticker";
    }
  }
  return NULL;
}

const char *lanerun_decode(const uint8_t *file, size_t file_size, lanerun *run) {
  *run = (lanerun){0};
  if (file_size < sizeof MAGIC || memcmp(file, MAGIC, sizeof MAGIC)) return "it isn't a print file";
  size_t header_size = sizeof MAGIC + 1;
  if (file_size < header_size + CHECKSUM_SIZE) return CUT_SHORT;

  size_t checked_size = file_size - CHECKSUM_SIZE;
  reader trailer = {file + checked_size, CHECKSUM_SIZE};
  uint32_t stored;
  if (!get_number(&trailer, &stored) || stored != checksum(file, checked_size))
    return "the checksum is wrong";

  run->lanes = file[sizeof MAGIC];
  if (run->lanes == 0) return "there are no lanes";
  reader in = {file + header_size, checked_size - header_size};
  const char *error = get_stickers(&in, run);
  if (!error) error = get_rows(&in, run);
  if (!error && in.left > 0) error = "there are bytes after the last row";
  if (error) lanerun_free(run);
  return error;
}

void lanerun_free(lanerun *run) {
  free(run->stickers);
  free(run->repeats);
  free(run->codes);
  *run = (lanerun){0};
}
