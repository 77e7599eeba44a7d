/* Writes and reads a print file, which is one run of the sticker press.
 *
 * Numbers are unsigned and little-endian. A text is a 4-byte size and then its bytes.
 *
 *   4 bytes   "LRN1"
 *   1 byte    the number of lanes, at least 1
 *   4 bytes   the number of stickers, and then for each:
 *               4 texts   its order, supermarket, product and currency
 *               4 bytes   its price in cents
 *   4 bytes   the number of rows, and then for each, in the order that they're printed:
 *               4 bytes   how many times it's printed, at least 1
 *               4 bytes   for each lane, a code: 0 is a blank, 1 a divider and 2 + n sticker n
 *   4 bytes   the CRC-32 of everything before
 *
 * Both functions return NULL if they succeed, and otherwise a constant message. They keep no state.
 */
#ifndef LANERUN_H
#define LANERUN_H

#include <stddef.h>
#include <stdint.h>

enum { LANERUN_BLANK, LANERUN_DIVIDER, LANERUN_FIRST_STICKER };

typedef struct {
  const uint8_t *data;
  size_t size;
} lanerun_text;

typedef struct {
  lanerun_text order, supermarket, product, currency;
  uint32_t cents;
} lanerun_sticker;

typedef struct {
  uint8_t lanes;
  size_t sticker_count, row_count;
  lanerun_sticker *stickers;
  uint32_t *repeats; /* one for each row */
  uint32_t *codes;   /* `lanes` for each row */
} lanerun;

/* `codes` has every printed row in full. Equal rows that follow each other are stored once, with
 * a repeat count. The caller frees *file. */
const char *lanerun_encode(uint8_t lanes, const lanerun_sticker *stickers, size_t sticker_count,
                           const uint32_t *codes, size_t code_count, uint8_t **file,
                           size_t *file_size);

/* The run's texts point into `file`. After a success, the caller calls lanerun_free. */
const char *lanerun_decode(const uint8_t *file, size_t file_size, lanerun *run);

void lanerun_free(lanerun *run);

#endif
