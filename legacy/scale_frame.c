#include "scale_frame.h"

#include <string.h>

enum { MARKS_AT = 3, WEIGHT_AT = 4, SACK_AT = 9, HERDER_AT = 4, CHECKSUM_AT = 13 };
enum { WEIGHT_DIGITS = 5, SACK_DIGITS = 4, HERDER_DIGITS = 9 };
enum { LAMPS = SCALE_STEADY | SCALE_ZEROING | SCALE_NET, DASH = 0x40 };

static const uint8_t SEGMENTS[10] = {0x3F, 0x06, 0x5B, 0x4F, 0x66, 0x6D, 0x7D, 0x07, 0x7F, 0x6F};
static const uint8_t ASCII[10] = {'0', '1', '2', '3', '4', '5', '6', '7', '8', '9'};

static unsigned checksum(const uint8_t *bytes) {
  unsigned crc = 0;
  for (int i = 0; i < CHECKSUM_AT; i++) {
    crc ^= bytes[i];
    for (int bit = 0; bit < 8; bit++) crc = (crc >> 1) ^ (crc & 1 ? 0x2804 : 0);
  }
  return crc;
}

void scale_seal(uint8_t bytes[SCALE_FRAME_SIZE]) {
  unsigned crc = checksum(bytes);
  bytes[CHECKSUM_AT] = crc >> 7;
  bytes[CHECKSUM_AT + 1] = crc & 0x7F;
}

static bool put_number(uint8_t *out, int width, const uint8_t glyphs[10], int64_t number) {
  if (number < 0) return false;
  for (int i = width - 1; i >= 0; i--, number /= 10) out[i] = glyphs[number % 10];
  return number == 0;
}

static bool get_number(const uint8_t *bytes, int width, const uint8_t glyphs[10], int32_t *out) {
  *out = 0;
  for (int i = 0; i < width; i++) {
    const uint8_t *glyph = memchr(glyphs, bytes[i], 10);
    if (!glyph) return false;
    *out = *out * 10 + (int32_t)(glyph - glyphs);
  }
  return true;
}

static bool put_display(const struct scale_frame *frame, uint8_t *out) {
  if (frame->marks & ~LAMPS) return false;
  out[MARKS_AT] = frame->marks;
  if (!frame->is_readable) {
    memset(out + WEIGHT_AT, DASH, WEIGHT_DIGITS + SACK_DIGITS);
    return true;
  }

  int64_t weight = frame->weight;
  if (weight < 0) out[MARKS_AT] |= SCALE_MINUS;
  return put_number(out + WEIGHT_AT, WEIGHT_DIGITS, SEGMENTS, weight < 0 ? -weight : weight) &&
         put_number(out + SACK_AT, SACK_DIGITS, SEGMENTS, frame->sack);
}

static bool get_display(const uint8_t *bytes, struct scale_frame *out) {
  if (bytes[MARKS_AT] & ~(LAMPS | SCALE_MINUS)) return false;
  out->marks = bytes[MARKS_AT] & LAMPS;
  out->is_readable = get_number(bytes + WEIGHT_AT, WEIGHT_DIGITS, SEGMENTS, &out->weight) &&
                     get_number(bytes + SACK_AT, SACK_DIGITS, SEGMENTS, &out->sack);
  if (bytes[MARKS_AT] & SCALE_MINUS) out->weight = -out->weight;
  return true;
}

bool scale_encode(const struct scale_frame *frame, uint8_t out[SCALE_FRAME_SIZE]) {
  if (frame->frame_count > 0x7F || frame->tag_count > 0x7F) return false;
  out[0] = frame->kind;
  out[1] = frame->frame_count;
  out[2] = frame->tag_count;
  out[MARKS_AT] = 0;

  bool fits = false;
  if (frame->kind == SCALE_DISPLAY) fits = put_display(frame, out);
  if (frame->kind == SCALE_TAG) fits = put_number(out + HERDER_AT, HERDER_DIGITS, ASCII, frame->herder);
  if (fits) scale_seal(out);
  return fits;
}

bool scale_decode(const uint8_t bytes[SCALE_FRAME_SIZE], struct scale_frame *out) {
  if (bytes[0] != SCALE_DISPLAY && bytes[0] != SCALE_TAG) return false;
  for (int i = 1; i < SCALE_FRAME_SIZE; i++) {
    if (bytes[i] > 0x7F) return false;
  }
  if (checksum(bytes) != (unsigned)(bytes[CHECKSUM_AT] << 7 | bytes[CHECKSUM_AT + 1])) return false;

  *out = (struct scale_frame){.kind = bytes[0], .frame_count = bytes[1], .tag_count = bytes[2]};
  if (out->kind == SCALE_DISPLAY) return get_display(bytes, out);
  return bytes[MARKS_AT] == 0 && get_number(bytes + HERDER_AT, HERDER_DIGITS, ASCII, &out->herder);
}
