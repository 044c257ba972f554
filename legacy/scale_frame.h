/* The older encoder and decoder of the hanging scale's frames.
 *
 * The scale sends about ten frames a second, each of 15 bytes. Only the first byte has its top bit
 * set, so a reader can find the next frame after damage.
 *
 *   byte    display frame                   tag frame
 *   0       0xF1                            0xF2
 *   1       frames sent so far, modulo 128  the same
 *   2       tags read so far, modulo 128    the same, counting this tag
 *   3       marks (SCALE_STEADY ...)        0
 *   4-8     the weight, five digits         bytes 4-12 are the herder's number,
 *   9-12    the empty sack, four digits     as nine ASCII digits
 *   13-14   the CRC-14/DARC of bytes 0-12, seven bits in each byte, the high ones first
 *
 * Weights are in grams, with leading zeros. The empty sack shows 0000 until one has been weighed.
 * A digit's byte has a bit for each lit segment, from a (bit 0) to g (bit 6):
 *
 *    aaa
 *   f   b
 *    ggg
 *   e   c
 *    ddd
 *
 * A frame that's sent while the display changes may hold some old segments and some new ones.
 */
#ifndef SCALE_FRAME_H
#define SCALE_FRAME_H

#include <stdbool.h>
#include <stdint.h>

enum { SCALE_FRAME_SIZE = 15 };

enum scale_kind { SCALE_DISPLAY = 0xF1, SCALE_TAG = 0xF2 };

enum scale_mark {
  SCALE_STEADY = 1,  /* The scale senses no movement. */
  SCALE_ZEROING = 2, /* Whatever is on the hook is the new zero. Lit for three frames or more. */
  SCALE_NET = 4,     /* The scale has already subtracted the empty sack from the weight. */
  SCALE_MINUS = 8    /* The weight is negative. This one is only on the wire. */
};

struct scale_frame {
  enum scale_kind kind;
  uint8_t frame_count, tag_count;

  /* For a display frame. If it isn't readable, the weights mean nothing, and it's encoded with a
   * dash for each digit, as the scale shows when it's overloaded. */
  uint8_t marks;
  bool is_readable;
  int32_t weight, sack;

  /* For a tag frame. */
  int32_t herder;
};

/* Returns false, and leaves `out` undefined, if a field doesn't fit the frame. */
bool scale_encode(const struct scale_frame *frame, uint8_t out[SCALE_FRAME_SIZE]);

/* Returns false, and leaves `out` undefined, if the bytes aren't a frame. */
bool scale_decode(const uint8_t bytes[SCALE_FRAME_SIZE], struct scale_frame *out);

/* Writes the checksum of the other bytes into the last two. */
void scale_seal(uint8_t bytes[SCALE_FRAME_SIZE]);

#endif
