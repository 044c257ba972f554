// Converts between the types of frames.stet and those of the older C code.
// files: legacy
// cc: -Ilegacy legacy/scale_frame.c
#include <stdlib.h>
#include "scale_frame.h"
#include "stet.h"

static struct scale_frame to_legacy(Frame frame) {
  struct scale_frame old = {.frame_count = frame.frame_count, .tag_count = frame.tag_count};
  if (frame.body.kind == Body_tag) {
    old.kind = SCALE_TAG;
    old.herder = frame.body.tag;
    return old;
  }

  Display display = frame.body.display;
  old.kind = SCALE_DISPLAY;
  old.marks = (display.is_steady ? SCALE_STEADY : 0) | (display.is_zeroing ? SCALE_ZEROING : 0) |
              (display.is_net ? SCALE_NET : 0);
  old.is_readable = display.numbers.is_some;
  if (old.is_readable) {
    old.weight = display.numbers.value.weight;
    old.sack = display.numbers.value.sack;
  }
  return old;
}

static Frame from_legacy(struct scale_frame old) {
  Frame frame = {.frame_count = old.frame_count, .tag_count = old.tag_count};
  if (old.kind == SCALE_TAG) {
    frame.body = (Body){.kind = Body_tag, .tag = old.herder};
    return frame;
  }

  Display display = {
    .numbers = {.is_some = old.is_readable, .value = {.weight = old.weight, .sack = old.sack}},
    .is_steady = old.marks & SCALE_STEADY,
    .is_zeroing = old.marks & SCALE_ZEROING,
    .is_net = old.marks & SCALE_NET,
  };
  frame.body = (Body){.kind = Body_display, .display = display};
  return frame;
}

static Bytes legacy_encode(FrameList frames) {
  uint8_t *bytes = stet_allocate(frames.size * SCALE_FRAME_SIZE);
  for (size_t i = 0; i < frames.size; i++) {
    struct scale_frame old = to_legacy(frames.data[i]);
    // The ranges in frames.stet only allow fields that fit.
    if (!scale_encode(&old, bytes + i * SCALE_FRAME_SIZE)) abort();
  }
  return (Bytes){bytes, frames.size * SCALE_FRAME_SIZE};
}

static void legacy_seal(MutableBytes bytes) { scale_seal(bytes.data); }

static FrameOrNoneList legacy_decode(Bytes bytes) {
  size_t count = bytes.size / SCALE_FRAME_SIZE;
  FrameOrNone *frames = stet_allocate(count * sizeof *frames);
  for (size_t i = 0; i < count; i++) {
    struct scale_frame old;
    frames[i].is_some = scale_decode(bytes.data + i * SCALE_FRAME_SIZE, &old);
    if (frames[i].is_some) frames[i].value = from_legacy(old);
  }
  return (FrameOrNoneList){frames, count};
}
