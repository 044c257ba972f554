/* Acts out a day at the scale, and writes its stream with the older encoder.
 *
 * Standard input has a step on each line, and # begins a comment. GRAMS is all that's on the hook.
 *
 *   tag HERDER     a herder's tag is read
 *   swing GRAMS    one frame that isn't steady
 *   torn GRAMS     the same, with a half-updated digit
 *   hold GRAMS     a second of steady frames
 *   tare GRAMS     the scale takes this as the empty sack, and subtracts it from now on
 *   zero GRAMS     the scale takes this as its zero
 */
#include <stdio.h>
#include <stdlib.h>
#include <string.h>
#include "../legacy/scale_frame.h"

static struct scale_frame scale = {.is_readable = true};
static int32_t zero_point;
static long line_number;

static void stop(const char *problem) {
  fprintf(stderr, "act_out: line %ld: %s\n", line_number, problem);
  exit(1);
}

static void send_frame(bool is_torn) {
  uint8_t bytes[SCALE_FRAME_SIZE];
  if (!scale_encode(&scale, bytes)) stop("the number doesn't fit in a frame");
  if (is_torn) {
    bytes[6] = 0x5F; /* A 2 and a 3 at once. */
    scale_seal(bytes);
  }
  fwrite(bytes, 1, sizeof bytes, stdout);
  scale.frame_count = (scale.frame_count + 1) % 128;
}

static void show(int32_t grams, uint8_t marks, int times, bool is_torn) {
  scale.kind = SCALE_DISPLAY;
  scale.marks = marks | (scale.sack ? SCALE_NET : 0);
  scale.weight = grams - zero_point - scale.sack;
  for (int i = 0; i < times; i++) send_frame(is_torn);
}

static void take_step(const char *step, int32_t number) {
  if (!strcmp(step, "tag")) {
    scale.kind = SCALE_TAG;
    scale.herder = number;
    scale.tag_count = (scale.tag_count + 1) % 128;
    send_frame(false);
  } else if (!strcmp(step, "swing") || !strcmp(step, "torn")) {
    show(number, 0, 1, !strcmp(step, "torn"));
  } else if (!strcmp(step, "hold")) {
    show(number, SCALE_STEADY, 10, false);
  } else if (!strcmp(step, "tare")) {
    scale.sack = number - zero_point;
    show(number, SCALE_STEADY, 10, false);
  } else if (!strcmp(step, "zero")) {
    zero_point = number;
    show(number, SCALE_STEADY | SCALE_ZEROING, 10, false);
  } else {
    stop("there's no such step");
  }
}

int main(void) {
  char line[256], step[8];
  while (fgets(line, sizeof line, stdin)) {
    line_number++;
    line[strcspn(line, "#")] = '\0';
    int number;
    int fields = sscanf(line, "%7s %9d", step, &number);
    if (fields == 1) stop("expected a step and a number");
    if (fields == 2) take_step(step, number);
  }
  if (fflush(stdout) != 0 || ferror(stdout)) stop("the stream couldn't be written");
  return 0;
}
