# Notes

## Open questions
SPEC.md gives no frame format and no figures, and there's no real scale to try. These answers are
mine, and the owner should check them.

- **What does a frame look like?** legacy/scale_frame.h defines it. Besides the segments and the
  marks, a frame has two counters, so that a lost frame or a lost herder tag can be noticed.
- **When has the scale settled, or returned to empty?** It has settled after three frames in a row
  that are marked steady and show the same weights. It's empty after three in a row that are marked
  steady and within 50 g of a bare hook. So two sacks of nearly the same weight, swapped so quickly
  that the hook never rests, look like one sack swinging, and count once.
- **Which reading counts, if a sack settles more than once?** The last, if they're all within 100 g
  of each other. Otherwise the weighing is to be repeated.
- **What if the empty sack was never weighed?** It can't be subtracted, so the weighing is to be
  repeated.

## Rules that must always hold
1. A sack counts once until the scale has returned to empty, however much it swings.
2. The empty sack's weight is subtracted exactly once.
3. Each receipt equals the sum of its weighings in grams.
4. An unreadable digit is never guessed.
5. A sack never goes on another herder's receipt.
6. Every valid frame is compared with the old decoder, and one that they disagree on isn't used.
