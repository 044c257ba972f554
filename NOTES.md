# Notes

## Rules that must always hold
1. A sack counts once until the scale has returned to empty, however much it swings.
2. Each paid line subtracts its empty sack exactly once, and a counted sack is judged by that very
   figure. It's never over 2,000 g, and it's only 50 g or less if the buyer ruled it. Each sack that's
   refused for a heavier figure is listed to repeat until it's ruled on.
3. Each receipt equals the sum of its weighings in grams, as its lines show them after any damp, and
   the total after the rulings equals the sum of the receipts.
4. An unreadable digit is never guessed, and a frame that's taken as half-updated, by the rule in
   README.md, does just what an unreadable one would. A figure of up to 50 g counts as 0000 in telling
   a half-updated frame too, so 0080 between 0040 and 0000 is read as shown.
5. Every valid frame is compared with the old decoder, and one that they disagree on isn't used.
6. Every sack and repeat ends in exactly one place: on one receipt, struck, or still to repeat. A sack
   never leaves its tag's herder or its receipt, except by a ruling on that very sack.
7. Once an empty sack has been weighed afresh and the scale has returned to empty, no earlier trouble
   with the zero keeps a later good sack off its receipt.
8. The order of the rulings never changes the report.
9. No ruling changes or invents a weight on the hook.
10. Damp comes off once, and only from the cashmere. It never changes which sacks are paid, to whom, or
    which are to be repeated.

## Other rules
- The frame format, in legacy/scale_frame.h, can't change. Its counters only count to 128, so if 128,
  129 or 130 frames vanish, or any multiple of 128 more, that looks like at most two.
- The scale has settled after three frames in a row that are marked steady and show the same weights.
  It's empty after three in a row that are marked steady and within 50 g of a bare hook.
- A sack that settles more than once counts at its last reading, if they're all within 100 g of each
  other. Otherwise it's to be repeated. So it is if three frames in a row are each lost, or steady
  more than 100 g from that reading, as when the last digit flickers. That leaves out weights of at
  most 150 g over the empty sack's.
- A figure that counts as 0000 is still added back to a net display to get the weight on the hook.
- A herder's tag comes before their sacks. Reading the same tag again continues the receipt, but until
  the day is closed, a herder who comes back after another gets a new one. A visit with no counted sack
  gets none.
- A sack is to be repeated if it hangs through a change of tag, or comes before the first tag or
  after a lost one, or if no empty sack had been weighed.
- A repeat names the herder whose turn it was at each display frame, from the start of its load until
  something last hung for three frames. One whose tag is missing is "unknown".
- A sack is to be repeated if it never settles, is no heavier than the empty sack, or is still
  hanging when the stream ends, or if the scale settles more than 50 g below zero before it's empty.
- A knock on the hook, or a gap, of one or two frames isn't a load.
- Three frames in a row that are lost, or steady but unreadable, are listed as a weighing to repeat,
  even on a bare hook. So is a shorter gap that may have been a return to empty. A half-updated frame
  that isn't marked steady is just part of the swing.
- Frames that are missing from the very start or end of the stream can't be noticed.
- A load that settles within 50 g of the empty sack's weight is an empty sack. If it's then filled
  where it hangs, it's weighed as usual. A load is judged by the figure that the scale showed when it
  last settled. But one that the scale took as the empty sack is judged by the figure once it's off,
  and is never counted.
- If the figure is over 2,000 g, a load that would have been counted, or repeated as no heavier than
  the empty sack, is repeated as "the empty sack was over 2000 g". So is an empty sack. Every other
  reason to repeat comes first.
- Zeroing the scale when it isn't empty is listed as a weighing to repeat, even if only one frame
  showed the load. What it hides is the last weight shown. If that's over 50 g, and the last steady
  weight is more, it's that. So a load that's zeroed just as it swings through zero counts as unseen.
  Such zeroings add up. Zeroing a bare hook adds nothing, unless the zero already hides a sack.
- The zero is doubted while it hides as much as the empty sack, less 50 g. That ends when it's put
  right, or when a steady load on top of it becomes the new empty sack, even if that comes straight
  off. It lapses while the tare is cleared.
- A zero that was set under a lighter load is doubted too, from then until it's next moved, if any
  steady frame in that time is more than 50 g below it.
- A load can be zeroed away unseen: before the stream first shows an empty sack's weight, in a gap of
  three frames, or when the scale hadn't just been seen empty. Such a zero is doubted in the same way
  if the scale rests an empty sack's weight below it, or more than 1 kg.
- Weighing an empty sack afresh ends any doubt, even of a zero that was found out, and that zero
  can't be found out later. So a zeroed sling can be taken down at the end of the day. Afresh means
  that the scale's figure changes, from 0000 or anything else, to at most 2,000 g, and that the steady
  frames just before and just after the change each show a load of over 50 g, within 50 g of the new
  figure. The load may sway between those two frames.
- Taking an empty sack of over 2,000 g ends no doubt. A zero that hides a sack is then still judged by
  the figure before it.
- All that happens while the zero is doubted is one entry to repeat. It lasts until the scale next
  returns to empty, so it may take in the empty sack that ends it.
- Damaged bytes and half-updated frames are counted in the report, and don't by themselves change the
  exit code.
- A repeat for its tag or its empty sack shows no weight if it was also steady at another weight, or no
  heavier than the empty sack. A figure over 2,000 g counts as none there, so a load that settles at
  that figure isn't an empty sack that may then be filled, or change hands before it is.
- A repeat's tag is at fault if it was missing, or changed while the sack hung. Its empty sack is at
  fault if the figure when it last settled was 0000 or over 2,000 g, or if that's the printed reason.
- In the rulings, a comment may hold any bytes. Elsewhere a lone CR or a byte-order mark makes its line
  bad. A repeat that lacks a `herder` or an `empty` makes its one line bad.
- Of several bad lines, the error names the first that's misworded, or else the first that doesn't fit
  the day or an earlier line, or else the first that lacks its partner. Bad rulings give exit code 2
  even if the decoders disagreed, since there's no report.
- The totals under "Rulings" are worded as a receipt's is, so a large count reads "1,200 sacks".
- With `--damp`, `before` is the sum of the receipts that the same damp gives without rulings.
