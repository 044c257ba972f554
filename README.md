# Cashmere Scale Stream Reader

Reads a day's saved stream from a cashmere buyer's hanging scale, and prints a receipt for each
herder's visit and the weighings to repeat. It replaces the C decoder in legacy/, and compares every
valid frame with it. legacy/scale_frame.h describes the frames, and NOTES.md has the finer rules.

## Running it
Building needs a C compiler. The program, tmp/main, needs the folder main.foreign beside it. It reads
the file that you name, or else standard input. This acts out samples/morning.txt with the old
encoder, and reads the result:

    stet build
    cc -o tmp/act_out samples/act_out.c legacy/scale_frame.c
    tmp/act_out < samples/morning.txt > tmp/morning.bin
    tmp/main tmp/morning.bin

It prints this. A sack's line is the weight on the hook, less the empty sack.

    Receipt for herder 1042
      sack 1     12400 g -   400 g = 12000 g
      sack 2      9410 g -   400 g =  9010 g
      total: 21010 g in 2 sacks

    Receipt for herder 2077
      sack 3      7650 g -   400 g =  7250 g
      total: 7250 g in 1 sack

    Weighings to repeat
      herder 2077, after sack 2 (byte 1590): it never settled

    Empty sacks weighed
      400 g, before any sack (byte 300)

    Stream
      valid frames: 139
      half-updated or unreadable: 1
      damaged bytes: 0
      disagreements with the old decoder: 0

| Exit code | Meaning |
|-|-|
| 0 | There's nothing to repeat. |
| 1 | Some weighings are to be repeated. The receipts leave them out. |
| 2 | The command line is wrong, or the stream couldn't be read. |
| 3 | The report couldn't be written. |
| 4 | The decoders disagreed. The report is printed without those frames. |

## What's proved
- **An unreadable digit is never guessed.** Any weight that's read from a frame is exactly the one
  that its segments and its sign show.
- **A sack counts once until the scale has returned to empty.** Between any two weighings on the
  receipts, three frames in a row were steady within 50 g of zero. Telling that from a scale that was
  zeroed under a sack is only tested.
- **A weighing is one that settled.** Three frames in a row were steady at its weight, in the turn of
  the herder whose receipt it's on. Working out whose turn it was from the tags is only tested.
- **The empty sack is subtracted exactly once,** whether or not the scale had already subtracted it.
  Noticing one that was zeroed away is only tested.
- **Each receipt's total is the sum of its weighings,** and each counted weighing is on one receipt.
- **Each load that's found is counted, or listed as a repeat or an empty sack.** That every sack is
  found, and that a good weighing is counted and not repeated, are only tested.

## What's only tested or checked
Finding the frames in the stream, their checksums, noticing lost frames, putting the frames in order
for the rules above, the printed text and all of the C code are only tested. The tests act out
generated days, whole and damaged, and compare the receipts with what really happened. They also run
the built program on 24 hours of frames (13 MB), which takes under a second.

That the two decoders agree is checked on every valid frame of every run. The C code runs in a
sandbox, with no access to your files.
