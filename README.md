# Cashmere Scale Stream Reader

This program works out how much cashmere a buyer has bought from each herder. A herder shows a tag,
and hangs sacks on the buyer's scale, which sends a stream of frames that describe its display. The
program reads a day's saved stream. It prints a receipt for each herder's visit, and lists the
weighings that can't be trusted and have to be repeated. The buyer can then close the day by ruling on
any sack or repeat, and can take a percentage off for damp.

The scale also shows a *figure* for the empty sack, which the buyer sets by pressing tare. The program
subtracts that figure from each sack, once.

It replaces the C decoder in legacy/, and compares every valid frame with it. legacy/scale_frame.h
describes the frames, and NOTES.md has the finer rules.

## Running it
You need Stet and a C compiler. The program, tmp/main, needs the folder main.foreign beside it. It reads
the file that you name, or else standard input. From the project's top, these commands build it, act
out samples/morning.txt with the old encoder, and read the result:

    stet build
    cc -o tmp/act_out samples/act_out.c legacy/scale_frame.c
    tmp/act_out < samples/morning.txt > tmp/morning.bin
    tmp/main tmp/morning.bin

It prints this, and exits with 1 because there's a weighing to repeat. A sack's line is the weight on
the hook, less the empty sack.

    Receipt for herder 1042
      sack 1     12400 g -   400 g = 12000 g
      sack 2      9410 g -   400 g =  9010 g
      total: 21010 g in 2 sacks

    Receipt for herder 2077
      sack 3      7650 g -   400 g =  7250 g
      total: 7250 g in 1 sack

    Weighings to repeat
      repeat 1: herder 2077, after sack 2 (byte 1590): it never settled

    Empty sacks weighed
      400 g, before any sack (byte 300)

    Stream
      valid frames: 139
      half-updated or unreadable: 1
      damaged bytes: 0
      disagreements with the old decoder: 0

With `--hex`, the stream is read as text, so that it can be quoted in a fault report:

    od -An -v -tx1 tmp/morning.bin > tmp/morning.hex
    tmp/main --hex tmp/morning.hex

Each byte is two adjacent hex digits, in either case. Spaces, tabs and line ends (LF or CRLF) between
bytes are ignored, as is everything from `#` to the end of its line. Anything else, or a lone digit,
gives no report, and an error that names the first bad line.

Giving `--hex`, `--rulings` or `--damp` twice gives exit code 2, no report, and an error that names it.

| Exit code | Meaning |
|-|-|
| 0 | There's nothing to repeat. |
| 1 | Some weighings are to be repeated. The receipts leave them out. |
| 2 | The command line is wrong, the stream, its hex or the rulings couldn't be read, or a ruling is bad. |
| 3 | The report couldn't be written. |
| 4 | The decoders disagreed. The report is printed without those frames. |

## Closing the day
First read the report without rulings:

    tmp/act_out < samples/afternoon.txt > tmp/afternoon.bin
    tmp/main tmp/afternoon.bin

It pays herder 7 for sacks 1 and 2, and herder 8 for sack 3, and lists these. A repeat shows its weight
if nothing but its tag or its empty sack is at fault.

    Weighings to repeat
      repeat 1: herder 7 or 8, after sack 2 (byte 1065): the herder's tag changed while it hung; 9400 g on the hook
      repeat 2: herder 8, after sack 2 (byte 1530): it never settled

Write your rulings by that report's numbers, **once the day is all saved.** Rulings don't shift the
numbers, but a stream that grows can. This is samples/afternoon.rulings:

    sack 2 herder 8    # the tag was shown late
    repeat 1 herder 8
    repeat 2 strike    # weighed again as sack 3

**A repeat that was weighed again must be struck. Paying it pays twice for one sack,** and the program
can't tell.

    tmp/main --rulings samples/afternoon.rulings tmp/afternoon.bin

Each herder now gets one receipt for the whole day, even if the file is empty, and only the repeats with
no ruling stay listed. The report begins:

    Receipt for herder 7
      sack 1     12400 g -   400 g = 12000 g
      total: 12000 g in 1 sack

    Receipt for herder 8
      sack 2      7400 g -   400 g =  7000 g
      repeat 1    9400 g -   400 g =  9000 g
      sack 3      6400 g -   400 g =  6000 g
      total: 22000 g in 3 sacks

    Rulings
      before: 25000 g in 3 sacks
      sack 2: was 7000 g for herder 7, now 7000 g for herder 8
      repeat 1: now 9000 g for herder 8
      repeat 2: now struck
      after: 34000 g in 4 sacks

| After `sack N` or `repeat N` | Meaning |
|-|-|
| `herder H` | It belongs to that herder, from 0 to 999999999, whether or not their tag was read. |
| `empty G` | Subtract G grams in place of the scale's figure. G is from 1 to 2000, and less than the weight on the hook. |
| `strike` | It's neither paid nor to be repeated. |

An item may have one ruling, or a `herder` and an `empty`. A repeat without a weight can only be struck.
Any other needs `herder` to be paid if its tag was at fault, and `empty` if its empty sack was, whichever
reason is printed.

Words are lower case, and parted by spaces or tabs. Numbers are digits alone. Blank lines are ignored,
as is everything from `#` on. A bad line gives no report, and an error that names it.

## A wet day
`--damp P` takes P percent off each paid line's cashmere, which is what's left after the empty sack. P is
a whole number from 1 to 30, in digits alone. It works with or without `--hex` and `--rulings`.

    tmp/main --damp 3 tmp/afternoon.bin

Each line then shows its deduction after the empty sack:

    Receipt for herder 7, less 3% for damp
      sack 1     12400 g -   400 g -   360 g = 11640 g
      sack 2      7400 g -   400 g -   210 g =  6790 g
      total: 18430 g in 2 sacks

A deduction is rounded to the nearest gram, and an exact half down, in the herder's favour. **The total is
always the sum of the lines.** Taking P percent off the whole receipt at once can give a little more or
less: up to 1 g for two sacks, and 5 g for ten.

Every weight under "Rulings" has the damp taken off too. A paid repeat loses the same percentage as a
sack, and a ruled empty sack comes off first. Nothing comes off the weights under "Weighings to repeat"
and "Empty sacks weighed".

## At the scale
**Clear the tare and weigh an empty sack at the start of each day, and after pressing zero.** Let the
sack hang steady, press tare, and let it hang steady again. Then take it off, and let the hook rest.

If the zero is in doubt, all that's weighed is listed to repeat. Weighing an empty sack afresh in that
way ends the doubt, and the sacks after it count again. Merely hanging one doesn't.

No empty sack weighs over 2,000 g. While the scale's figure for it is higher, as it is if you press
tare under a full sack, sacks are listed to repeat. Clear the tare, and weigh an empty sack.

Nor does one weigh 50 g or less. Such a figure, as from pressing tare on a bare hook, counts as 0000.

Once a sack has settled, pressing or clearing the tare as it comes off doesn't change what it was, unless
the new figure is within 50 g of its weight. Then the scale has taken that load as the empty sack.

### Half-updated frames
As the figure changes, one frame can mix old and new segments into digits that look whole, such as 0800
between 0400 and 0000. A display frame's digits are treated as unreadable, and it's counted under
"half-updated or unreadable", when all of these hold of the frames as they were sent:
- the display frames on both sides of it are steady and readable, with no frame lost in between, and none
  of the three is marked as zeroing;
- those two show different figures, and weights on the hook within 50 g of each other;
- it shows neither figure, or a weight on the hook more than 50 g from both.

Any other half-updated digit that looks whole is read as shown.

## Limits
- A full sack of up to 2,000 g can still be taken as the empty one. Later sacks are then paid short,
  so look at what each receipt subtracts.
- A heavier empty sack that comes off before tare is pressed is paid as cashmere, unless you strike it.
- To be filled where it hangs, a sack must have last settled within 50 g of the figure.
- Cashmere that's added to a sack but never hangs steady isn't seen.
- A sack that's held up steady counts twice, and two sacks that are swapped without the hook resting
  can count once.
- A dropout of about 13 seconds, or a multiple of that, can go unnoticed, and a stretch that's saved
  twice is paid twice.
- A sack that's zeroed away isn't always found out, and drift, wool or a lifted hook can send good
  weighings to be repeated.
- A zero that's found out late can turn many earlier sacks into one repeat with no weights.
- The report can say "repeat all until it was put right" while it pays later sacks. **A sack that's on
  a receipt mustn't be weighed again.**
- A repeat's weight is what hung on top of the zero. If you pressed zero under its empty sack, in place
  of tare, `empty` would subtract that sack a second time. Strike it, and weigh it again.
- A repeat can leave out a herder whose tag was followed at once by another, or was read under a zeroed
  sack just before the stream ends.
- In a rulings or hex file whose lines end in CR alone, a comment hides all the rest.

## What's proved and what's only tested
The proofs hold for every stream on which the program finishes. They go by what the scale showed, so
the limits above still apply. They cover the numbers that the program works out, and not their printing.

### Frames
- **Proved:** Each weight that's read is the one that its segments show, so no digit is guessed. A
  frame that's taken as half-updated gives what an unreadable one would. Every valid frame is compared
  with the old decoder as the program runs, and is used just if the two agree.
- **Only tested:** The tests cover which bytes make a valid frame, which frames are half-updated or
  lost, the weight on a swinging hook, when zero was pressed, and when a tag begins a new turn. The
  proofs below rely on those steps.

### Sacks, before any rulings or damp
- **Proved:** A sack counts once until the scale has returned to empty. It's paid at the last weight
  that it settled at, to the herder of the latest tag before then. All its settled weights were within
  100 g, apart from any that were at most 150 g over its figure. That figure is from 51 to 2,000 g, is
  over 50 g lighter than the sack, and is subtracted exactly once. Each receipt is the sum of its
  weighings.
- **Proved:** Whatever hangs for three frames is part of a load, and there are as many sacks, repeats
  and empty sacks as loads. A sack with no fault in its tag, frames, weights, figure or zero is on a
  receipt (`is_good_sack` in src/day.stet says exactly which). If a figure over 2,000 g is its only
  fault, it's listed for that. Any weight that a repeat shows is the last that it settled at.
- **Only tested:** The tests cover a repeat's herders, its other reasons and whether it keeps its
  weight. They also cover refusing a sack that hung through two tags, counting one that's filled where
  it hangs, telling an empty sack from a repeat, and where one receipt ends.

### The zero
- **Proved:** Nothing is counted while the zero is known to hide a sack. Weighing an empty sack afresh
  ends any doubt, if the scale isn't zeroed or steady more than 50 g below zero for the rest of the
  day. On an ideal scale, pressing zero never makes a paid weight wrong or pays a sack twice. Such a
  scale starts true, never drifts, is only zeroed straight after a steady frame, and shows one figure
  of over 50 g all day, which is the true weight of every load's sack.
- **Only tested:** The tests cover pressing zero on a day when the tare is set or cleared, listing each
  zeroing under a load, and finding out later that a lighter or unseen sack was zeroed away.

### Rulings
- **Proved:** Rulings are accepted just if they follow the rules under "Closing the day", and their
  order doesn't change the closed day. Every sack and repeat ends in exactly one place: on one receipt,
  struck, or still to repeat. A ruling changes only what it names, and never a weight on the hook. Each
  herder has at most one receipt, and the grams before and after are the sums of the receipts.
- **Only tested:** The tests cover reading the file, which bad line is named, whether a repeat's tag or
  its empty sack was at fault, the order of receipts and lines, and the rest of what's under "Rulings".

### Damp
- **Proved:** Damp comes off once, only from the cashmere, and is rounded as "A wet day" says. Each
  receipt is still the sum of its lines. Damp never changes which sacks are paid, to whom, which are to
  be repeated, or which rulings are accepted.
- **Only tested:** The tests cover reading `--damp` and passing it on.

### The command
- **Only tested:** The tests cover the options, reading hex, the printed text, the counts under
  "Stream", the exit codes, and all of the C code. That code runs in a sandbox, with no access to your
  files.

`stet prove` checks the proofs, and `stet test --scripts` runs the tests. They act out generated days,
whole, damaged and with zero or tare pressed at awkward moments, and compare the receipts with what
really happened. They also run the built program on 24 hours of frames (13 MB), which takes under a
second.
