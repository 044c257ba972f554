# Cashmere Scale Stream Reader

This program works out how much cashmere a buyer has bought from each herder. A herder shows a tag,
and hangs sacks on the buyer's scale, which sends a stream of frames that describe its display. The
program reads a day's saved stream. It prints a receipt for each herder's visit, and lists the
weighings that can't be trusted and have to be repeated. The buyer can then close the day by ruling on
any sack or repeat, and can take a percentage off for damp.

The scale also shows a *figure* for the empty sack, which the buyer sets by pressing tare. The program
subtracts that figure from each sack, once.

It replaces the C decoder in legacy/, and compares every valid frame with it. legacy/scale_frame.h
describes the frames, and NOTES.md has the finer rules.

## Running it
You need Stet and a C compiler. The program, tmp/main, needs the folder main.foreign beside it. It reads
the file that you name, or else standard input. From the project's top, these commands build it, act
out samples/morning.txt with the old encoder, and read the result:

    stet build
    cc -o tmp/act_out samples/act_out.c legacy/scale_frame.c
    tmp/act_out < samples/morning.txt > tmp/morning.bin
    tmp/main tmp/morning.bin

It prints this, and exits with 1 because there's a weighing to repeat. A sack's line is the weight on
the hook, less the empty sack.

    Receipt for herder 1042
      sack 1     12400 g -   400 g = 12000 g
      sack 2      9410 g -   400 g =  9010 g
      total: 21010 g in 2 sacks

    Receipt for herder 2077
      sack 3      7650 g -   400 g =  7250 g
      total: 7250 g in 1 sack

    Weighings to repeat
      repeat 1: herder 2077, after sack 2 (byte 1590): it never settled

    Empty sacks weighed
      400 g, before any sack (byte 300)

    Stream
      valid frames: 139
      half-updated or unreadable: 1
      damaged bytes: 0
      disagreements with the old decoder: 0

With `--hex`, the stream is read as text, so that it can be quoted in a fault report:

    od -An -v -tx1 tmp/morning.bin > tmp/morning.hex
    tmp/main --hex tmp/morning.hex

Each byte is two adjacent hex digits, in either case. Spaces, tabs and line ends (LF or CRLF) between
bytes are ignored, as is everything from `#` to the end of its line. Anything else, or a lone digit,
gives no report, and an error that names the first bad line.

Giving `--hex`, `--rulings` or `--damp` twice gives exit code 2, no report, and an error that names it.

| Exit code | Meaning |
|-|-|
| 0 | There's nothing to repeat. |
| 1 | Some weighings are to be repeated. The receipts leave them out. |
| 2 | The command line is wrong, the stream, its hex or the rulings couldn't be read, or a ruling is bad. |
| 3 | The report couldn't be written. |
| 4 | The decoders disagreed. The report is printed without those frames. |

## Closing the day
First read the report without rulings:

    tmp/act_out < samples/afternoon.txt > tmp/afternoon.bin
    tmp/main tmp/afternoon.bin

It pays herder 7 for sacks 1 and 2, and herder 8 for sack 3, and lists these. A repeat shows its weight
if nothing but its tag or its empty sack is at fault.

    Weighings to repeat
      repeat 1: herder 7 or 8, after sack 2 (byte 1065): the herder's tag changed while it hung; 9400 g on the hook
      repeat 2: herder 8, after sack 2 (byte 1530): it never settled

Write your rulings by that report's numbers, **once the day is all saved.** Rulings don't shift the
numbers, but a stream that grows can. This is samples/afternoon.rulings:

    sack 2 herder 8    # the tag was shown late
    repeat 1 herder 8
    repeat 2 strike    # weighed again as sack 3

**A repeat that was weighed again must be struck. Paying it pays twice for one sack,** and the program
can't tell.

    tmp/main --rulings samples/afternoon.rulings tmp/afternoon.bin

Each herder now gets one receipt for the whole day, even if the file is empty, and only the repeats with
no ruling stay listed. The report begins:

    Receipt for herder 7
      sack 1     12400 g -   400 g = 12000 g
      total: 12000 g in 1 sack

    Receipt for herder 8
      sack 2      7400 g -   400 g =  7000 g
      repeat 1    9400 g -   400 g =  9000 g
      sack 3      6400 g -   400 g =  6000 g
      total: 22000 g in 3 sacks

    Rulings
      before: 25000 g in 3 sacks
      sack 2: was 7000 g for herder 7, now 7000 g for herder 8
      repeat 1: now 9000 g for herder 8
      repeat 2: now struck
      after: 34000 g in 4 sacks

| After `sack N` or `repeat N` | Meaning |
|-|-|
| `herder H` | It belongs to that herder, from 0 to 999999999, whether or not their tag was read. |
| `empty G` | Subtract G grams in place of the scale's figure. G is from 1 to 2000, and less than the weight on the hook. |
| `strike` | It's neither paid nor to be repeated. |

An item may have one ruling, or a `herder` and an `empty`. A repeat without a weight can only be struck.
Any other needs `herder` to be paid if its tag was at fault, and `empty` if its empty sack was, whichever
reason is printed.

Words are lower case, and parted by spaces or tabs. Numbers are digits alone. Blank lines are ignored,
as is everything from `#` on. A bad line gives no report, and an error that names it.

## A wet day
`--damp P` takes P percent off each paid line's cashmere, which is what's left after the empty sack. P is
a whole number from 1 to 30, in digits alone. It works with or without `--hex` and `--rulings`.

    tmp/main --damp 3 tmp/afternoon.bin

Each line then shows its deduction after the empty sack:

    Receipt for herder 7, less 3% for damp
      sack 1     12400 g -   400 g -   360 g = 11640 g
      sack 2      7400 g -   400 g -   210 g =  6790 g
      total: 18430 g in 2 sacks

A deduction is rounded to the nearest gram, and an exact half down, in the herder's favour. **The total is
always the sum of the lines.** Taking P percent off the whole receipt at once can give a little more or
less: up to 1 g for two sacks, and 5 g for ten.

Every weight under "Rulings" has the damp taken off too. A paid repeat loses the same percentage as a
sack, and a ruled empty sack comes off first. Nothing comes off the weights under "Weighings to repeat"
and "Empty sacks weighed".

## At the scale
**Clear the tare and weigh an empty sack at the start of each day, and after pressing zero.** Let the
sack hang steady, press tare, and let it hang steady again. Then take it off, and let the hook rest.

If the zero is in doubt, all that's weighed is listed to repeat. Weighing an empty sack afresh in that
way ends the doubt, and the sacks after it count again. Merely hanging one doesn't.

No empty sack weighs over 2,000 g. While the scale's figure for it is higher, as it is if you press
tare under a full sack, sacks are listed to repeat. Clear the tare, and weigh an empty sack.

Nor does one weigh 50 g or less. Such a figure, as from pressing tare on a bare hook, counts as 0000.

Once a sack has settled, pressing or clearing the tare as it comes off doesn't change what it was, unless
the new figure is within 50 g of its weight. Then the scale has taken that load as the empty sack.

### Half-updated frames
As the figure changes, one frame can mix old and new segments into digits that look whole, such as 0800
between 0400 and 0000. A display frame's digits are treated as unreadable, and it's counted under
"half-updated or unreadable", when all of these hold of the frames as they were sent:
- the display frames on both sides of it are steady and readable, with no frame lost in between, and none
  of the three is marked as zeroing;
- those two show different figures, and weights on the hook within 50 g of each other;
- it shows neither figure, or a weight on the hook more than 50 g from both.

Any other half-updated digit that looks whole is read as shown.

## Limits
- A full sack of up to 2,000 g can still be taken as the empty one. Later sacks are then paid short,
  so look at what each receipt subtracts.
- A heavier empty sack that comes off before tare is pressed is paid as cashmere, unless you strike it.
- To be filled where it hangs, a sack must have last settled within 50 g of the figure.
- Cashmere that's added to a sack but never hangs steady isn't seen.
- A sack that's held up steady counts twice, and two sacks that are swapped without the hook resting
  can count once.
- A dropout of about 13 seconds, or a multiple of that, can go unnoticed, and a stretch that's saved
  twice is paid twice.
- A sack that's zeroed away isn't always found out, and drift, wool or a lifted hook can send good
  weighings to be repeated.
- A zero that's found out late can turn many earlier sacks into one repeat with no weights.
- The report can say "repeat all until it was put right" while it pays later sacks. **A sack that's on
  a receipt mustn't be weighed again.**
- A repeat's weight is what hung on top of the zero. If you pressed zero under its empty sack, in place
  of tare, `empty` would subtract that sack a second time. Strike it, and weigh it again.
- A repeat can leave out a herder whose tag was followed at once by another, or was read under a zeroed
  sack just before the stream ends.
- In a rulings or hex file whose lines end in CR alone, a comment hides all the rest.

## What's proved
These hold for every stream on which the program finishes. They're about the figures that it works
out, since printing them is only tested. They go by what the scale showed, so the limits under "What it
can't tell" still apply.

Several rules rely on four steps that are only tested: recognizing that zero was pressed, working out
the weight on a swinging hook, telling whether frames were lost, and telling whether a tag begins a
new turn.

These are about the day before any rulings or damp.

- **An unreadable digit is never guessed.** Any weight that's read from a frame is exactly the one
  that its segments and its sign show.
- **A frame that's taken as half-updated gives what an unreadable one would,** and every other frame is
  read as shown. Picking those frames by the rule above, and counting them, are only tested.
- **Every valid frame is compared with the old decoder,** wherever it begins. It's used if they
  agree, and otherwise it's listed and isn't used. Which bytes make a valid frame is only tested.
- **A sack is paid at the last weight that it settled at,** which takes three steady frames in a row.
  All the weights that it settled at were within 100 g of each other, and no three frames in a row were
  steady more than 100 g from the last. Weights of at most 150 g over the empty sack's are left out of
  that, so that a sack can be filled where it hangs.
- **A counted sack is judged by the very figure that's subtracted from it.** Those 150 g are measured
  from that figure, and the sack is more than 50 g heavier than it.
- **A sack goes on the receipt of the latest tag** before it last settled, and no frame's counter showed
  a lost tag in between. Refusing a sack that hung through an earlier or later tag is only tested.
- **The scale's figure for the empty sack is subtracted exactly once,** whether or not the scale had
  already subtracted it. Nothing is counted while the zero is known to hide a sack, which means as much
  as the empty sack, less 50 g. A lighter sack, or one that's zeroed away unseen, can still come off twice.
- **No receipt subtracts an empty sack of over 2,000 g.** A sack that's good in every other way, as
  described below, is then listed to repeat for that reason.
- **No receipt subtracts an empty sack of 50 g or less,** and no repeat keeps such a figure, so only an
  `empty` ruling can give one.
- **A sack counts once until the scale has returned to empty.** Between any two weighings on the
  receipts, three frames in a row were steady within 50 g of a zero that wasn't known to hide a sack.
- **On an ideal scale, pressing zero never makes a paid weight wrong.** Each is the cashmere that was
  really on the hook, and the hook was really bare between any two. An ideal scale starts at a true zero,
  doesn't drift, and is only zeroed straight after a steady frame of its load. From its first frame to its
  last it shows one empty sack, of over 50 g, and every load is in a sack of that weight. So for a day on
  which the tare is set or cleared, as "At the scale" advises, this is only tested.
- **Each receipt's total is the sum of its weighings,** and each counted weighing is on one receipt.
- **A repeat's weight is the last that it settled at,** in the same sense as a sack's, and only a
  repeat for its tag or its empty sack has one. That each such repeat with no other fault has its
  weight is only tested.
- **Whatever hangs for three frames is part of a load,** which lasts until the scale is next known to
  be empty. There are as many weighings, repeats and empty sacks as there are loads.
- **Every good sack is on a receipt.** A sack is good if, from one return to empty to the next:
  - it's one known herder's turn;
  - no three frames in a row could have shown an empty hook or another steady weight, given that a lost
    or unreadable frame could have shown anything;
  - it settles, always within 100 g, and more than 50 g above an empty sack of 51 to 2,000 g;
  - the scale's figure once the hook has rested isn't within 50 g of its last settled weight;
  - the scale isn't zeroed, its zero hides no sack, and it's never steady more than 50 g below that
    zero, whether then, earlier or later, unless an empty sack is weighed afresh in between.
- **Weighing an empty sack afresh ends any doubt about the zero,** whatever came before. Once the
  scale has returned to empty, each sack that meets the first three of those conditions is on a
  receipt, if for the rest of the day the scale isn't zeroed or steady more than 50 g below zero.

These are about closing the day, from the rulings as they've been read from their file.

- **Every sack and repeat ends in exactly one place:** once on one receipt, struck, or still to repeat.
  It's struck just if a ruling strikes it, and a repeat stays listed just if no ruling names it.
- **No ruling changes or invents a weight on the hook.** Each paid line has its item's weight, and
  subtracts one empty sack of 1 to 2,000 g. Its herder and its empty sack are those that were ruled for
  it, or else those that it had.
- **Each herder has at most one receipt,** which is the sum of its lines. The totals in grams before and
  after are the sums of the receipts.
- **Rulings are accepted just if they follow the rules** under "Closing the day". Working out whether a
  repeat's tag or its empty sack was at fault is only tested.
- **The order of the rulings changes nothing:** neither whether they're accepted, nor the closed day.

These are about damp, with or without rulings, from the percentage as it's been read.

- **Damp comes off once, and only from the cashmere.** A line's deduction is P percent of what's left
  after its empty sack, to the nearest gram, with an exact half rounded down. It never adds to a sack or
  takes all of it. With no damp, nothing comes off.
- **Each receipt is still the sum of its lines,** all at the day's one percentage. Its total is within
  half a gram for each line of its cashmere less exactly P percent.
- **Damp never changes which sacks are paid, to whom, or which are to be repeated,** nor which rulings
  are accepted.

## What's only tested or checked
These are only tested: the four steps above, the checksums, finding out afterward that a lighter or
unseen sack was zeroed away, listing each zeroing under a load, the herders and any other reason given
for a repeat, telling an empty sack from a repeat, that a sack which is filled where it hangs gets
counted, where one receipt ends and the next begins, reading hex, reading the rulings, which bad line
is named, the order of a closed day's receipts and lines, the items, their weights and the counts under
"Rulings", reading `--damp` and passing it on, refusing a repeated option, picking and counting the
half-updated frames, the printed text, the exit codes, and all of the C code.

The tests act out generated days, whole, damaged, in a sling, after any trouble, and with zero pressed
at any moment or unseen, and compare the receipts with what really happened. They touch tare as any
load comes off, and compare the half-updated frames with those that a plain model picks. They close
generated days by shuffled rulings, with and without damp. They also run the built program on 24 hours of
frames (13 MB), which takes under a second, on the same in hex, with two rulings on every sack, and with damp.

That the two decoders agree is checked on every valid frame of every run. The C code runs in a
sandbox, with no access to your files.
