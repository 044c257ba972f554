# Reviews

## 2027-01-08, at 56cbaea
Three bugs, all rare. The first two need the tare to be cleared just as a sack comes off.

I ran the built program on frames from an encoder of my own. These found nothing wrong:
- 2,500 random days, each then closed in hex with shuffled rulings and damp, against separate arithmetic;
- 1,500 days of known sacks, whole or with bytes flipped, dropped or added, and a day cut at every byte;
- the 50 g and 100 g edges, odd rulings and `--damp` values, links, a full disk, and its own report as input;
- 24 hours of frames as 144,000 sacks, one load, constant tags, constant zeroings or noise: at most 1.1 s.

Steps below are for samples/act_out.c, one to a line, after `hold 400, tare 400, hold 0, tag 7`.

### Bugs
1. **One half-updated digit loses a sack, with no warning.** An 800 g sack settles, with an empty sack of
   400 g. The tare is cleared as the hook comes to rest, and for one frame the 4 and the 0 are both lit,
   which makes an 8. Give this to `--hex`:

       f20001003030303030303030377505  # tag 7
       f10101013f3f7f3f3f3f663f3f160f  # steady at 800 g, empty sack 0400
       f10201013f3f7f3f3f3f663f3f2017
       f10301013f3f7f3f3f3f663f3f321f
       f10401013f3f3f3f3f3f663f3f6215  # steady at 0 g
       f10501013f3f3f3f3f3f663f3f701d
       f10601013f3f3f3f3f3f7f3f3f0c12  # 0400 on its way to 0000 reads 0800
       f10701013f3f3f3f3f3f3f3f3f0036  # 0000

   Herder 7 should be paid 400 g, as they are if that frame reads 0400 or 0000, since SPEC.md rejects
   half-updated digits. There's no receipt and no repeat: it lists an empty sack of 800 g, and exits with 0.
2. **Clearing the tare before the hook has rested changes what the last load was.** NOTES.md says that a
   load within 50 g of the empty sack is an empty sack, and is weighed as usual if it's then filled.
   - `hold 400, swing 6000, hold 12400, swing 200, swing 20, tare 0` should pay 12,000 g, as it does
     without the `hold 400`, or with `hold 0` before the `tare 0`. It's a repeat that "settled at
     different weights", and has no weight, so no ruling can pay it.
   - `hold 430, swing 200, swing 20, tare 0` should list an empty sack. Herder 7 gets a receipt for 30 g,
     with exit code 0.
3. **A receipt's label can run into its weight.** Weigh 100 sacks of 100,000 g before any tag, and rule
   `repeat 100 herder 7`. The line should have a space after its label, as repeat 99's would. It reads
   `repeat 100100000 g -   400 g = 99600 g`. The sums are right.

### For the owner to decide
These follow the rules as written, but could hurt someone. I saw each one happen.

- **"Repeat all until it was put right" can lead to paying twice.** After `hold 60, zero 60, hold 60,
  hold 12460, hold 60`, the report says that, but the later sack is on a receipt. With 300 g in place
  of 60 g, and 12,000 g of cashmere in that zeroed sack, the receipt is also 400 g short.
- **A late slip can take away the whole day's receipts.** All become one repeat, which shows no weights
  and can only be struck. It happened when 60 g of zeroed wool fell off; when that wool stayed on, and
  one half-updated frame read below zero as the tare was cleared; and when the hook was lifted to -400 g
  for three frames, in a stream that had lost three frames earlier or began with the tare set. In that
  last case the report says that the scale was zeroed, though it never was.
- **Cashmere that never hangs steady can vanish, with exit code 0.** A sack that settles at 5,400 g, is
  topped up, swings around 12,400 g for four seconds and comes off is paid 5,000 g. One that swings like
  that and is then emptied where it hangs is just an empty sack.
- **Two sacks within 100 g can count once even if the hook rests between them,** when it flickers
  between 50 g and 60 g. One sack counts twice if it's held up steady for three frames. Both exit with 0.
- **A heavier empty sack is paid as cashmere** if it comes off before tare is pressed: `hold 600, hold 0`
  pays 200 g.
- **Input can be dropped without a word.** `--rulings a --rulings b` ignores a, so a sack that a strikes is
  paid. `--damp x --damp 3` is accepted. A rulings or hex file whose lines end in CR alone, and which
  begins with a comment, is read as empty.
- **A total with damp isn't the ticket's.** Two sacks of 5,010 g at 5% give 9,520 g, and not 9,519 g.
  That's the open question in NOTES.md.

The limits under "What it can't tell" in README.md are as it says, and the owner has settled them. A tare
under a full 1,900 g sack paid the next one 1,500 g short. A dropout of 129 frames, and a swap without a
rest, each lost a sack. 128 frames that were saved twice paid twice. All of those exit with 0. An `empty`
ruling on a zeroed sack, and an unseen zeroing, each paid 400 g short.

## 2027-01-08, second review, at a8979ba
Three more bugs, all rare. The code is the same, so those above still stand. I looked where that review
didn't, and these found nothing wrong:
- 100,000 frames with good checksums and odd bytes: the counts were right, and the decoders agreed;
- 2,000 random days, each shown gross and then partly net, with other counters and across the 4,096th
  frame, and then closed with a ruling on every repeat;
- two days joined, a scale that restarts under a sack, and a stream that's piped a byte at a time;
- odd file names, swapped arguments, closed input or output, a missing main.foreign, 16 runs at once,
  and numbers of over 64 bits in rulings;
- 120,000 herders with a sack each, and 430,000 herders on one load: at most 0.5 s.

I also put each readable mix of old and new segments at each change of the display, in ten short days.
Of those 1,941 runs, 25 changed a payment, all as in bug 2. Steps begin as in the review above.

### Bugs
1. **Pressing tare under a topped-up sack pays its earlier weight, with no warning.** A sack settles at
   5,400 g, and is topped up to 9,400 g, where it's steady but flickers. Tare is pressed, and it comes off.
   Give this to `--hex`:

       f20001003030303030303030377505  # tag 7
       f10101013f6d663f3f3f663f3f6b30  # steady at 5400 g, empty sack 0400
       f10201013f6d663f3f3f663f3f5d28
       f10301013f6d663f3f3f663f3f4f20
       f10401013f6f663f3f3f663f3f2f4c  # steady at 9400 g
       f10501013f6f66063f3f663f3f6010  # 9410 g
       f10601013f6f663f3f3f663f3f0b5c  # 9400 g
       f10701013f6f663f3f6f663f3f1568  # empty sack 9400
       f10801013f3f3f3f3f6f663f3f1640  # steady at 0 g
       f10901013f3f3f3f3f6f663f3f0448
       f10a01013f3f3f3f3f6f663f3f3250

   It should be a repeat, as it is if tare isn't pressed, since three frames in a row were steady more than
   100 g from the settled weight (NOTES.md). It prints `5400 g -   400 g =  5000 g`, which is 4,000 g short,
   and exits with 0. README.md calls that rule proved, but for weights of at most 150 g over "the empty
   sack's". That only holds here if the empty sack means the 9,400 g, and not the 400 g on the receipt.
2. **One half-updated frame as tare is pressed can cost the rest of the day's receipts.** Act out
   `swing 900, zero 0, tare 0, hold 400, tare 400, hold 0, hold 12400, hold 0, tag 8, hold 9400, hold 0`.
   The hook is knocked as it's zeroed, and the buyer does just what README.md advises. Replace the frame at
   byte 930 with `f13e01053f3f3f3f3f3f7f3f3f3500`, in which 0000 on its way to 0400 reads 0800.

   It should pay 12,000 g and 9,000 g, as it does if that digit is whole or unreadable, since SPEC.md rejects
   half-updated digits and weighing an empty sack afresh ends any doubt (rule 8). There are no receipts. Both
   sacks are in one repeat with no weight, so no ruling can pay them. It's the same if that frame has the new
   weight and the old 0000. NOTES.md's wording of "afresh", by single frames, doesn't allow for such a frame.
3. **A repeat can leave out a herder who may own the sack.** NOTES.md says that it names each herder whose
   turn it may have been, and each in the time that a zero is doubted. Each of these should name herder 8:
   - `hold 12400, zero 12400, tag 8, hold 12400`, where the stream ends, names only herder 7.
   - `hold 12400, tag 8, tag 7, hold 12400, hold 0` says that the tag changed, but names only herder 7.

### For the owner to decide
I saw each of these happen. The first seems likelier than any of the bugs.

- **Tare on a nearly bare hook makes the sacks themselves count as cashmere.** `hold 10, tare 10,
  hold 12410, hold 10` subtracts 10 g and pays 12,400 g for 12,000 g, with exit code 0. At exactly 0 g, the
  same press gives "no empty sack had been weighed". Should a figure of up to 50 g, a bare hook, do so too?
- **Numbers do shift if the stream grows after the rulings are written.** After `hold 60, zero 60, hold 60,
  hold 12460, hold 60`, sack 1 is herder 7's. Add `hold 0, zero 0, tare 0, hold 400, tare 400, hold 0, tag 8,
  hold 9400, hold 0`, and `sack 1 strike` strikes herder 8's. README.md says that the numbers "never shift",
  and doesn't say to wait until the day is all saved.
- **Clearing the tare can keep an unseen zeroing from being found out.** Take a stream that begins with the
  empty sack zeroed away: just `tag 7, tare 400, hold 0, hold 12000, hold 0, tare 0, hold -400`. It pays
  11,600 g, which is 400 g short. Without the `tare 0`, that sack is a repeat.
- **Filling a sack where it hangs is stricter than README.md's 150 g suggests.** `hold 460, hold 12460,
  hold 0` and `hold 400, hold 500, hold 12400, hold 0` are each a repeat with no weight.
