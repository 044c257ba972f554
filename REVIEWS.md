# Reviews

## 2027-01-08, at 56cbaea
Three bugs, all rare. The first two need the tare to be cleared just as a sack comes off.

I ran the built program on frames from an encoder of my own. These found nothing wrong:
- 2,500 random days, each then closed in hex with shuffled rulings and damp, against separate arithmetic;
- 1,500 days of known sacks, whole or with bytes flipped, dropped or added, and a day cut at every byte;
- the 50 g and 100 g edges, odd rulings and `--damp` values, links, a full disk, and its own report as input;
- 24 hours of frames as 144,000 sacks, one load, constant tags, constant zeroings or noise: at most 1.1 s.

Steps below are for samples/act_out.c, one to a line, after `hold 400, tare 400, hold 0, tag 7`.

### Bugs
1. **One half-updated digit loses a sack, with no warning.** An 800 g sack settles, with an empty sack of
   400 g. The tare is cleared as the hook comes to rest, and for one frame the 4 and the 0 are both lit,
   which makes an 8. Give this to `--hex`:

       f20001003030303030303030377505  # tag 7
       f10101013f3f7f3f3f3f663f3f160f  # steady at 800 g, empty sack 0400
       f10201013f3f7f3f3f3f663f3f2017
       f10301013f3f7f3f3f3f663f3f321f
       f10401013f3f3f3f3f3f663f3f6215  # steady at 0 g
       f10501013f3f3f3f3f3f663f3f701d
       f10601013f3f3f3f3f3f7f3f3f0c12  # 0400 on its way to 0000 reads 0800
       f10701013f3f3f3f3f3f3f3f3f0036  # 0000

   Herder 7 should be paid 400 g, as they are if that frame reads 0400 or 0000, since SPEC.md rejects
   half-updated digits. There's no receipt and no repeat: it lists an empty sack of 800 g, and exits with 0.
2. **Clearing the tare before the hook has rested changes what the last load was.** NOTES.md says that a
   load within 50 g of the empty sack is an empty sack, and is weighed as usual if it's then filled.
   - `hold 400, swing 6000, hold 12400, swing 200, swing 20, tare 0` should pay 12,000 g, as it does
     without the `hold 400`, or with `hold 0` before the `tare 0`. It's a repeat that "settled at
     different weights", and has no weight, so no ruling can pay it.
   - `hold 430, swing 200, swing 20, tare 0` should list an empty sack. Herder 7 gets a receipt for 30 g,
     with exit code 0.
3. **A receipt's label can run into its weight.** Weigh 100 sacks of 100,000 g before any tag, and rule
   `repeat 100 herder 7`. The line should have a space after its label, as repeat 99's would. It reads
   `repeat 100100000 g -   400 g = 99600 g`. The sums are right.

### For the owner to decide
These follow the rules as written, but could hurt someone. I saw each one happen.

- **"Repeat all until it was put right" can lead to paying twice.** After `hold 60, zero 60, hold 60,
  hold 12460, hold 60`, the report says that, but the later sack is on a receipt. With 300 g in place
  of 60 g, and 12,000 g of cashmere in that zeroed sack, the receipt is also 400 g short.
- **A late slip can take away the whole day's receipts.** All become one repeat, which shows no weights
  and can only be struck. It happened when 60 g of zeroed wool fell off; when that wool stayed on, and
  one half-updated frame read below zero as the tare was cleared; and when the hook was lifted to -400 g
  for three frames, in a stream that had lost three frames earlier or began with the tare set. In that
  last case the report says that the scale was zeroed, though it never was.
- **Cashmere that never hangs steady can vanish, with exit code 0.** A sack that settles at 5,400 g, is
  topped up, swings around 12,400 g for four seconds and comes off is paid 5,000 g. One that swings like
  that and is then emptied where it hangs is just an empty sack.
- **Two sacks within 100 g can count once even if the hook rests between them,** when it flickers
  between 50 g and 60 g. One sack counts twice if it's held up steady for three frames. Both exit with 0.
- **A heavier empty sack is paid as cashmere** if it comes off before tare is pressed: `hold 600, hold 0`
  pays 200 g.
- **Input can be dropped without a word.** `--rulings a --rulings b` ignores a, so a sack that a strikes is
  paid. `--damp x --damp 3` is accepted. A rulings or hex file whose lines end in CR alone, and which
  begins with a comment, is read as empty.
- **A total with damp isn't the ticket's.** Two sacks of 5,010 g at 5% give 9,520 g, and not 9,519 g.
  That's the open question in NOTES.md.

The limits under "What it can't tell" in README.md are as it says, and the owner has settled them. A tare
under a full 1,900 g sack paid the next one 1,500 g short. A dropout of 129 frames, and a swap without a
rest, each lost a sack. 128 frames that were saved twice paid twice. All of those exit with 0. An `empty`
ruling on a zeroed sack, and an unseen zeroing, each paid 400 g short.
