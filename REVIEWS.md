# Reviews

## 2027-01-08, at b67d304
One bug, which is slowness. I found no wrong order, price or figure, and no panic.

### What I tried
- About 165,000 small problems, with every lead time, with and without a standing order, against a
  separate solver that uses policy iteration in quad precision. The stocks, each line's figures and
  the long-run profit from every stock agreed within the tolerance. Six cards' averages differed
  from their limits, and five of those say that they drift. The sixth is right for its first 1,000
  years. Some lines miss a one-time gain, but the 21 that I followed up lost at most cents in ten
  years.
- About 3,300 cards with ranges against `--every-stock`, and a lookup on each.
- 13,000 larger problems for time, the edge of the limit on states, and both limits at once.
- Odd numbers, odds and lists, the largest amounts, ties, a full disk and a closed output.

### Bug
**1. With a standing order, a card can take two minutes, though it's solved in seconds.**

    tmp/main --wheel-cost 153 --wedges-per-wheel 32 --shelf-life 8 --cooler 4 \
      --price 7.50 --demand 7:1,10:14,13:70,16:14,19:1 \
      --markdown-price 5.50 --markdown-demand 20:5,22:90,24:5 --lead-time 1 --standing-order 4

It should take about 10 s. Adding `--coming 0 --stock 0,0,0,0,0,0,0` solves the same problem in 7 s,
and a plain loop that follows the card for 2,000 years gets its profit of 28.83 in 1 to 2 s. The
program printed nothing for 129 s, and then the right card, of 15,685 stocks. Without the standing
order it takes 0.1 s.

This one takes 87 s, where a lookup takes 1 s and the plain loop 1 to 2 s:

    tmp/main --wheel-cost 77 --wedges-per-wheel 24 --shelf-life 6 --cooler 6 \
      --price 5 --demand 9:1,15:14,21:70,27:14,33:1 \
      --markdown-price 3.75 --markdown-demand 20:1,23:14,26:70,29:14,32:1 \
      --lead-time 1 --standing-order 3

README.md warns that a full cooler can take minutes, but seconds would do for these. Of 3,000
problems with a standing order and a shelf life of 3 to 8 weeks, about 50 took over 10 s, and 4 took
over a minute.

### For the owner to decide
**1. A card can lose money for years to reach its long-run profit, and doesn't say so.**

    tmp/main --wheel-cost 60 --wedges-per-wheel 6 --shelf-life 3 --cooler 2 \
      --price 11.50 --demand 3:5,4:90,5:5 \
      --markdown-price 6.75 --markdown-demand 10:1,13:14,16:70,19:14,22:1 \
      --lead-time 1 --standing-order 2

The card prints a profit of 5.89 a week and markdowns in 0.0% of weeks, with no note. From an empty
cooler, she can expect to lose 16.84 a week in the first year, and to be 1,708 down after ten. It
has her mark down whenever two wheels arrive, until a rare week shifts the deliveries to a better
rhythm. With two lines' prices changed, she'd earn 5.48 a week in the long run, and be 2,724 up
after ten years. The card takes about 200 years to catch up with that.

The input in slow/rhythm.sh is worse. Its card prints -12.38, but loses 26.10 a week over ten years,
where the full price on one line would lose 12.70. Both cards are the best in the long run, as the
spec asks. Should the card say what the first year earns, or prefer a plan that pays sooner?

**2. The card can break the standing order when she could have kept it.** This is the open question
in NOTES.md. On the README's example:
- With `--standing-order 1`, one wheel a week always fits, and earns about 24.50. The card earns
  24.94 by ordering 2 into an empty cooler, and after two slow weeks it orders 0 (`--stock 8,12`).
  It falls short in 0.7% of weeks, or 3.9% with `--lead-time 1`. The ticket says "at least that
  many".
- With `--standing-order 2`, it falls short in 78% of weeks, and orders 1.14 wheels a week. If the
  dairy charges for the rest, the printed profit of 23.99 is really about 0.

Either card says "Order includes your standing order", even above lines that order 0. Only the help
and the README tell her otherwise. Should the card keep room for the standing order where it can,
and say how often it falls short?

## 2027-01-08, a second look, at 4d81478
Two new bugs: an ordinary problem can get no card, and ties don't always go as NOTES.md says. I found
no wrong profit or average, and no panic. The code hasn't changed, so all of the above still stands.

### What I tried
- About 1,900 larger cards, of up to 94,000 stocks and 52 weeks of shelf life, against a separate
  solver. The profit from every stock agreed within the tolerance. So did all six averages, on each
  card that doesn't say they drift. I also looked for exact ties on every line.
- About 35,000 problems for time, 2,900 of them with a lead time and a cooler that limits sales. I
  then varied the slowest by hand, and ran one to the solver's limit.
- About 900 cards and lookups with a standing order of 0, against the program from before that
  option (5e315b4). All were the same, byte for byte.
- Wheels that barely pay, commas in amounts, and missing values. An option that's given twice takes
  its last value.

### Bugs
**1. With a lead time and a busy stall, the solver can give up, or take minutes.**

    tmp/main --wheel-cost 65 --wedges-per-wheel 10 --shelf-life 3 --cooler 12 \
      --price 10.75 --demand 0:2,55:4,60:10,65:20,70:30,75:20,80:10,85:4 \
      --markdown-price 8.25 --markdown-demand 0:2,90:4,100:10,110:20,120:30,130:20,140:10,150:4 \
      --lead-time 2 --standing-order 4

That's about 70 wedges a week, with the market rained off once a year, and it's within both limits.
It should print a card of 31,031 stocks that earns 169.99 a week. Policy iteration finds such a plan
in under a second, and bounds the best profit from every stock between 169.9946 and 169.9948.

The program worked for 115 s, printed no card, and exited with 4: "the profit hadn't settled after
57,115 rounds". A lookup does the same. It suggests a demand that varies more, though this one runs
from 0 to 85. README.md says that giving up takes 5 to 15 minutes.

The slowness doesn't need a standing order. Without one, the card takes 192 s, where policy
iteration takes 1 s. Unlike in the first review's bug, a lookup is slow too, at 155 s. Nor does it
need a rare week. This takes 90 s to get 486.00, against 0.5 s:

    tmp/main --wheel-cost 118 --wedges-per-wheel 32 --shelf-life 3 --cooler 9 \
      --price 8.75 --demand 75:20,150:55,195:25 \
      --markdown-price 4.50 --markdown-demand 145:5,220:20,335:30,340:45 --lead-time 2

README.md allows for slow problems and for giving up, but seconds would do for these. They're
uncommon: 16 of the 2,900 took over 25 s on a busy machine, and none of those gave up.

**2. In an exact tie, the card can take the larger order, or mark down.** NOTES.md says that the
smaller order wins, and then the full price. No profit is lost, but she can be left with no cheese,
or pay for it weeks early.

    tmp/main --wheel-cost 106 --wedges-per-wheel 12 --shelf-life 3 --cooler 8 \
      --price 12.25 --demand 66:5,132:95 --markdown-price 10 --markdown-demand 181:10,362:90 \
      --lead-time 1 --coming 0 --stock 0,0

This is the line that she starts on. It should order no more than 5, and it orders 8. Following the
card for 2,000 weeks earns 327,559.00 with either on that line, so no gain is being put off. With 8,
she can expect 19 weeks with nothing at all to sell, after the first. With 5, there are none.

    tmp/main --wheel-cost 151 --wedges-per-wheel 16 --shelf-life 6 --cooler 5 \
      --price 10.75 --demand 14:20,16:80 --markdown-price 5.50 --markdown-demand 36:90,37:10 \
      --stock 0,0,0,0,7

This should order 1 wheel, for 151, and it orders 4, for 604. Both earn 61,419.91 in 3,000 weeks.

    tmp/main --wheel-cost 12 --wedges-per-wheel 6 --shelf-life 10 --cooler 2 \
      --price 8.25 --demand 0:10,1:90 --markdown-price 5.25 --markdown-demand 2:100 \
      --lead-time 1 --coming 0 --stock 0,0,0,0,0,5,0,0,0

This should charge the full price, and it marks down. Both earn 13,004.60 in 2,000 weeks.

Of the 1,900 cards, 86 had a line where a smaller order or the full price, taken once, earns the
same. I followed up only a few, so some of the others may be NOTES.md's exception for a gain that
would be put off forever.
