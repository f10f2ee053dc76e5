# Reviews

## 2027-01-08, at b67d304
One bug, which is slowness. I found no wrong order, price or figure, and no panic.

### What I tried
- About 165,000 small problems, with every lead time, with and without a standing order, against a
  separate solver that uses policy iteration in quad precision. The stocks, each line's figures and
  the long-run profit from every stock agreed within the tolerance. Six cards' averages differed
  from their limits, and five of those say that they drift. The sixth is right for its first 1,000
  years. Some lines miss a one-time gain, but the 21 that I followed up lost at most cents in ten
  years.
- About 3,300 cards with ranges against `--every-stock`, and a lookup on each.
- 13,000 larger problems for time, the edge of the limit on states, and both limits at once.
- Odd numbers, odds and lists, the largest amounts, ties, a full disk and a closed output.

### Bug
**1. With a standing order, a card can take two minutes, though it's solved in seconds.**

    tmp/main --wheel-cost 153 --wedges-per-wheel 32 --shelf-life 8 --cooler 4 \
      --price 7.50 --demand 7:1,10:14,13:70,16:14,19:1 \
      --markdown-price 5.50 --markdown-demand 20:5,22:90,24:5 --lead-time 1 --standing-order 4

It should take about 10 s. Adding `--coming 0 --stock 0,0,0,0,0,0,0` solves the same problem in 7 s,
and a plain loop that follows the card for 2,000 years gets its profit of 28.83 in 1 to 2 s. The
program printed nothing for 129 s, and then the right card, of 15,685 stocks. Without the standing
order it takes 0.1 s.

This one takes 87 s, where a lookup takes 1 s and the plain loop 1 to 2 s:

    tmp/main --wheel-cost 77 --wedges-per-wheel 24 --shelf-life 6 --cooler 6 \
      --price 5 --demand 9:1,15:14,21:70,27:14,33:1 \
      --markdown-price 3.75 --markdown-demand 20:1,23:14,26:70,29:14,32:1 \
      --lead-time 1 --standing-order 3

README.md warns that a full cooler can take minutes, but seconds would do for these. Of 3,000
problems with a standing order and a shelf life of 3 to 8 weeks, about 50 took over 10 s, and 4 took
over a minute.

### For the owner to decide
**1. A card can lose money for years to reach its long-run profit, and doesn't say so.**

    tmp/main --wheel-cost 60 --wedges-per-wheel 6 --shelf-life 3 --cooler 2 \
      --price 11.50 --demand 3:5,4:90,5:5 \
      --markdown-price 6.75 --markdown-demand 10:1,13:14,16:70,19:14,22:1 \
      --lead-time 1 --standing-order 2

The card prints a profit of 5.89 a week and markdowns in 0.0% of weeks, with no note. From an empty
cooler, she can expect to lose 16.84 a week in the first year, and to be 1,708 down after ten. It
has her mark down whenever two wheels arrive, until a rare week shifts the deliveries to a better
rhythm. With two lines' prices changed, she'd earn 5.48 a week in the long run, and be 2,724 up
after ten years. The card takes about 200 years to catch up with that.

The input in slow/rhythm.sh is worse. Its card prints -12.38, but loses 26.10 a week over ten years,
where the full price on one line would lose 12.70. Both cards are the best in the long run, as the
spec asks. Should the card say what the first year earns, or prefer a plan that pays sooner?

**2. The card can break the standing order when she could have kept it.** This is the open question
in NOTES.md. On the README's example:
- With `--standing-order 1`, one wheel a week always fits, and earns about 24.50. The card earns
  24.94 by ordering 2 into an empty cooler, and after two slow weeks it orders 0 (`--stock 8,12`).
  It falls short in 0.7% of weeks, or 3.9% with `--lead-time 1`. The ticket says "at least that
  many".
- With `--standing-order 2`, it falls short in 78% of weeks, and orders 1.14 wheels a week. If the
  dairy charges for the rest, the printed profit of 23.99 is really about 0.

Either card says "Order includes your standing order", even above lines that order 0. Only the help
and the README tell her otherwise. Should the card keep room for the standing order where it can,
and say how often it falls short?
