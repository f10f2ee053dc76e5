# cheese-card

cheese-card is for a market seller who buys soft cheese by the wheel, sells it in wedges and throws
out what gets too old. It works out how many wheels to order each week, and when to mark the cheese
down, for the highest profit in the long run. It prints the answer as a card to keep by the cooler.

## Getting a card
Build the program, and describe your stall to it:

    stet build
    tmp/main --wheel-cost 28 --wedges-per-wheel 8 --shelf-life 3 --cooler 3 \
      --price 7 --demand 2:15,5:25,8:30,11:20,15:10 \
      --markdown-price 5 --markdown-demand 7:20,11:35,15:30,20:15

The shelf life is in weeks, and counts the week in which a wheel arrives. The cooler's space is in
wheels, and both prices are for a wedge. Each demand is a list of `WEDGES:PERCENT` that adds up to
100, so `2:15` means that customers want 2 wedges in 15% of weeks. The example prints this card:

```
Cheese card: room for 3 wheels of 8 wedges, at 28.00 a wheel

Each week, throw out what you've had for 3 weeks, and find the wedges
that are left below. Order that many wheels, and sell the oldest first.

1 wk old  2 wk old  Order          Price     Waste    Sellout
       0       0-2      2           7.00       0.0       0.0%
       0       3-9      1           7.00   0.1-2.3  0.0-10.0%
       0     10-16      1  markdown 5.00   0.6-3.8  0.0-15.0%
       0     17-24      0  markdown 5.00  4.7-11.3  0.0-15.0%
     1-2         0      2           7.00       0.0       0.0%
     3-8         0      1           7.00       0.0  0.0-10.0%
       8       1-2      1           7.00       0.0       0.0%
       8       3-8      0           7.00   0.1-1.6  0.0-10.0%
       8      9-16      0  markdown 5.00   0.4-3.8  0.0-15.0%
    9-10         0      1           7.00       0.0       0.0%
   11-16         0      0           7.00       0.0  0.0-10.0%
      16       1-3      0           7.00   0.0-0.1       0.0%
      16       4-8      0  markdown 5.00   0.0-0.2       0.0%
   17-19         0      0           7.00       0.0       0.0%
   20-24         0      0  markdown 5.00       0.0       0.0%

Waste is the wedges you can expect to throw out at the end of that week.
Sellout is the chance that somebody wants a wedge and you have none.

In the long run, starting with an empty cooler:
  Profit     25.60  a week
  Ordered     0.97  wheels a week
  Sold        7.58  wedges a week
  Waste       0.20  wedges a week
  Sellouts    4.8%  of weeks
  Markdowns   0.9%  of weeks

The card covers 73 stocks. Profit settled after 38 rounds.
```

## Reading the card
Each week, count the wedges of each age, and find the line that has those counts. With 8 wedges from
last week and 12 from the week before, you order nothing and sell every wedge at 5.00.

A range under Waste or Sellout runs from the lowest figure to the highest among that line's stocks.
Add `--every-stock` to give each stock its own line.

## Lead times
If wheels take from 1 to 4 weeks to arrive, add `--lead-time WEEKS`. The card gains a column for
each of those weeks, which counts the wheels due, soonest first. Each week you throw out what has
expired, take the delivery, choose the price, order and sell. With `--lead-time 1`, the example
earns 24.85 a week.

An order has to fit on the day it arrives, even if nothing sells until then. That counts every
wheel, on hand or on order, that would still be in date that day, with a whole place for a cut one.

## Standing orders
If you've agreed to take some wheels every week, add `--standing-order WHEELS`. The card then orders
at least that many, even at a loss, and more where that pays. Order includes the standing wheels,
which have the same cost and lead time as any others.

The card still never overfills the cooler. Where the standing wheels won't all fit, it orders those
that will, and you have to tell the dairy. With `--standing-order 2`, the example earns 23.99 a
week, and its card adds two lines:

```
Order is less than your standing order in 78.2% of weeks.
In the first year, expect a profit of 23.29 a week.
```

The percentage is a long-run average. The first year is the first 52 weeks from an empty cooler with
nothing on order. Its profit is the expected sales, less the cost of the wheels ordered, divided by
52. The best plan can take many years to pay, so a first year far below Profit is a warning.

## Looking up one line
To print just this week's line, give `--stock` the wedges left, one week old first, and `--coming`
the wheels due, soonest first. Adding `--lead-time 1 --coming 1 --stock 0,3` to the example prints:

```
Due now  1 wk old  2 wk old  Order  Price  Waste  Sellout
      1         0         3      1   7.00    0.1    10.0%
```

Leave out `--coming` if there's no lead time, and `--stock` if the shelf life is 1. A stock is
refused if it would overfill the cooler, or if selling the oldest first couldn't leave it, as with
two cut wheels.

## Limits
A problem can have 250,000 states, where a state is a stock together with an order that fits. Each
week of lead time multiplies the states. The states times the levels of demand at both prices can
come to 250 million, which takes about 1 GB.

The program exits with 1 if the problem is too large, 2 for a mistake in the options, 3 if the card
couldn't be written, and 4 if it gave up.

**Some problems are slow.** Even the largest usually take a few seconds. It can take minutes if
there are hundreds of levels of demand, if a wheel has hundreds of wedges, or if a standing order
keeps a large cooler full. A lookup solves the whole problem too.

**The solver can give up.** If the profit hasn't settled within its limit on work, which takes from
two minutes to tens of minutes, it prints no card. That can happen to those slow problems, or where
the best plan hangs on an extremely rare run of weeks.

**A tie can be missed.** Where two choices earn the same, the card takes the smaller order, and then
the full price. It can miss a tie that takes a thousand years to come out even, that rounding hides,
or that's too much work to check. That costs no profit, and the card doesn't mention it.

NOTES.md has the exact limits, and what the program assumes about the stall.

## What's proved, and what's only tested
These rules are proved for every problem, with any lead time and any standing order:
- Unless the solver gives up, each stock gets one order and one price. The order is whole wheels
  that will fit when they arrive, even if nothing sells. It's at least the standing order, or else
  all that fits.
- The card covers every stock that wouldn't overfill the cooler in any week, and has only its oldest
  wheel cut. If you follow the card, you have another such stock next week, whatever sells.
- Each of those stocks falls within exactly one line, which has its order and price. Any other stock
  falls within none.
- In a week, the oldest wedges sell first, the rest grow older, and those in their last week are
  thrown out. None appears or vanishes. Only the wheels due now arrive, and the others come a week
  nearer. The solver plans by those same rules.
- The check on a lookup passes just the stocks that the card covers, and its line says the same as
  with `--every-stock`.
- A problem is refused as too large just when it's over the limits above, and before any stock is
  listed.
- Listing the stocks, solving, averaging and making the card all end, though they may be slow.

The proofs start from the problem as it was read, and stop at what each line says. They assume that
a run doesn't crash or run out of memory. Indexes and overflow are checked as the program runs, and
so is that the profit has settled.

That the card earns the most, and that its figures are right, are only tested. The tests follow the
cards of small generated problems in a separate model that tracks each wedge, and check these
things:
- No plan earns more in the long run, beyond the tolerance in NOTES.md, and no line passes up a
  clear gain.
- Ties go to the smaller order, and then to the full price.
- Each line's Waste and Sellout, the long-run averages and a standing order's two figures are what
  following the card gives.

Reading the options, laying out the card and following a wheel through all of its weeks are also
only tested.

Run `stet prove` for the proofs, and `stet test --scripts` for the tests, which include problems at
the limit on states. The scripts in slow/ reach the limits on levels of demand and on averaging. Run
them by hand, as in `PROGRAM=tmp/main slow/levels.sh`.
