# cheese-card

Works out how many wheels of a soft cheese to order each week, and when to mark it down, for the
highest long-run profit. It lists every stock that the cooler can hold, runs value iteration until
the profit settles, with policy iteration to help where that's slow, and prints a card to keep by
the cooler.

    stet build
    tmp/main --wheel-cost 28 --wedges-per-wheel 8 --shelf-life 3 --cooler 3 \
      --price 7 --demand 2:15,5:25,8:30,11:20,15:10 \
      --markdown-price 5 --markdown-demand 7:20,11:35,15:30,20:15

The shelf life is in weeks, the cooler's space is in wheels, and prices are for a wedge. Demand is a
list of `WEDGES:PERCENT` that adds up to 100, so `2:15` means that customers want 2 wedges in 15% of
weeks. That example prints:

```
Cheese card: room for 3 wheels of 8 wedges, at 28.00 a wheel

Each week, throw out what you've had for 3 weeks, and find the wedges
that are left below. Order that many wheels, and sell the oldest first.

1 wk old  2 wk old  Order          Price     Waste    Sellout
       0       0-2      2           7.00       0.0       0.0%
       0       3-9      1           7.00   0.1-2.3  0.0-10.0%
       0     10-16      1  markdown 5.00   0.6-3.8  0.0-15.0%
       0     17-24      0  markdown 5.00  4.7-11.3  0.0-15.0%
     1-2         0      2           7.00       0.0       0.0%
     3-8         0      1           7.00       0.0  0.0-10.0%
       8       1-2      1           7.00       0.0       0.0%
       8       3-8      0           7.00   0.1-1.6  0.0-10.0%
       8      9-16      0  markdown 5.00   0.4-3.8  0.0-15.0%
    9-10         0      1           7.00       0.0       0.0%
   11-16         0      0           7.00       0.0  0.0-10.0%
      16       1-3      0           7.00   0.0-0.1       0.0%
      16       4-8      0  markdown 5.00   0.0-0.2       0.0%
   17-19         0      0           7.00       0.0       0.0%
   20-24         0      0  markdown 5.00       0.0       0.0%

Waste is the wedges you can expect to throw out at the end of that week.
Sellout is the chance that somebody wants a wedge and you have none.

In the long run, starting with an empty cooler:
  Profit     25.60  a week
  Ordered     0.97  wheels a week
  Sold        7.58  wedges a week
  Waste       0.20  wedges a week
  Sellouts    4.8%  of weeks
  Markdowns   0.9%  of weeks

The card covers 73 stocks. Profit settled after 38 rounds.
```

With 8 wedges from last week and 12 from the week before, she orders nothing and sells at 5.00. A
range under Waste or Sellout runs from the lowest to the highest for that line's stocks. Add
`--every-stock` to give each stock its own line and figures.

## Ordering ahead
That card is for wheels that arrive as soon as they're ordered. If they take from 1 to 4 weeks, add
`--lead-time WEEKS`. Each week she throws out what has expired, takes the delivery that's due,
chooses the price, orders, and sells. A wheel's shelf life counts from the week it arrives.

The card gains a column for each week of lead time, which counts the wheels due, soonest first. With
`--lead-time 1`, the example earns 24.85 a week, and its card begins:

```
Each week, throw out what you've had for 3 weeks, and find the wheels that
are due and the wedges that are left below. This week's delivery counts
under Due now, and not among the wedges left. Order that many wheels, to
arrive 1 week later, and sell the oldest first.

Due now  1 wk old  2 wk old  Order          Price     Waste      Sellout
      0         0      0-10      2           7.00   0.0-3.1  30.0-100.0%
      0         0     11-24      2  markdown 5.00  0.8-11.3    0.0-45.0%
      0       1-8         0      2           7.00       0.0  30.0-100.0%
```

An order has to fit on the day it arrives, even if nothing sells until then. That counts every
wheel, on hand or on order, that would still be in date that day, with a whole place for a cut one.
The card covers each count of wedges with every set of wheels due that wouldn't overfill the cooler
in any week. Waste and Sellout are still this week's, and count the wheels due now.

## A standing order
If she has agreed to take some wheels every week, add `--standing-order WHEELS`. The card then orders
at least that many, even at a loss, and more where that pays. Order is the whole order, with the
standing wheels included, and they have the same cost and lead time as any others. Orders and prices
are chosen knowing that more cheese is coming, and the card's figures are those of this plan. A loss
has a minus sign.

With `--standing-order 1`, the example earns 24.94 a week. With 8 wedges of each age, she now marks
down, where before she sold at 7.00:

```
1 wk old  2 wk old  Order          Price  Waste  Sellout
       8         8      1  markdown 5.00    0.2     0.0%
```

**The card still never overfills the cooler.** Where the standing wheels won't all fit, Order is
just those that will, which may be none, and she has to tell the dairy. She doesn't pay for the rest,
or get them later, and the card doesn't keep room for later standing orders. So its last instruction
ends "or all that fit", and two more lines follow the averages. With `--standing-order 2`, the
example earns 23.99 a week in the long run, and says:

```
Order is less than your standing order in 78.2% of weeks.
In the first year, expect a profit of 23.29 a week.
```

The percentage is a long-run average like the others, and is printed even when it's 0.0%. The first
year is the first 52 weeks from an empty cooler with nothing on order. Its profit is the expected
sales, less the wheels ordered in those weeks, divided by 52. What's left counts for nothing. The
plan is still the best in the long run, which can take many years to pay. So a first year far below
Profit is a warning.

## Looking up this week's line
To print just one stock's line, give `--stock` the wedges left, one week old first, and `--coming`
the wheels due, soonest first. Adding `--lead-time 1 --coming 1 --stock 0,3` to the example prints:

```
Due now  1 wk old  2 wk old  Order  Price  Waste  Sellout
      1         0         3      1   7.00    0.1    10.0%
```

Each list has a whole number for each of its columns. Give both, except that there's no `--coming`
with a lead time of 0, and no `--stock` with a shelf life of 1. It's a mistake to give wedges that
selling the oldest first can't leave, such as two cut wheels, or so much that it would overfill the
cooler, this week or when a delivery comes. A lookup still solves the whole problem.

## Exit codes and limits
It exits with 1 if the problem is too large, 2 for a mistake in the options, 3 if the card couldn't
be written, and 4 if the profit wouldn't settle. A problem can have 250,000 states, and with that
many, 1,000 levels of demand between its two prices. Each week of lead time multiplies the states.
NOTES.md has what it assumes about the stall.

**What can be slow.** With a few levels, the largest problem usually takes a few seconds, even if
two plans earn almost the same, and a card takes hardly longer than its lookup. These can take from
ten seconds to minutes:
- Hundreds of levels of demand, near the limit on states.
- A plan that wanders among many thousands of stocks and is slow to settle too. The shortcuts then
  cost too much, and it goes week by week. That mostly takes wheels of hundreds of wedges, or a
  standing order that keeps a large cooler full, the more so if a wheel costs far more than it
  brings in.
- The averages of such a plan, or of a large one that keeps to a long cycle. A card can then take up
  to a few minutes more than its lookup.

**What can give up.** The solver exits with 4 when it reaches its limit on work, which takes from
two minutes to tens of minutes. That can happen to a slow problem of the kinds above. It can also
happen if a better rhythm of deliveries can only be reached by a freak that takes hundreds of
millions of weeks, since rounding then hides which plan is best.

**What can miss a tie.** Where changing a line earns just the same, the smaller order wins, and then
the full price. A line can still keep the larger order or the markdown, with no loss of profit and
no note on the card, if:
- the two only come out even after a thousand years or more, or the amounts are so far apart that
  rounding hides the tie, as with a wheel that costs millions of times a wedge's price.
- the plan is too large to value finely or to follow both ways in the work allowed, which is usually
  a few seconds, or ties are still turning up after 20 passes.
- the card with its ties broken can't be shown to keep the long-run profit. Then all of that last
  step's changes are dropped.

## What's proved, and what's tested
That the card earns the most, and that its figures are right, are only tested. These rules are
proved, for every problem, with any lead time and any standing order:
- **Orders.** Unless the solver gives up, each stock gets one order and one price. The order is
  whole wheels that will fit when they arrive, even if nothing sells. It's at least the standing
  order, or else all that fits. That doesn't keep room for later standing orders, and extra wheels
  can crowd them out.
- **Stocks.** The card covers every stock that wouldn't overfill the cooler in any week, and has
  only its oldest wheel cut. If she starts with one of those and orders what fits, she has another
  of them next week, whatever sells.
- **Deliveries.** If she follows the card, every delivery fits beside the wedges on hand, with a
  whole place for a cut wheel.
- **A week.** The oldest wedges sell first, and no more than there are. The rest grow a week older,
  and those in their last week are thrown out. None appears or vanishes. Of the wheels on order,
  only those due now arrive and can be sold. The others come a week nearer, with the new order
  behind them. Following a wheel through all of its weeks is only tested.
- **Planning.** The solver plans by those same rules for a week, and only weighs orders that fit.
  That it gives each week the right odds and profit is only tested.
- **Refusal.** A problem is refused as too large just when it has over 250,000 states, or its states
  times its levels of demand come to over 250 million. A state is a stock with an order that fits.
  The refusal comes before any stock is listed.
- **Lines.** Each stock that the card covers falls within the ranges of exactly one line, which has
  that stock's order and price. Any other stock falls within none.
- **Lookups.** The check on a lookup's stock passes just those that the card covers. A lookup's line
  says the same as that stock's line with `--every-stock`.
- **Ending.** Listing the stocks, solving, averaging and making the card all end, though they may be
  slow. The rounds of solving and of averaging each have a limit on their work. The work of trying
  shortcuts comes on top, and its limit isn't proved. Not every problem settles within the solver's
  limit, and then it gives up.

The proofs start from the problem as it was read, and stop at what each line says. Reading the
options and a lookup's lists, and printing the headings, instructions and layout, are only tested.
The proofs also assume that a run doesn't crash or run out of memory. Indexes and overflow are
checked as it runs, and so is that the profit has settled before a card is printed.

Only tested, against a separate model that follows each wedge. The generated problems have cents,
odds down to 0.01%, and up to 12 wedges, 8 wheels or 8 weeks. Those with a lead time have up to 6
wedges, 6 wheels or 5 weeks, and those with a standing order up to 6, 6 or 4. This covers the
floating-point arithmetic:
- From any stock, no plan that keeps to the standing order earns more a week than the card's, beyond
  the tolerance in NOTES.md.
- On no line, however seldom it comes up, would another order or price earn clearly more, if she
  followed the card afterward. With rare weeks, "clearly" can mean a wedge's price or more, and a
  large problem may cut short the check that sees to this (NOTES.md). The smaller stocks of a
  200-wheel cooler are tested too.
- No line could have a smaller order or the full price and earn just the same, on the cards whose
  weekly profits stop changing within 5,000 weeks. Breaking ties earns no less from any stock.
- A line's price is right, and its Waste and Sellout run from the lowest of its stocks' figures to
  the highest, and no further.
- The long-run profit, waste and sellouts are what following the card gives in the end. With a
  standing order that keeps the cooler full, that can take many years, and she may earn far less
  until then.
- How often she falls short of a standing order, and her first year's profit, are what following the
  card gives.

Scripts in test/ run the built program, up to the limit on states with and without a lead time or a
standing order, and on a plan that repeats only every 1,000 weeks. They also time busy stalls, and
cards against their lookups. Those in slow/ reach the limits on levels of demand and on averaging.
Run them by hand, as in `PROGRAM=tmp/main slow/levels.sh`.
