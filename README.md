# cheese-card

Works out how many wheels of a soft cheese to order each week, and when to mark it down, for the
highest long-run profit. It lists every stock that the cooler can hold, runs value iteration until
the profit settles, and prints a card to keep by the cooler.

    stet build
    tmp/main --wheel-cost 28 --wedges-per-wheel 8 --shelf-life 3 --cooler 3 \
      --price 7 --demand 2:15,5:25,8:30,11:20,15:10 \
      --markdown-price 5 --markdown-demand 7:20,11:35,15:30,20:15

The shelf life is in weeks, the cooler's space is in wheels, and prices are for a wedge. Demand is a
list of `WEDGES:PERCENT` that adds up to 100, so `2:15` means that customers want 2 wedges in 15% of
weeks. That example prints:

```
Cheese card: room for 3 wheels of 8 wedges, at 28.00 a wheel

Each week, throw out what you've had for 3 weeks, and find the wedges
that are left below. Order that many wheels, and sell the oldest first.

1 wk old  2 wk old  Order          Price     Waste    Sellout
       0       0-2      2           7.00       0.0       0.0%
       0       3-9      1           7.00   0.1-2.3  0.0-10.0%
       0     10-16      1  markdown 5.00   0.6-3.8  0.0-15.0%
       0     17-24      0  markdown 5.00  4.7-11.3  0.0-15.0%
     1-2         0      2           7.00       0.0       0.0%
     3-8         0      1           7.00       0.0  0.0-10.0%
       8       1-2      1           7.00       0.0       0.0%
       8       3-8      0           7.00   0.1-1.6  0.0-10.0%
       8      9-16      0  markdown 5.00   0.4-3.8  0.0-15.0%
    9-10         0      1           7.00       0.0       0.0%
   11-16         0      0           7.00       0.0  0.0-10.0%
      16       1-3      0           7.00   0.0-0.1       0.0%
      16       4-8      0  markdown 5.00   0.0-0.2       0.0%
   17-19         0      0           7.00       0.0       0.0%
   20-24         0      0  markdown 5.00       0.0       0.0%

Waste is the wedges you can expect to throw out at the end of that week.
Sellout is the chance that somebody wants a wedge and you have none.

In the long run, starting with an empty cooler:
  Profit     25.60  a week
  Ordered     0.97  wheels a week
  Sold        7.58  wedges a week
  Waste       0.20  wedges a week
  Sellouts    4.8%  of weeks
  Markdowns   0.9%  of weeks

The card covers 73 stocks. Profit settled after 38 rounds.
```

With 8 wedges from last week and 12 from the week before, she orders nothing and sells at 5.00. A
range under Waste or Sellout runs from the lowest to the highest for that line's stocks. Add
`--every-stock` to give each stock its own line and figures.

It exits with 1 if the problem has over 250,000 states, 2 for a mistake in the options, 3 if the
card couldn't be written, and 4 if the profit wouldn't settle. A problem at that limit usually takes
a few seconds. It can take minutes if two plans earn almost the same, or if demand varies by only a
sliver of a wheel, and after about ten it gives up. NOTES.md has what it assumes about the stall.

## What's proved, and what's tested
Proved, for every input:
- The solver gives each listed stock one action, whose order is whole wheels that fit beside it.
- The list has every stock that fits with only its oldest wheel cut, each exactly once. From any of
  them, no order that fits and no demand leads to a stock that's off the list.
- In a week, the oldest wedges sell first, and no more than there are. The rest grow a week older,
  and those in their last week are thrown out and not carried over. None appears or vanishes.
- A problem is refused just when its count of states is over the limit or too large to work out, and
  before any stock is listed. That the count is right is only tested.
- Each listed stock belongs to one line, and the stocks that share a line have the same action.
  Printing those lines and their ranges is only tested.

Only tested, against a separate model that follows each wedge through small generated problems:
- No plan earns more than the card's, beyond the tolerance in NOTES.md.
- The printed card has exactly one line for each stock that can come up, with an order that fits.
- Its profit, waste and sellouts, for a week and in the long run, are what following it gives. That
  covers the solver's tables and all of the floating-point arithmetic.

Options are checked as they're read. Scripts in test/ run the built program, up to the limit.
