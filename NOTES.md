# Notes

## Rules that must always hold
These hold with any lead time and any standing order.

1. I'm only told to order whole wheels, and every delivery fits in my cooler on the day it arrives,
   however little I've sold.
2. Whatever stock I end up with, the card has exactly one line for it, and a lookup tells me just
   what the card does.
3. Every wheel that I order arrives once, in the week it's due. None of it is counted as salable
   before then, or after its shelf life.
4. Every wedge is sold, thrown out or still in the cooler. None appears or vanishes.
5. A problem with too many states, or too many levels of demand for its states, is refused before
   any solving begins.
6. No other plan that keeps to my standing order earns more in the long run than the card's, beyond
   the tolerance. Neither speed nor breaking a tie comes before that.
7. The profit, waste and sellouts on the card, how often I fall short of my standing order, and my
   first year's profit are what I'd average by following it.
8. I'm never left waiting forever. If value iteration alone would settle within the limit, I get a
   card. If the profit won't settle, I'm told so, and get none.

## Other rules
### The stall
- A week has one price, for every wedge, so a markdown covers all the cheese.
- It isn't a sellout when the last customer gets the last wedge. A customer who finds none doesn't
  come back for it.
- Wheels are paid for in the week they're ordered, and can't be cancelled or turned away.
- Expired wedges are worth nothing, and good ones are never thrown out to make room.

### Standing orders
- The dairy neither charges for standing wheels that don't fit nor sends them later. The card
  needn't keep room for later ones, so extra wheels can crowd them out.
- A standing order that's larger than the cooler is accepted.
- A standing order can keep the cooler so full that its deliveries are stuck in a rhythm, such as
  2, 0, 2, 0. The long-run profit then depends on the stock that she starts with. The card is the
  best from each stock, and its averages are those from an empty cooler with nothing on order.

### The card's figures
- A line's Waste and Sellout are for this week, and count the wheels due now.
- Figures are rounded, so a sellout in 0.04% of weeks shows as 0.0%. A loss has a minus sign, but a
  standing order's loss of under half a cent shows as 0.00.
- A standing order's two lines are printed even if she never falls short.
- If the long-run averages haven't settled after 2,000 years of weeks, they're taken over the last
  1,000, and the card says so. If that would weigh over 60 billion outcomes, both spans are shorter.
  A plan that repeats only after hundreds of weeks is treated the same way, and its profit can then
  be off by cents. None of this affects the card's orders or markdowns.

### The tolerance, ties and one-time gains
- Weekly profits count as the same within a tolerance. That's a ten-thousandth of a wedge's full
  price or, if it's less, of what a full cooler takes in on average in a week at the better price.
  Where that's finer than the arithmetic can tell, as when nothing sells, it's 10⁻¹⁴ of what the
  standing order costs over a shelf life. It's allowed once for settling and once for ties, so the
  card may earn twice that much less than the best plan.
- A change to a line is a tie if, taken once, it loses at most a hundredth of the tolerance. If the
  line would come up again, it may lose the tolerance in 16,000 years.
- Ties get up to 20 passes over the card, and 3 billion outcomes for following the changed lines. If
  the changed card can't be shown to keep rule 6, all of those changes are dropped.
- A gain isn't put off forever just because next week would do as well. A line is changed if doing
  something else once would earn clearly more, which is the tolerance for every two rounds that it
  takes to tell. With rare weeks, that can be a wedge's price or more. The lines are checked up to
  20 times. Each check gets about a second, four times the solver's rounds or twice its work,
  whichever is most. If it can't tell by then, the lines stand, and rule 6 still holds. So a line
  may miss a one-time gain, and the card doesn't say so.

### Options and limits
- The markdown price has to be below the full price. Amounts and percentages have up to two decimal
  places, and a level of demand can't be listed twice.
- A shelf life can be up to 52 weeks, since the card has a column for each age. Counts can be up to
  a million and amounts up to a billion, so that nothing overflows.
- A lookup's lists have a whole number for each column. Spaces around a number are allowed, and
  signs aren't. A mistake in them is reported before a problem that's too large, and wedges that
  can't be left before a cooler that's overfilled. `--every-stock` makes no difference to a lookup.
- With a lead time, counting the states stops at the limit, so a refusal doesn't say how many there
  are.
- The solver gives up after weighing 200 billion outcomes. A round weighs one outcome for each state
  and each level of demand at either price. With a standing order, that still counts every state,
  but not the checks for stuck rhythms, which can add about as much work again.
- Where the profit is slow to settle, the solver tries policy iteration on the side. A try that
  fails doesn't count toward the limit, though together they can take several times the work of the
  rounds. If one succeeds, each of its steps counts as a round.
