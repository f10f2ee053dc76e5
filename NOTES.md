# Notes

## Open questions about the spec
None.

## Rules that must always hold
These hold with any lead time and any standing order.

1. I'm only told to order whole wheels, and never more than my cooler has room for.
2. Whatever stock I end up with, the card has exactly one line for it.
3. A wedge that's past its shelf life is never counted as one that I can sell.
4. Every wedge is sold, thrown out or still in the cooler. None appears or vanishes.
5. A problem with too many states, or too many levels of demand for its states, is refused before
   any solving begins.
6. No other plan that keeps to my standing order earns more in the long run than the card's.
7. The profit, waste and sellouts on the card are what I'd average by following it.
8. I'm never left waiting forever. If the profit won't settle, I'm told so, and get no card.
9. If I follow the card, every delivery fits in my cooler on the day it arrives, however little
   I've sold.
10. Every wheel that I order arrives once, in the week it's due, and none of it is sold before then
    or after its shelf life.
11. Looking up a stock tells me just what the card tells me for it.
12. With a standing order of 0, every card and lookup is exactly as without one.
13. How often I fall short of my standing order, and my first year's profit, are what I'd get by
    following the printed card.
14. Neither speed nor breaking a tie costs me long-run profit, beyond the tolerance.
15. A problem that value iteration alone would settle within the limit gets a card.

## Other rules
- A week has one price, for every wedge, so a markdown covers all the cheese. The seller picks the
  wedge, and sells the oldest first.
- A sellout is a week in which somebody wanted a wedge and there was none. It isn't one when the
  last customer gets the last wedge.
- An order arrives after the lead time, of 0 to 4 weeks, before that week's selling and with its
  whole shelf life. Wheels on order can't be sold early, cancelled or turned away.
- The shelf life counts the week of delivery, so with 1, nothing is carried over.
- An order has to fit on the day it arrives, even if nothing sells until then. Every wheel on hand or
  on order counts, if it would still be in date that day. A cut wheel takes up a whole wheel's place.
- Where the standing order won't fit, the cooler wins, and the line orders all that fits. The dairy
  neither charges for the rest nor sends them later, and the card needn't keep room for later ones.
- A standing order that's larger than the cooler is accepted, and every line orders all that fits.
- A standing order can keep the cooler so full that its deliveries are stuck in a rhythm, such as
  2, 0, 2, 0. The long-run profit then depends on the stock that she starts with. The card is the
  best from each stock, and its averages are those from an empty cooler.
- The card covers any count of wedges that selling the oldest first can leave, and not only those
  that the entered demand levels lead to. It has no line for two cut wheels at once. With a lead
  time, a stock is such a count together with the wheels due, and the card covers each one that
  wouldn't overfill the cooler in any week, if nothing sold.
- Profit is sales less the cost of wheels, which are paid for in the week they're ordered. Expired
  wedges are worth nothing, good ones are never thrown out to make room, and a customer who finds
  none doesn't come back for it.
- Waste and Sellout are for this week, and count the wheels due now. The long-run averages start
  with an empty cooler and nothing on order.
- The first year is the first 52 weeks from that same start. Its profit is the expected sales, less
  the wheels ordered in those weeks, divided by 52. What's left or on order counts for nothing.
- Figures are rounded, so a sellout in 0.04% of weeks shows as 0.0%. A standing order's loss of
  under half a cent shows as 0.00, with no minus sign.
- A state is a stock together with an order that fits beside it. So there are more states, which the
  limit counts, than there are stocks on the card. With a lead time, counting stops at the limit, so
  a refusal doesn't say how many there are.
- The states times the levels of demand are limited to 250 million, which takes about 1 GB. Up to
  500 levels at each price always fit.
- A lookup solves the whole problem, so it has the card's limits and can give up as the card can. A
  mistake in its lists is reported before a problem that's too large, and wedges that can't be left
  before a cooler that's overfilled. Spaces around a number are allowed, and signs aren't.
  `--every-stock` makes no difference to it.
- Weekly profits count as the same within a tolerance. That's a ten-thousandth of a wedge's full
  price or, if it's less, of what a full cooler takes in on average in a week at the better price.
  It's allowed once for settling and once for ties, so the card may earn twice that much less than
  the best plan. Where that's finer than the arithmetic can tell, as when nothing sells, it's 10⁻¹⁴
  of what the standing order costs over a shelf life.
- Where changing a line earns just the same, the smaller order wins, and then the full price. Taken
  once, the change may lose a hundredth of the tolerance. If the line would come up again, it may
  lose the tolerance in 16,000 years. README.md says which ties can be missed.
- A gain isn't put off forever just because next week would do as well. A line is changed if doing
  something else once would earn clearly more, which is the tolerance for each round that it takes
  to tell. The lines are checked up to 20 times. Each check gets about a second, four times the
  solver's rounds or twice its work, whichever is most. If it can't tell by then, the lines stand,
  and rule 6 still holds. So a line may miss a one-time gain, and the card doesn't say so.
- The solver gives up after weighing 200 billion outcomes, and prints no card, since the one that it
  has might not be the best. A round weighs one outcome for each state and each level of demand at
  either price. With a standing order, that still counts every state, but not the checks for stuck
  rhythms, which can add about as much work again.
- Where the profit is slow to settle, the solver tries policy iteration on the side. A try that
  fails doesn't count toward the limit, so it can't cost her a card, though together they can take
  several times the work of the rounds. If one succeeds, each of its steps counts as a round.
- If the card's long-run averages haven't settled after 2,000 years of weeks, they're taken over the
  last 1,000, and the card says so. If that would weigh over 60 billion outcomes, both spans are
  shorter. A plan that repeats only after hundreds of weeks is treated the same way, and its profit
  can then be off by cents. None of this affects the card's orders or markdowns.
- The markdown price has to be below the full price. Amounts and percentages have up to two decimal
  places, and a level of demand can't be listed twice.
- The spec gives no ranges. A shelf life can be up to 52 weeks, since the card has a column for each
  age. Counts can be up to a million and amounts up to a billion, so that nothing overflows.
