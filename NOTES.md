# Notes

## Open questions about the spec
- **Does a markdown cover all the cheese, or only the old wedges?** The spec gives one set of odds
  for each price, and nothing on how customers would choose between two prices at once. So a week
  has one price, for every wedge.
- **When does an order arrive?** Here, before that week's selling, and with its whole shelf life.
- **Who picks the wedge?** Here the seller does, and she sells the oldest first. If customers
  picked the freshest, there would be more waste than the card says.
- **Is it a sellout when the last customer gets the last wedge?** Here it isn't. A sellout is a week
  in which somebody wanted a wedge and there was none.
- **What if the profit won't settle?** The spec says to run until it does, which can take hours when
  demand varies by a sliver of a large wheel. Here the solver gives up and prints no card, since the
  card that it has so far might not be the best.
- **May a problem be refused for its levels of demand?** The spec only refuses too many states. But
  memory grows with the states times the levels, up to 20 GB, so here that's limited to 250 million,
  which takes about 1 GB. Up to 500 levels at each price always fit.
- **Is the best weekly average enough, or must every line be the best?** Here a line may miss a
  one-time gain that takes thousands of weeks to show, or that a large problem has no time to check
  for, and the card doesn't say so. That happened in 5 of 60,000 small problems, and cost at most
  about one wedge's price. Ruling it out would take an exact method in place of value iteration.
- **Should a tiny risk print as zero?** Figures are rounded, so a sellout in 0.04% of weeks shows as
  0.0%. It could show as <0.1%.

## Rules that must always hold
1. I'm only told to order whole wheels, and never more than my cooler has room for.
2. Whatever stock I end up with, the card has exactly one line for it.
3. A wedge that's past its shelf life is never counted as one that I can sell.
4. Every wedge is sold, thrown out or still in the cooler. None appears or vanishes.
5. A problem with too many states, or too many levels of demand for its states, is refused before
   any solving begins.
6. No other way of ordering and marking down earns more in the long run than the card's.
7. The profit, waste and sellouts on the card are what I'd average by following it.
8. I'm never left waiting forever. If the profit won't settle, I'm told so, and get no card.

## Other rules
- The shelf life counts the week of delivery, so with 1, nothing is carried over.
- A cut wheel takes up a whole wheel's place in the cooler.
- The card covers any count of wedges that selling the oldest first can leave, and not only those
  that the entered demand levels lead to. It has no line for two cut wheels at once.
- Profit is sales less the cost of wheels. Expired wedges are worth nothing, good ones are never
  thrown out to make room, and a customer who finds none doesn't come back for it.
- A state is a stock together with an order that fits beside it. So there are more states, which
  the limit counts, than there are stocks on the card.
- Weekly profits count as the same within a tolerance. That's a ten-thousandth of a wedge's full
  price or, if it's less, of what a full cooler takes in on average in a week at the better price.
  It's allowed once for settling and once for ties, so the card may earn twice that much less than
  the best plan.
- In a tie, the smaller order wins, and then the full price. But a gain isn't put off forever just
  because next week would do as well. A line is changed if doing something else once would earn
  clearly more, which is twice the tolerance for each week that it takes to tell.
  The lines are checked up to 20 times. Each check gets about a second, or four times the solver's
  rounds if that's more. If it can't tell by then, the lines stand, and rule 6 still holds.
- The solver gives up after weighing 200 billion outcomes. A round weighs one for each state and each
  level of demand at either price.
- If the card's long-run averages haven't settled after 2,000 years of weeks, they're taken over the
  last 1,000, and the card says so. If that would weigh over 60 billion outcomes, both spans are
  shorter. A plan that repeats only after hundreds of weeks is treated the same way, and its profit
  can then be off by cents. None of this affects the card's orders or markdowns.
- The markdown price has to be below the full price. Amounts and percentages have up to two decimal
  places, and a level of demand can't be listed twice.
- The spec gives no ranges. A shelf life can be up to 52 weeks, since the card has a column for each
  age. Counts can be up to a million and amounts up to a billion, so that nothing overflows.
