# Notes

## Open questions about the spec
- **Does a markdown cover all the cheese, or only the old wedges?** The spec gives one set of odds
  for each price, and nothing on how customers would choose between two prices at once. So a week
  has one price, for every wedge.
- **When does an order arrive?** Here, before that week's selling, and with its whole shelf life.
- **Who picks the wedge?** Here the seller does, and she sells the oldest first. If customers
  picked the freshest, there would be more waste than the card says.
- **Is it a sellout when the last customer gets the last wedge?** Here it isn't. A sellout is a week
  in which somebody wanted a wedge and there was none.

## Rules that must always hold
1. I'm only told to order whole wheels, and never more than my cooler has room for.
2. Whatever stock I end up with, the card has exactly one line for it.
3. A wedge that's past its shelf life is never counted as one that I can sell.
4. Every wedge is sold, thrown out or still in the cooler. None appears or vanishes.
5. A problem with too many states is refused before any solving begins.
6. No other way of ordering and marking down earns more in the long run than the card's.
7. The profit, waste and sellouts on the card are what I'd average by following it.
