#!/bin/sh
# Solves a problem whose best plan repeats only every 1,000 weeks.
set -eu

"$PROGRAM" --wheel-cost 3000 --wedges-per-wheel 1000 --shelf-life 4 --cooler 4 \
  --price 7 --demand 999:100 --markdown-price 5 --markdown-demand 1000:100 > card

# Each week 999 wedges sell for 4 more than they cost, and none is wasted.
grep -Eqx '  Profit +3996.00  a week' card
grep -Eqx '  Waste +0.00  wedges a week' card
grep -Eq 'settled after [1-9],[0-9]{3} rounds' card
