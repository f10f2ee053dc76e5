#!/bin/sh
# Solves a problem whose best plan repeats only every 1,000 weeks.
set -eu

"$PROGRAM" --wheel-cost 3000 --wedges-per-wheel 1000 --shelf-life 4 --cooler 4 \
  --price 7 --demand 999:100 --markdown-price 5 --markdown-demand 1000:100 > card

# Each week 999 wedges sell for 4 more than they cost, and none is wasted.
grep -Eqx '  Profit +3996.00  a week' card
grep -Eqx '  Waste +0.00  wedges a week' card
grep -Eq 'settled after [1-9][0-9]{2} rounds' card

# Here the profit settles at once, but a review of the lines would take minutes without its limit.
start=$(date +%s)
"$PROGRAM" --wheel-cost 3000 --wedges-per-wheel 1000 --shelf-life 4 --cooler 4 \
  --price 7 --demand 999:0.01,1000:99.99 --markdown-price 5 --markdown-demand 1000:100 > card
grep -Eqx '  Profit +4000.00  a week' card
[ $(($(date +%s) - start)) -lt 60 ]
