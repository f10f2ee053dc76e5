#!/bin/sh
# Only a freak run of weeks leads to the better rhythm of deliveries, millions of weeks ahead.
set -eu

card=$(timeout 10 "$PROGRAM" --wedges-per-wheel 5 --shelf-life 3 --cooler 2 --wheel-cost 90.40 \
  --price 16.64 --demand 1:1.64,3:6.89,0:0.17,2:91.30 --lead-time 1 --standing-order 2 \
  --markdown-price 12.79 --markdown-demand 6:0.02,10:4.86,11:95.12)

# That hardly ever happens in 2,000 years, so this is the poorer rhythm's profit.
echo "$card" | grep -Eqx '  Profit +-12.38  a week'
echo "$card" | grep -q 'still drift slowly'
