#!/bin/sh
# Cards whose averages drift for thousands of years take hardly longer than their lookups.
set -eu

# Takes the profit and a lookup's wedges, and then the problem.
solve() {
  profit=$1 stock=$2
  shift 2
  start=$(date +%s)
  "$PROGRAM" "$@" --coming 0 --stock "$stock" > found
  timeout $((2 * ($(date +%s) - start) + 3)) "$PROGRAM" "$@" > card
  grep -Eqx "  Profit +$profit  a week" card
}

solve 28.00 0,0,0,72,1 --wheel-cost 77 --wedges-per-wheel 24 --shelf-life 6 --cooler 6 \
  --price 5 --demand 9:1,15:14,21:70,27:14,33:1 --lead-time 1 --standing-order 3 \
  --markdown-price 3.75 --markdown-demand 20:1,23:14,26:70,29:14,32:1
diff - found << END
Due now  1 wk old  2 wk old  3 wk old  4 wk old  5 wk old  Order  Price  Waste  Sellout
      0         0         0         0        72         1      3   5.00    0.0     0.0%
END

# The standing order's paragraph comes before the note on drift.
grep -A 2 '^In the first year' card | grep -q '^These averages still drift'

solve 28.83 0,0,0,0,0,0,0 --wheel-cost 153 --wedges-per-wheel 32 --shelf-life 8 --cooler 4 \
  --price 7.50 --demand 7:1,10:14,13:70,16:14,19:1 --lead-time 1 --standing-order 4 \
  --markdown-price 5.50 --markdown-demand 20:5,22:90,24:5

# The same for stalls of many sizes, whose standing order brings more than they can sell.
for wedges in 6 16 24; do
  for cooler in 5 6; do
    for stock in 0,0,0,0 0,0,0,0,0; do
      for step in 1 $((wedges / 5 + 1)); do
        odds="$step:4,$((2 * step)):10,$((3 * step)):20,$((4 * step)):32,$((5 * step)):20"
        solve '-?[0-9.]+' $stock --wheel-cost $((3 * wedges)) --wedges-per-wheel $wedges \
          --shelf-life $(((${#stock} + 3) / 2)) --cooler $cooler --lead-time 1 --standing-order 4 \
          --price 5 --demand "$odds,$((6 * step)):14" \
          --markdown-price 3.75 --markdown-demand "$odds,$((9 * step)):14"
      done
    done
  done
done
