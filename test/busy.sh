#!/bin/sh
# Busy stalls that order ahead, where two rhythms of deliveries earn almost the same.
set -eu

# Takes the profit, a lookup's wheels due and its line, and then the problem. The card and the
# lookup each get 10 seconds.
solve() {
  profit=$1 coming=$2 line=$3
  shift 3
  timeout 10 "$PROGRAM" "$@" > card
  grep -Eqx "  Profit +$profit  a week" card
  timeout 10 "$PROGRAM" "$@" --coming "$coming" --stock 0,0 > found
  printf '%s\n' 'Due now  Due in 1 wk  1 wk old  2 wk old  Order  Price  Waste  Sellout' "$line" |
    diff - found
}

for standing in 4 0; do
  solve 169.99 4,4 '      4            4         0         0      4  10.75    0.0    98.0%' \
    --wheel-cost 65 --wedges-per-wheel 10 --shelf-life 3 --cooler 12 --lead-time 2 \
    --price 10.75 --demand 0:2,55:4,60:10,65:20,70:30,75:20,80:10,85:4 --markdown-price 8.25 \
    --markdown-demand 0:2,90:4,100:10,110:20,120:30,130:20,140:10,150:4 --standing-order $standing
done

solve 486.00 4,5 '      4            5         0         0      0   8.75    0.0    80.0%' \
  --wheel-cost 118 --wedges-per-wheel 32 --shelf-life 3 --cooler 9 --lead-time 2 \
  --price 8.75 --demand 75:20,150:55,195:25 \
  --markdown-price 4.50 --markdown-demand 145:5,220:20,335:30,340:45
