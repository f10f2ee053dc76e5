#!/bin/sh
# Keeps a standing order, on the README's example and close to the limit of 250,000 states.
set -eu

prices="--wheel-cost 28 --price 7 --demand 2:15,5:25,8:30,11:20,15:10
  --markdown-price 5 --markdown-demand 7:20,11:35,15:30,20:15"

"$PROGRAM" $prices --wedges-per-wheel 8 --shelf-life 3 --cooler 3 --standing-order 1 > card
grep -qx '  Profit     24.94  a week' card

# Takes a wheel, a shelf life, a cooler, a lead time, a standing order, and the number of stocks
# that the card has without one. Each order has to fit, and be the standing order or all that fits.
solve() {
  start=$(date +%s)
  "$PROGRAM" $prices --wedges-per-wheel "$1" --shelf-life "$2" --cooler "$3" --lead-time "$4" \
    --standing-order "$5" --every-stock > card
  kept=$(awk -v wedges="$1" -v life="$2" -v wheels="$3" -v lead="$4" -v standing="$5" '
    /^ *[0-9].*%$/ {
      # These columns will still be in date when the order comes.
      room = wheels
      for (at = lead; at >= 1 && lead - at + 1 < life; at--) room -= $at
      for (at = lead + 1; at < life; at++) room -= int(($at + wedges - 1) / wedges)
      order = $(lead + life)
      if (order == room || (standing <= order && order < room)) count++
    }
    END { print count }' card)
  [ "$kept" -eq "$6" ]
  echo "$1 wedges, $2 weeks, $3 wheels, $4 weeks ahead, $5 standing: $(($(date +%s) - start)) s"
}

solve 13 3 8 3 4 51645
solve 19 8 8 0 1 122247
solve 8 1 249999 0 1000000 1
solve 31248 2 1 4 1 156248
solve 112 52 2 4 1 215391

# In these two, the deliveries can get stuck in rhythms that have different profits.
solve 8 3 3 2 2 330
prices="--wheel-cost 7000 --price 7 --demand 500:15,1250:25,2000:30,2750:20,3750:10
  --markdown-price 5 --markdown-demand 1750:20,2750:35,3750:30,5000:15"
solve 2000 3 3 2 2 80010
