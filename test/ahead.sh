#!/bin/sh
# Orders ahead, on the README's example and at the limit of 250,000 states.
set -eu

prices="--wheel-cost 28 --price 7 --demand 2:15,5:25,8:30,11:20,15:10
  --markdown-price 5 --markdown-demand 7:20,11:35,15:30,20:15"

"$PROGRAM" $prices --wedges-per-wheel 8 --shelf-life 3 --cooler 3 --lead-time 1 > card
grep -qx '  Profit     24.85  a week' card

# Takes a wheel, a shelf life, a cooler, a lead time and the number of stocks, which was counted
# separately. One more wedge in a wheel would make too many states.
solve() {
  start=$(date +%s)
  shape="$prices --shelf-life $2 --cooler $3 --lead-time $4"
  columns=$(($4 + $2 - 1))
  "$PROGRAM" $shape --wedges-per-wheel "$1" --every-stock > card
  grep '^ *[0-9].*%$' card | tr -s ' ' | sed 's/^ //' > lines
  [ "$(wc -l < lines)" -eq "$5" ]
  [ "$(cut -d ' ' -f "1-$columns" lines | sort -u | wc -l)" -eq "$5" ]

  # Looking up a stock gives its line on the card.
  line=$(sed -n "$(($5 / 3))p" lines)
  coming=$(echo "$line" | cut -d ' ' -f "1-$4" | tr ' ' ,)
  stock=$(echo "$line" | cut -d ' ' -f "$(($4 + 1))-$columns" | tr ' ' ,)
  "$PROGRAM" $shape --wedges-per-wheel "$1" --coming "$coming" --stock "$stock" > found
  [ "$(sed 1d found | tr -s ' ' | sed 's/^ //')" = "$line" ]

  code=0
  "$PROGRAM" $shape --wedges-per-wheel $(($1 + 1)) > card 2> err || code=$?
  [ "$code" = 1 ] || { echo "$*, with one more wedge: exit code $code, not 1"; exit 1; }
  grep -q 'too many' err
  [ ! -s card ]
  echo "$1 wedges, $2 weeks, $3 wheels, $4 weeks ahead: $5 stocks in $(($(date +%s) - start)) s"
}

solve 25 6 8 1 74859
solve 13 8 6 2 90755
solve 13 3 8 3 51645
solve 31248 2 1 4 156248
solve 112 52 2 4 215391
