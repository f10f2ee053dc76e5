#!/bin/sh
# Solves problems of several shapes that are close to the limit of 250,000 states.
set -eu

# Solves for a wheel, a shelf life and a cooler, and checks that each stock is listed once.
solve() {
  start=$(date +%s)
  "$PROGRAM" --wedges-per-wheel "$1" --shelf-life "$2" --cooler "$3" --every-stock \
    --wheel-cost 28 --price 7 --demand "$odds" --markdown-price 5 --markdown-demand "$busier" \
    > card
  awk -v ages=$(($2 - 1)) '/^ *[0-9].*%$/ {
    stock = "stock"
    for (age = 1; age <= ages; age++) stock = stock " " $age
    print stock
  }' card > stocks
  [ "$(wc -l < stocks)" -eq "$4" ]
  [ "$(sort -u stocks | wc -l)" -eq "$4" ]
  echo "$1 wedges, $2 weeks, $3 wheels: $4 stocks in $(($(date +%s) - start)) s"
}

odds=2:15,5:25,8:30,11:20,15:10
busier=7:20,11:35,15:30,20:15
solve 19 8 8 122247
solve 9 52 3 223228
solve 1 2 705 706
solve 249998 2 1 249999
solve 8 1 249999 1

# A hundred levels of demand at each price.
odds=$(awk 'BEGIN { for (n = 0; n < 100; n++) printf "%s%d:1", n ? "," : "", n }')
busier=$(awk 'BEGIN { for (n = 20; n < 120; n++) printf "%s%d:1", (n > 20 ? "," : ""), n }')
solve 19 8 8 122247

# With the most levels that the odds can list, the tables would fill 20 GB. That's refused at once.
odds=$(awk 'BEGIN { for (n = 0; n < 10000; n++) printf "%s%d:0.01", n ? "," : "", n }')
code=0
timeout 10 "$PROGRAM" --wedges-per-wheel 249998 --shelf-life 2 --cooler 1 --wheel-cost 28 \
  --price 7 --demand "$odds" --markdown-price 5 --markdown-demand "$odds" > card 2> err || code=$?
[ "$code" = 1 ] || { echo "10,000 levels: exit code $code, not 1"; exit 1; }
[ ! -s card ]
