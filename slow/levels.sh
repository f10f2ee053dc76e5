#!/bin/sh
# Solves a problem at both limits: 250,000 states, with 500 levels of demand at each price.
set -eu

odds=$(awk 'BEGIN { for (n = 1; n <= 500; n++) printf "%s%d:0.2", (n > 1 ? "," : ""), n }')
card=$("$PROGRAM" --wedges-per-wheel 249998 --shelf-life 2 --cooler 1 --wheel-cost 28 \
  --price 7 --demand "$odds" --markdown-price 5 --markdown-demand "$odds")

# An average week sells 250.5 wedges, and she buys a wheel every other week.
echo "$card" | grep -Eqx '  Profit +1739.50  a week'
