#!/bin/sh
# The profit settles in one round, but the averages drift on through 80,000 stocks and 100 levels.
set -eu

odds=$(awk 'BEGIN { for (n = 0; n < 100; n++) printf "%s%d:1", n ? "," : "", 79900 + n }')
card=$(timeout 600 "$PROGRAM" --wedges-per-wheel 80000 --shelf-life 2 --cooler 2 --wheel-cost 0 \
  --price 7 --demand "$odds" --markdown-price 5 --markdown-demand 80000:100)

# An average week sells 79,949.5 wedges.
echo "$card" | grep -Eqx '  Profit +559646.50  a week'
