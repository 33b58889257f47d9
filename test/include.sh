#!/bin/sh
# Runs the built program on the season's site, with cross-track already promised.
set -eu

awk -f "$(dirname "$0")/season.awk" > site

# The default search is partial, and does as well as the best such plan in the whole ranking.
"$PROGRAM" rank site --include cross-track --top 300 > ranked
grep -q '^Only some allowed plans with cross-track were tried' ranked
test "$(awk '$1 == 1 { print $(NF - 1) }' ranked)" -le 418

# Every listed plan has the patch, and `compare` gives the same rows.
awk '$1 ~ /^[0-9]+$/' ranked > rows
test "$(grep -c '[ +]cross-track$' rows)" -eq 300
"$PROGRAM" compare site $(awk '{ print $NF }' rows) | awk '$1 ~ /^[0-9]+$/' | cmp - rows

# `days` goes from that patch alone to the best plan.
"$PROGRAM" days site --include cross-track | awk '$1 ~ /^[0-9]+$/ { print $NF }' > by-days
test "$(sed -n 2p by-days)" = cross-track
test "$(tail -n 1 by-days)" = "$(awk '$1 == 1 { print $NF }' rows)"
