#!/bin/sh
# Runs the built program on the season's site, with a limit of 20% on each of its six shelters.
set -eu

awk -f "$(dirname "$0")/season.awk" > site
for n in 1 2 3 4 5 6; do echo "limit s$n 20%"; done >> site

# The default search is partial, and still finds a plan that keeps the limits.
"$PROGRAM" rank site > ranked
grep -q '^Only some allowed plans were tried' ranked
grep -qx 'The limits can be kept in 12 workdays.' ranked

# That plan is first, no more than 102 of the 512 fires reach any shelter, and `days` ends with it.
best=$(awk '$1 == 1 { print $NF }' ranked)
"$PROGRAM" compare site "$best" | awk '$1 == 1 { for (n = 3; n <= 13; n += 2) print $n }' > counts
test "$(awk '/^[0-9]+$/ && $1 <= 102' counts | wc -l)" -eq 6
"$PROGRAM" days site > by-days
test "$(awk '$1 == 12 { print $NF }' by-days)" = "$best"
test "$(grep '^Only some' by-days)" = "$(grep '^Only some' ranked)"
