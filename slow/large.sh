#!/bin/sh
# Runs 500 fires on 65,536 cells. Set PROGRAM to the full path of an optimized build, since a
# development build has no vector code and takes minutes.
set -eu

top=$(cd "$(dirname "$0")/.." && pwd)
folder=$(mktemp -d)
trap 'rm -r "$folder"' EXIT
cd "$folder"
"$top/test/hills.sh" 256 500

awk -f "$top/slow/season.awk" > season
for plan in west-track cross-track+south1+east1+north1 west-track+cross-track+south2+east2; do
  "$PROGRAM" check season --plan "$plan" | grep 'agree on all'
done

# What a search learnt from thousands of plans mustn't change the counts of any one of them.
"$PROGRAM" rank season --top 9999 > ranked
awk '$1 ~ /^[0-9]+$/ && $1 % 100 == 1 { $1 = ""; print }' ranked > sample
test "$(wc -l < sample)" -ge 10
while read -r row; do
  "$PROGRAM" compare season "${row##* }" | awk '$1 == 1 { $1 = ""; print }'
done < sample | diff sample -
