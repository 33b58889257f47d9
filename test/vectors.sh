#!/bin/sh
# Runs the real vector code, which tests and development builds don't have. It makes an optimized
# build with AVX-512 and one without, and compares the answers of each with the plain version's.
set -eu

here=$(cd "$(dirname "$0")" && pwd)
folder=$(mktemp -d)
trap 'rm -r "$folder"' EXIT
cd "$folder"

# 500 fires on 65,536 cells.
large_sites() {
  "$here/hills.sh" 256 500

  awk -f "$here/season.awk" > season
  for plan in west-track cross-track+south1+east1+north1 west-track+cross-track+south2+east2; do
    "$PROGRAM" check season --plan "$plan" | grep 'agree on all'
  done

  # What a search learnt from thousands of plans mustn't change the counts of any one of them.
  "$PROGRAM" rank season --top 9999 > ranked
  awk '$1 ~ /^[0-9]+$/ && $1 % 100 == 1 { $1 = ""; print }' ranked > sample
  test "$(wc -l < sample)" -ge 10
  while read -r row; do
    "$PROGRAM" compare season "${row##* }" | awk '$1 == 1 { $1 = ""; print }'
  done < sample | diff sample -
}

awkward_sites() {
  for seed in $(seq 200); do
    awk -v seed="$seed" -f "$here/awkward.awk" > awkward
    for plan in p1 p2+p3 p1+p2+p3+p4; do
      "$PROGRAM" check awkward --plan "$plan" > said || { echo "seed $seed, plan $plan"; exit 1; }
      grep -q 'agree on all' said
    done
  done
}

export PROGRAM="$folder/firebreaks"
for option in "" --no-avx512; do
  (cd "$here/.." && stet build $option -o "$PROGRAM")
  large_sites
  awkward_sites
done
