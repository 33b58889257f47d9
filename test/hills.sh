#!/bin/sh
# Runs the built program on a square of hills, and compares its answers with the plain version's.
# The arguments are the map's side in cells, and the number of fires. vectors.sh raises both.
set -eu

# Rolling hills, with bands of three fuels and scattered rock.
awk -v side="${1:-48}" -v fires="${2:-100}" 'BEGIN {
  split("N NE E SE S SW W NW", points, " ")
  print "cell-metres 30\nworkdays 4\nfires " fires "\nwind 20SE 5\nwind 30E 3\nwind 10NW 1"
  print "fuel a 3 0.02\nfuel b 4 0.05\nfuel c 6 0.1\nfuel . 0 0\nfuel-map"
  for (y = 0; y < side; y++) {
    for (x = 0; x < side; x++) {
      is_rock = (x * x * 7 + y * y * 13 + x * y) % 31 == 5
      printf "%s", is_rock ? "." : substr("abc", (int(x / 20) + int(y / 30)) % 3 + 1, 1)
    }
    print ""
  }
  print "end\nslope-map"
  for (y = 0; y < side; y++) {
    for (x = 0; x < side; x++) {
      printf "%d%s ", 6 + 6 * sin(x / 17) * cos(y / 23), points[int((x + 2 * y) / 19) % 8 + 1]
    }
    print ""
  }
  print "end"
  for (n = 1; n <= 3; n++) {
    at = side / 4 * n
    printf "shelter s%d %d,%d\n", n, at, at
    printf "patch north%d 1 %d,%d:%d,%d\n", n, at - 4, at - 4, at + 4, at - 3
    printf "patch south%d 1 %d,%d:%d,%d\n", n, at - 4, at + 3, at + 4, at + 4
    printf "patch west%d 1 %d,%d:%d,%d\n", n, at - 4, at - 4, at - 3, at + 4
    printf "patch east%d 1 %d,%d:%d,%d\n", n, at + 3, at - 4, at + 4, at + 4
  }
}' > site

"$PROGRAM" check site | grep 'agree on all'
"$PROGRAM" check site --plan north2+south2+west2+east2 | grep 'agree on all'
"$PROGRAM" check site --plan south1+east1+south2+east2 | grep 'agree on all'
"$PROGRAM" rank site --tries 1 --share | grep 'Only some allowed plans were tried (42)'
