#!/bin/sh
# Runs the built program, $PROGRAM, on a small site. It runs in an empty folder.
set -eu

cat > site <<'END'
cell-metres 30
workdays 1
fuel g 3 0
fuel-map
ggggggg
end
shelter Emu 1,1
patch gully 1 3,1
starts 4,1:7,1
wind 20E 1
END

"$PROGRAM" rank site > private
grep -q '512 (100%)    512  (nothing)' private
grep -q '0   (0%)      0  gully' private

"$PROGRAM" rank site --share > shared
grep -q '0  patch-1' shared
if grep -E 'Emu|gully|[0-9],[0-9]' shared; then exit 1; fi
