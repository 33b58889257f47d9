# Prints a small site that's hard on the lanes: a map as narrow as one cell, bare rock, crossings
# that don't fit in 16 bits, gales, and fires that last up to the last tick. Set `seed` with -v.

function below(limit) {
  state = state * 16807 % 2147483647
  return int(state / 7) % limit
}

function one_of(words,    choices) { return choices[1 + below(split(words, choices, " "))] }

function point() { return one_of("N NE E SE S SW W NW") }

BEGIN {
  state = seed * 7919
  width = 1 + below(20)
  height = 3 + below(18)

  # 17 spells of 257 minutes come to 65,535 ticks of 4 seconds.
  split(one_of("1,30,1 5,2,60 12,30,1 17,257,4"), timing, ",")
  print "spells " timing[1] "\nspell-minutes " timing[2] "\ntick-seconds " timing[3]
  print "cell-metres 10\nworkdays 4\nfires " 1 + below(100) "\nseed " seed
  for (n = 0; n < 3; n++) print "wind", one_of("0 5 20 60 1000000") point(), 1
  print "fuel . 0 0\nfuel s 0.004 0\nfuel m 0.05 0.004\nfuel g 3 0.05\nfuel t 20 0\nfuel f 900 1"

  # The shelter has the first row to itself, so that every patch is allowed.
  print "shelter s", 1 + below(width) ",1"
  for (n = 1; n <= 4; n++) {
    column = 1 + below(width)
    row = 2 + below(height - 1)
    print "patch p" n, 1, column "," row ":" one_of(column "," height " 1," row " " width "," row)
  }

  print "fire", 1 + below(width) "," 1 + below(height), "20" point()
  print "fuel-map"
  for (y = 0; y < height; y++) {
    for (x = 0; x < width; x++) printf "%s", x + y ? one_of(". s m g g g t t f") : "g"
    print ""
  }

  print "end\nslope-map"
  for (y = 0; y < height; y++) {
    for (x = 0; x < width; x++) printf "%s ", one_of("0 0 7 25 90") point()
    print ""
  }

  print "end"
}
