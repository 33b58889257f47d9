# Prints a season's site, which is the load that `rank` is timed on:
#     awk -f test/season.awk > tmp/season.site
# Set `side` or `fires` with -v for another size.

function noise() {
  state = state * 16807 % 2147483647
  return state / 2147483647
}

# A column or a row, from its share of the way across the map.
function at(share) { return int(side * share) }

function area(left, top, right, bottom) { return left "," top ":" right "," bottom }

# In metres.
function height(x, y) { return 60 * sin(x / 17) * cos(y / 23) + 25 * sin((x + 2 * y) / 19) }

function slope(x, y,    east, south, degrees) {
  east = (height(x + 1, y) - height(x - 1, y)) / 60
  south = (height(x, y + 1) - height(x, y - 1)) / 60
  degrees = int(atan2(sqrt(east * east + south * south), 1) * 180 / pi + 0.5)
  return degrees ? degrees points[int(atan2(east, -south) * 4 / pi + 8.5) % 8 + 1] : 0
}

# Stands of four fuels with ragged edges, and rock in outcrops and single cells.
function fuel(x, y,    stand) {
  if (noise() < 0.02 || sin(x / 9 + 1) * sin(y / 11) * sin((x - y) / 31) > 0.75) return "."
  stand = sin(x / 13 + 2 * sin(y / 29)) + cos(y / 16 + 2 * sin(x / 37)) + 0.6 * (noise() - 0.5)
  return stand < -0.9 ? "w" : stand < -0.1 ? "s" : stand < 0.8 ? "g" : "t"
}

BEGIN {
  if (!side) side = 256
  if (!fires) fires = 512
  state = 2027
  pi = atan2(0, -1)
  split("N NE E SE S SW W NW", points, " ")

  print "cell-metres 30\nworkdays 12\nfires " fires "\nwind 20SE 5\nwind 30E 3\nwind 10NW 2"
  print "fuel w 0.8 0.02\nfuel s 1.5 0.03\nfuel g 3 0.04\nfuel t 5 0.05\nfuel . 0 0"

  split("0.18 0.52 0.83 0.24 0.57 0.8", columns, " ")
  split("0.2 0.14 0.31 0.66 0.55 0.84", rows, " ")
  for (n = 1; n <= 6; n++) {
    x = at(columns[n])
    y = at(rows[n])
    print "shelter s" n, area(x, y, x + 1, y)
    print "patch north" n, 1, area(x - 5, y - 5, x + 5, y - 4)
    print "patch south" n, 1, area(x - 5, y + 4, x + 5, y + 5)
    print "patch west" n, 1, area(x - 5, y - 5, x - 4, y + 5)
    print "patch east" n, 1, area(x + 4, y - 5, x + 5, y + 5)
  }

  print "patch west-track 5", area(at(0.38), at(0.06), at(0.38) + 1, at(0.94))
  print "patch cross-track 5", area(at(0.06), at(0.43), at(0.94), at(0.43) + 1)
  print "patch east-track 5", area(at(0.69), at(0.06), at(0.69) + 1, at(0.94))
  print "protect", area(at(0.67), at(0.7), at(0.72), at(0.74))

  print "fuel-map"
  for (y = 0; y < side; y++) {
    for (x = 0; x < side; x++) printf "%s", fuel(x, y)
    print ""
  }

  print "end\nslope-map"
  for (y = 0; y < side; y++) {
    for (x = 0; x < side; x++) printf "%s ", slope(x, y)
    print ""
  }

  print "end"
}
