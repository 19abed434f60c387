# Writes a square city to junctions.csv and links.csv. Streets drain east to the sea, and some
# columns drain south too. A survey is a square tile, and also lists the junctions that its pipes
# run into.
#
# A plan, which awk has to read before this file, gives:
#   tile_side        how many junctions wide a survey is
#   drains_south(x)  whether that column drains south
#   noise(x, y)      the millimeters that a survey adds to its neighbor's junction
# It may also plant faults:
#   error[survey]    the millimeters by which a survey is too high
#   slip[x, y]       the same for one junction
#   diameter[id], is_backward[id] and is_missing[id], for a pipe

function tile(x, y) { return "T" int(x / tile_side) "-" int(y / tile_side) }

function junction(x, y) { return "J" x "-" y }

function list(x, y, survey, added,   kind, bottom) {
  kind = x == side - 1 ? "outlet" : ""
  bottom = 5000 - 30 * (x + y) + error[survey] + added
  if ((x, y) in slip) bottom += slip[x, y]
  printf "%s,%s,%s,%.3f\n", junction(x, y), survey, kind, bottom / 1000 > "junctions.csv"
}

function pipe(id, x, y, to_x, to_y,   survey, from, to, ends) {
  survey = tile(x, y)
  if (tile(to_x, to_y) != survey) list(to_x, to_y, survey, noise(x, y))
  if (id in is_missing) return

  from = junction(x, y)
  to = junction(to_x, to_y)
  ends = (id in is_backward) ? to "," from : from "," to
  print id "," survey ",pipe," ends "," ((id in diameter) ? diameter[id] : 600) > "links.csv"
}

BEGIN {
  print "id,survey,kind,bottom_m" > "junctions.csv"
  print "id,survey,kind,from,to,diameter_mm" > "links.csv"
  for (y = 0; y < side; y++) for (x = 0; x < side; x++) {
    list(x, y, tile(x, y), 0)
    if (x < side - 1) pipe("E" x "-" y, x, y, x + 1, y)
    if (drains_south(x) && y < side - 1) pipe("S" x "-" y, x, y, x, y + 1)
  }
}
