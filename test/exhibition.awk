# Prints a club's whole exhibition layout, which is the load that the program is tuned on:
#     awk -f test/exhibition.awk > tmp/exhibition.layout

# Every awk gives the same numbers from this, unlike `rand`.
function between(low, high) {
  seed = seed * 16807 % 2147483647
  return low + (high - low) * seed / 2147483647
}

function choose_loop(n) {
  radius = 600 + 200 * int(n / 2) + 50 * (n % 2)
  curve = pi * radius
  lap = 2 * (straight + curve)
  away = n % 2 ? 1 : -1  # The side that the double track's other loop isn't on.
}

# The point that's `along` the chosen loop, and `aside` from it.
function place(along, aside,   r, half, x, y) {
  along %= lap
  half = along < lap / 2 ? 1 : -1
  along %= lap / 2
  r = radius + away * aside
  x = along < straight ? along - straight / 2 : straight / 2 + r * sin((along - straight) / radius)
  y = along < straight ? -r : -r * cos((along - straight) / radius)
  return sprintf("%.3f %.3f", straight / 2 + half * x, half * y)
}

BEGIN {
  seed = 1; pi = atan2(0, -1); straight = 6800
  print "gap 2"
  for (v = 0; v < 60; v++) {
    size = 70 + 4 * v
    print "vehicle v" v, "length", size, "width", 33 + v % 5, "pivots", size * 0.7
  }

  # The first and third double tracks are straights and arcs, and the others are measured.
  for (n = 0; n < 10; n++) {
    choose_loop(n)
    print "loop r" n
    if (n < 2 || n == 4 || n == 5) {
      print 0, -radius
      print straight, -radius
      print straight, radius, "via", straight + radius, 0
      print 0, radius
      print 0, -radius, "via", -radius, 0
    } else {
      count = int(lap / 50)
      for (i = 0; i < count; i++) print place(lap * i / count, between(-0.2, 0.2))
    }
  }

  # Each loop has a platform on a straight, one that leads into a curve, and one that's an arc.
  for (e = 0; e < 30; e++) {
    choose_loop(e % 10)
    print "edge platform" e
    aside = between(22.5, 23.5)
    if (e < 20) {
      start = e < 10 ? between(0, 4000) : straight - between(200, 1200)
      for (i = 0; i <= 40; i++) print place(start + 50 * i, aside)
    } else {
      size = curve < 2000 ? curve : 2000
      start = lap - curve + between(0, curve - size)
      print place(start, aside)
      print place(start + size, aside), "via", place(start + size / 2, aside)
    }
  }

  for (m = 0; m < 1000; m++) {
    choose_loop(m % 10)
    print "post mast" m, place(between(0, lap), between(27, 33)), "radius 1"
  }

  for (n = 0; n < 10; n++) {
    choose_loop(n)
    print "points scan" n
    start = straight + between(-1500, 1500) + n % 2 * lap / 2
    for (p = 0; p < 100000; p++) print place(start + between(0, 3000), between(26, 60))
  }
}
