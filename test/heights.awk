# Gives the exhibition layout three tiers on every vehicle and a height on every object:
#     awk -f test/exhibition.awk | awk -f test/heights.awk > tmp/heights.layout

{ print }

$1 == "vehicle" {
  v++
  print "tier", $2, "frame to", 14 + v % 4, "width", $6 - 12
  print "tier", $2, "body to", 40 + v % 7, "width", $6
  print "tier", $2, "roof to", 48 + v % 5, "width", $6 - 6
}

# A `height` would end an object's points, so they all come last.
$1 == "edge" || $1 == "post" || $1 == "points" { n++ }
$1 == "edge" { heights[n] = $2 " 0 to " 10 + n % 8 }
$1 == "post" { heights[n] = $2 " " 15 * (n % 4) " to " 15 * (n % 4) + 14 + n % 9 }
$1 == "points" { heights[n] = $2 " 0 to 120" }

END { for (i = 1; i <= n; i++) print "height", heights[i] }
