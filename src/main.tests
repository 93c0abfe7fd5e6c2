// These tests run the real main on a simulated machine.
import server/scenarios { CommandResult, run_command, write_file }

// ---- The parts that the layouts are put together from ----

const gap = "gap 2\n"
const mk3 = "vehicle mk3 length 303 width 36 pivots 213\n"
const van = "vehicle van length 80 width 32 pivots 40\n"

const mk3_tiers = """
  tier mk3 frame to 16.4 width 20
  tier mk3 body to 44 width 36
  tier mk3 roof to 51 width 30

  """

const van_tiers = "tier van body to 40 width 32\ntier van roof to 48 width 20\n"

// A circle around the origin, which starts at (-440, 0).
fn ring(
  name: Str = "ring",
  keyword: Str = "loop",
  last: Str = "-440 0",
  is_single: Bool = true,
) -> Text {
  track = "{keyword} {name}\n-440 0\n440 0 via 0 -440\n{last} via 0 440\n"
  if is_single { track + "single {name}\n" } else { track }
}

const mast_by_the_join = "post mast -412 0 radius 1.5\n"

// It starts on its lower straight, and its last point is at the start of that straight.
fn oval(start_x: Int = 0) -> Text {
  "loop oval\n{start_x} -438\n1500 -438\n1500 438 via 1938 0\n0 438\n0 -438 via -438 0\n"
}

fn hairpin(radius: F64) -> Text {
  "route inner\n-400 -{radius}\n0 -{radius}\n0 {radius} via {radius} 0\n-400 {radius}\n"
}

// A whole layout, which is also in the file `in`.
const siding = gap + "vehicle van length 80 width 30 pivots 40\nroute siding\n0 0\n500 0\n"

// ---- Running the tool ----

const heading = "Required gap 2 mm, tested every 0.25 mm. Lengths are in mm.\n\n"

fn with_tool(scene: fn()) {
  scenarios.run(main, autostart: false, files: [("in", siding)], scene)
}

fn suggestions_for(input: Str) -> Text {
  run_command("-", input: input).stdout.cut_text("Suggestions\n").1 else "none"
}

// Expects these suggestions with --whole, and above them the same report as without it.
fn expect_whole(input: Str, suggestions: Str) {
  write_file("club.layout", input)
  (rows, _) = run_command("club.layout").stdout.cut_text("Suggestions\n")
  expect run_command("club.layout --whole")
    == CommandResult { exit_code: 1, stdout: "{rows}Suggestions\n{suggestions}\n" }
}

// ---- The report and the exit code ----

test "a clear layout exits with 0" with scenarios {
  with_tool(() => {
    expect run_command("in") == CommandResult {
      stdout: """
        Required gap 2 mm, tested every 0.25 mm. Lengths are in mm.

        Route siding, 500 long
          May use it: van

        """,
    }
  })
}

test "each way of being barred is reported, and exits with 1" with scenarios {
  input = siding + """
    vehicle slim length 80 width 20 pivots 40
    vehicle long length 700 width 20 pivots 600
    post mast -10 14.5 radius 0.5
    points signal
      500 -16
    points lamp
      519 17.2
    route corner
      0 1000
      700 1000
      700 1700
    """

  with_tool(() => {
    expect run_command("- --step 0.5", input: input) == CommandResult {
      exit_code: 1,
      stdout: """
        Required gap 2 mm, tested every 0.5 mm. Lengths are in mm.

        Route siding, 500 long
          May use it: slim
          van is barred:
            strikes    mast    gap  -1.00  needs 2.55  end  at (-10.0, 14.5)
            too close  signal  gap   1.00  needs 2.55  end  at (500.0, -16.0)
            marginal   lamp    gap   2.20  needs 2.55  end  at (519.0, 17.2)
          long is barred: its pivots don't fit on the route

        Route corner, 1400 long
          May use it: (none)
          van is barred: the track turns too sharply at (700.0, 1000.0)
          slim is barred: the track turns too sharply at (700.0, 1000.0)
          long is barred: the track turns too sharply at (700.0, 1000.0)

        Suggestions
          Move mast 3.6, by adding (0.0, 3.6) to its position
          Move signal 1.6, by adding (0.0, -1.6) to its position
          Move lamp 0.4, by adding (0.0, 0.4) to its position

        """,
    }
  })
}

test "a passing train is named with its route" with scenarios {
  input = siding + """
    vehicle crane length 80 width 30 pivots 40
    route spur
      526 40
      926 340
    keep crane off siding
    keep van off spur
    """

  with_tool(() => {
    expect run_command("-", input: input).stdout.contains("""
        van is barred:
          too close  crane on spur  gap  1.00  needs 2.55  end  at (519.0, 16.0)
        crane is kept off
      """)
  })
}

// The track between the mk3's pivots turns by 89.6 degrees.
test "a coach that only just fits a curve strikes the van nearby" with scenarios {
  input = gap
    + mk3
    + van
    + hairpin(151.2)
    + "route stub\n-100 12\n68 12\nkeep van off inner\nkeep mk3 off stub\n"
  with_tool(() => {
    expect run_command("-", input: input) == CommandResult {
      exit_code: 1,
      stdout: heading + """
        Route inner, 1275 long
          May use it: (none)
          mk3 is barred:
            strikes  van on stub  gap  -3.02  needs 2.50  middle  at (88.0, 28.0)
          van is kept off

        Route stub, 168 long
          May use it: (none)
          mk3 is kept off
          van is barred:
            strikes  mk3 on inner  gap  -3.02  needs 2.50  end  at (88.0, 28.0)

        Suggestions
          Move inner away from stub. They need at least 5.6 more at (88.0, 28.0)

        """,
    }
  })
}

test "a coarse step doesn't make a curve too sharp" with scenarios {
  step = each("5", "10")
  with_tool(() => {
    expect run_command("- --step {step}", input: gap + mk3 + hairpin(155.0)) == CommandResult {
      stdout: heading.replace("0.25", step) + "Route inner, 1287 long\n  May use it: mk3\n",
    }
  })
}

test "the longer overhang counts, whichever end's is given" with scenarios {
  input = gap
    + """
      vehicle tank length 135 width 35 pivots 62 overhang 28
      vehicle even length 135 width 35 pivots 62

      """
    + ring()
    + "post mast 466.3 0 radius 1.5\n"

  with_tool(() => {
    expect run_command("-", input: input) == CommandResult {
      exit_code: 1,
      stdout: heading + """
        Route ring, 2765 long
          May use it: even
          tank is barred:
            marginal  mast  gap  2.11  needs 2.33  end  at (466.3, 0.0)

        Suggestions
          Move mast 0.3, by adding (0.3, 0.0) to its position

        """,
    }
  })
}

test "a file can have CR LF, comments and commas, and exclusive routes can cross" with scenarios {
  input = """
    # A flat crossing
    gap 2
    vehicle van length 80 width 32 pivots 40  # a box van

    route main
    -300, 0
    300, 0
    route quay
    0,-200
    0,200
    exclusive main quay

    """.replace("\n", "\r\n")

  with_tool(() => {
    expect run_command("-", input: input) == CommandResult {
      stdout: heading + """
        Route main, 600 long
          May use it: van

        Route quay, 400 long
          May use it: van

        """,
    }
  })
}

test "a route can be too short or too sharp for just one vehicle" with scenarios {
  input = gap + van + mk3 + """
    route stub
      0 0
      200 0
    route yard
      0 500
      400 500
      450 586.6
      400 673.2
      0 673.2
    single yard
    """

  with_tool(() => {
    expect run_command("-", input: input) == CommandResult {
      exit_code: 1,
      stdout: heading + """
        Route stub, 200 long
          May use it: van
          mk3 is barred: its pivots don't fit on the route

        Route yard, 1000 long
          May use it: van
          mk3 is barred: the track turns too sharply at (450.0, 586.6)

        """,
    }
  })
}

test "a route that comes back near its start is to be moved away from its other side"
    with scenarios {
  input = gap + van + """
    route balloon
      0 0
      400 0
      400 600 via 700 300
      -200 600
      -400 480
      -440 330
      -366.6 244.2
      -46.6 4.2
    """

  with_tool(() => {
    expect run_command("-", input: input) == CommandResult {
      exit_code: 1,
      stdout: heading + """
        Route balloon, 2844 long
          May use it: (none)
          van is barred:
            too close  van on balloon  gap  1.00  needs 2.84  end  at (-21.0, 5.0)

        Suggestions
          Move balloon away from its other side. They need at least 1.9 more at (-21.0, 5.0)

        """,
    }
  })
}

// ---- Bad input ----

test "bad input exits with 2" with scenarios {
  with_tool(() => {
    expect run_command("x")
      == CommandResult { exit_code: 2, stderr: "coachclear: \"x\": no such file or folder\n" }
    expect run_command("-", input: "\ngap")
      == CommandResult { exit_code: 2, stderr: "coachclear: line 2: expected `gap MM`\n" }
    expect run_command("-", input: "gap 2")
      == CommandResult { exit_code: 2, stderr: "coachclear: there's no vehicle\n" }
    refused = run_command("in --step {each("0", "10.1", "nan", "fine")}")
    expect refused.exit_code == 2 and refused.stdout == "" and refused.stderr.contains("--step")
  })
}

test "a typing mistake at the top of a list is refused at its own line" with scenarios {
  (points, line, word) =
    each(("1000 0\npoints scan\nx,y\n500,10\n501,11\n", 7, "x,y"), ("l000 0\n2000 0\n", 5, "l000"))

  input = "gap 2\nvehicle van length 80 width 32 pivots 40\nroute a\n0 0\n" + points
  with_tool(() => {
    refused = run_command("-", input: input)
    expect refused.exit_code == 2 and refused.stdout == ""
    expect refused.stderr.starts_with("coachclear: line {line}: expected a point, or one of ")
    expect refused.stderr.ends_with(", but found `{word}`\n")
  })
}

test "a vehicle with no tier of its full width is refused at its own line" with scenarios {
  input = gap + mk3 + "tier mk3 frame to 16.4 width 20\n" + ring()
  with_tool(() => {
    expect run_command("-", input: input) == CommandResult {
      exit_code: 2,
      stderr: "coachclear: line 2: none of its tiers has its full width\n",
    }
  })
}

test "a name that's declared too late, or a comment that hides a line, is refused" with scenarios {
  rest = each(
    "exclusive main quay\nroute quay\n250 -200\n250 200\n",
    "# masts\rpost mast 250 0 radius 1\n",
  )

  with_tool(() => {
    refused = run_command("-", input: gap + van + "route main\n0 0\n500 0\n" + rest)
    expect refused.exit_code == 2 and refused.stdout == ""
    expect refused.stderr.starts_with("coachclear: line 6: ")
  })
}

// ---- Circuits ----

test "a route that misses its start by a measuring error is refused" with scenarios {
  input = gap + mk3 + van + ring(keyword: "route", last: "-440 0.01") + mast_by_the_join
  with_tool(() => {
    expect run_command("-", input: input) == CommandResult {
      exit_code: 2,
      stderr: "coachclear: line 4: this ends where it starts, so call it a `loop`\n",
    }
  })
}

test "a loop that misses its start by a measuring error bars nothing" with scenarios {
  ending = each("750.01 -438\n", "750 -439\npost mast 750 -460 radius 1.5\n")
  input = gap + mk3 + van + oval(start_x: 750) + ending
  with_tool(() => {
    expect run_command("-", input: input)
      == CommandResult { stdout: heading + "Route oval, 5752 long\n  May use it: mk3, van\n" }
  })
}

test "a mast is found by the join of a loop whose last arc misses its start" with scenarios {
  with_tool(() => {
    input = gap + mk3 + van + ring(last: "-440.3 -0.4", is_single: false) + mast_by_the_join
    expect run_command("-", input: input) == CommandResult {
      exit_code: 1,
      stdout: heading + """
        Route ring, 2765 long
          May use it: van
          mk3 is barred:
            strikes  mast  gap  -4.58  needs 2.19  middle  at (-412.0, 0.0)

        Suggestions
          Move mast 6.8, by adding (6.8, 0.0) to its position

        """,
    }
  })
}

test "a last point that's over 1 mm from the first is taken as written" with scenarios {
  with_tool(() => {
    expect run_command("-", input: gap + mk3 + van + ring(keyword: "route", last: "-440 2"))
      == CommandResult { stdout: heading + "Route ring, 2763 long\n  May use it: mk3, van\n" }
    expect run_command("-", input: gap + mk3 + van + oval(start_x: 750) + "751.5 -438\n")
      == CommandResult {
        exit_code: 1,
        stdout: heading + """
          Route oval, 5755 long
            May use it: (none)
            mk3 is barred: the track turns too sharply at (751.5, -438.0)
            van is barred: the track turns too sharply at (751.5, -438.0)

          """,
      }
  })
}

test "an edge that ends near its start keeps its last point" with scenarios {
  input =
    gap + mk3 + van + ring(is_single: false) + "edge kiosk\n-411.2 0\n-380 10\n-380 -10\n-412 0\n"
  with_tool(() => {
    expect run_command("-", input: input) == CommandResult {
      exit_code: 1,
      stdout: heading + """
        Route ring, 2765 long
          May use it: van
          mk3 is barred:
            strikes  kiosk  gap  -3.08  needs 2.32  middle  at (-412.0, 0.0)

        Suggestions
          Move kiosk 5.5, by adding (5.5, 0.0) to its position

        """,
    }
  })
}

// ---- Heights ----

test "an object that several tiers strike has one row, which names the nearest" with scenarios {
  with_tool(() => {
    expect run_command("-", input: gap + mk3 + mk3_tiers + ring() + mast_by_the_join)
      == CommandResult {
        exit_code: 1,
        stdout: heading + """
          Route ring, 2765 long
            May use it: (none)
            mk3 is barred:
              strikes  mast  gap  -4.58  needs 2.19  body middle  at (-412.0, 0.0)

          Suggestions
            Move mast 6.8, by adding (6.8, 0.0) to its position

          """,
      }
  })
}

test "a coach swings over a signal, under a bridge and across a river" with scenarios {
  input = gap + mk3 + mk3_tiers + ring() + """
    post signal -412 0 radius 1.5
    height signal 0 to 14.4
    edge bridge
      400 0
      480 0
    height bridge 53 to 70
    points river
      0 440
    height river -30 to -2
    """

  with_tool(() => {
    expect run_command("-", input: input)
      == CommandResult { stdout: heading + "Route ring, 2765 long\n  May use it: mk3\n" }
  })
}

test "a vehicle without tiers passes over what's below its rails, but under nothing"
    with scenarios {
  input = gap + mk3 + mk3_tiers + "vehicle coach length 303 width 36 pivots 213\n" + ring() + """
    post lamp 412 0 radius 1.5
    height lamp 60 to 70
    post pier 0 440 radius 5
    height pier -80 to -2
    """

  with_tool(() => {
    expect run_command("-", input: input) == CommandResult {
      exit_code: 1,
      stdout: heading + """
        Route ring, 2765 long
          May use it: mk3
          coach is barred:
            strikes  lamp  gap  -4.58  needs 2.19  middle  at (412.0, 0.0)

        Suggestions
          Move lamp 6.8, by adding (-6.8, 0.0) to its position

        """,
    }
  })
}

test "a train passes under a flyover, and its roof beside a train on a ramp" with scenarios {
  input = gap + van + van_tiers + """
    route main
      -200 0
      200 0
    route flyover
      0 -200
      0 200
    level flyover 50 to 80
    route ramp
      -200 29
      -100 29
    level ramp 42
    """

  with_tool(() => {
    expect run_command("-", input: input) == CommandResult {
      stdout: heading + """
        Route main, 400 long
          May use it: van

        Route flyover, 400 long
          May use it: van

        Route ramp, 100 long
          May use it: van

        """,
    }
  })
}

test "each of two trains at different levels is told its own tier" with scenarios {
  input = gap + van + van_tiers + """
    route main
      -21 0
      21.4 0
    route ramp
      -90.24 156.32
      0 36
    level ramp 45 to 80
    """

  with_tool(() => {
    expect run_command("-", input: input) == CommandResult {
      exit_code: 1,
      stdout: heading + """
        Route main, 42 long
          May use it: (none)
          van is barred:
            too close  van on ramp  gap  0.40  needs 2.55  roof middle  at (-0.8, 10.4)

        Route ramp, 150 long
          May use it: (none)
          van is barred:
            too close  van on main  gap  0.40  needs 2.55  body end  at (-0.8, 10.4)

        Suggestions
          Move main away from ramp. They need at least 2.2 more at (-0.8, 10.4)

        """,
    }
  })
}

// ---- Moves ----

test "where no nudge will do, the report says how much room is missing" with scenarios {
  input = siding + "route spur\n526 40\n926 340\npoints tunnel\n100 16\n100 -17"
  with_tool(() => {
    expect run_command("-", input: input).stdout.ends_with("""
      Suggestions
        Cut back tunnel. It needs at least 1.3 more at (100.0, 16.0). Or move it across the track: 33.3, by adding (0.0, -33.3) to its position
        Move siding away from spur. They need at least 1.6 more at (519.0, 16.0)

      """)
  })
}

test "a route that crosses itself, and a wall that can't be moved clear" with scenarios {
  input =
    siding + "500 200 via 600 100\n400 100 via 429.3 170.7\n400 -200\nedge wall\n9 -3000\n9 3000"
  with_tool(() => {
    expect run_command("- --step 2", input: input).stdout.cut_text("Suggestions\n").1 is some(lines)
      and lines.starts_with("  Cut back wall. It needs at least 20.2 more at (9.0, 0.0)\n")
      and lines.contains("  Move siding away from its other side. They need at least ")
  })
}

test "a platform that follows 120 degrees of a curve gets a nudge" with scenarios {
  input = gap + mk3 + oval() + """
    edge platform
      1702.4 -350.6
      1786.2 -286.2
      1850.6 -202.4
      1891 -104.8
      1905 0
      1891 104.8
      1850.6 202.4
      1786.2 286.2
      1702.4 350.6
    """

  with_tool(() => {
    expect suggestions_for(input) == "  Move platform 0.7, by adding (-0.7, 0.0) to its position\n"
    expect run_command("- --whole", input: input) == CommandResult {
      exit_code: 1,
      stdout: heading + """
        Route oval, 5752 long
          May use it: (none)
          mk3 is barred:
            too close  platform  gap  1.85  needs 2.32  middle  at (1905.0, 0.0)

        Suggestions
          Move platform 1, by adding (-1, 0) to its position

        """,
    }
  })
}

test "a long curved platform is moved away from the track, on either side" with scenarios {
  (points, move) = each(
    ("1702.4 -350.6\n1702.4 350.6 via 1904.8 0", "0.7, by adding (-0.7, 0.0)"),
    ("1702 -351\n1702 351 via 1905 0", "1.0, by adding (-1.0, 0.0)"),
    ("1659 -437\n1659 437 via 1965 0", "15.1, by adding (15.1, 0.0)"),
  )

  with_tool(() => {
    expect suggestions_for(gap + mk3 + oval() + "edge platform\n{points}")
      == "  Move platform {move} to its position\n"
  })
}

test "a move along a track isn't said to go across it" with scenarios {
  input =
    gap + mk3 + "route a\n0 0\n1000 0\nroute b\n1060 0\n1600 0\nedge wall\n1030 -1500\n1030 1500"
  with_tool(() => {
    expect suggestions_for(input)
      .starts_with("  Cut back wall. It needs at least 17.4 more at (1030.0, -3.0)\n")
  })
}

test "a wall beyond a siding is moved straight back, whichever way the siding is written"
    with scenarios {
  (route, half) = (each("0 0\n1000 0", "1000 0\n0 0"), each(1500, 300))
  input = gap + mk3 + "route siding\n{route}\nedge wall\n-25 -{half}\n-25 {half}\n"
  with_tool(() => {
    expect suggestions_for(input) == "  Move wall 22.4, by adding (-22.4, 0.0) to its position\n"
    if route.starts_with("0 0") and half == 1500 {
      expect run_command("-", input: input).stdout
        .contains("    strikes  wall  gap  -18.00  needs 2.32  end  at (-25.0, 0.0)\n")
    }
  })
}

test "a buffer stop is moved back along the line" with scenarios {
  input = gap + mk3 + "route siding\n0 0\n1000 0\nedge stop\n1005 -20\n1005 20\n"
  with_tool(() => {
    expect run_command("-", input: input) == CommandResult {
      exit_code: 1,
      stdout: heading + """
        Route siding, 1000 long
          May use it: (none)
          mk3 is barred:
            strikes  stop  gap  -18.00  needs 2.32  end  at (1005.0, 0.0)

        Suggestions
          Move stop 42.4, by adding (42.4, 0.0) to its position

        """,
    }

    expect_whole(input, "  Move stop 43, by adding (43, 0) to its position")
    expect suggestions_for(input.replace("1005", "1000"))
      == "  Move stop 47.4, by adding (47.4, 0.0) to its position\n"
  })
}

test "a mast by the edge of the plan is moved the other way, to stay on it" with scenarios {
  input = gap + van + """
    route near
      0 0
      500 0
    route far
      0 999982
      500 999982
    post lamp 505 16.5 radius 1
    post mast 505 999998.5 radius 1
    """

  with_tool(() => {
    expect run_command("-", input: input) == CommandResult {
      exit_code: 1,
      stdout: heading + """
        Route near, 500 long
          May use it: (none)
          van is barred:
            strikes  lamp  gap  -0.50  needs 2.28  end  at (505.0, 16.5)

        Route far, 500 long
          May use it: (none)
          van is barred:
            strikes  mast  gap  -0.50  needs 2.28  end  at (505.0, 999998.5)

        Suggestions
          Move lamp 2.8, by adding (0.0, 2.8) to its position
          Move mast 35.8, by adding (0.0, -35.8) to its position

        """,
    }
  })
}

// ---- Raising and lowering ----

test "an object with a height may be raised or lowered instead of being moved" with scenarios {
  input = gap + mk3 + mk3_tiers + ring() + """
    post signal -412 0 radius 1.5
    height signal 0 to 15
    post lamp 412 0 radius 1.5
    height lamp 48 to 56
    post mast 0 411 radius 1.5
    """

  with_tool(() => {
    expect run_command("-", input: input) == CommandResult {
      exit_code: 1,
      stdout: heading + """
        Route ring, 2765 long
          May use it: (none)
          mk3 is barred:
            strikes  signal  gap  -4.58  needs 2.19  body middle  at (-412.0, 0.0)
            strikes  mast    gap  -3.58  needs 2.19  body middle  at (0.0, 411.0)
            strikes  lamp    gap  -1.58  needs 2.19  roof middle  at (412.0, 0.0)

        Suggestions
          Move signal 6.8, by adding (6.8, 0.0) to its position
          Or lower signal by 0.6
          Move lamp 3.8, by adding (-3.8, 0.0) to its position
          Or raise lamp by 5.0
          Move mast 5.8, by adding (0.0, -5.8) to its position

        """,
    }
  })
}

test "a lamp isn't raised into the way of a route above" with scenarios {
  input = gap + mk3 + mk3_tiers + ring("low") + ring("high") + """
    level high 60
    post lamp 420 0 radius 1.5
    height lamp 48 to 56
    """

  with_tool(() => {
    expect run_command("-", input: input) == CommandResult {
      exit_code: 1,
      stdout: heading + """
        Route low, 2765 long
          May use it: (none)
          mk3 is barred:
            strikes  lamp  gap  -9.58  needs 2.19  roof middle  at (420.0, 0.0)

        Route high, 2765 long
          May use it: mk3

        Suggestions
          Move lamp 11.8, by adding (-11.8, 0.0) to its position
          Or raise lamp by 65.0

        """,
    }
  })
}

test "with no gap asked for, a roof still mustn't touch a lamp" with scenarios {
  input = "gap 0\n" + mk3 + mk3_tiers + ring() + """
    post lamp 412 0 radius 1.5
    height lamp 51 to 60
    """

  with_tool(() => {
    expect run_command("-", input: input) == CommandResult {
      exit_code: 1,
      stdout: heading.replace("gap 2", "gap 0") + """
        Route ring, 2765 long
          May use it: (none)
          mk3 is barred:
            strikes  lamp  gap  -1.58  needs 0.19  roof middle  at (412.0, 0.0)

        Suggestions
          Move lamp 1.8, by adding (-1.8, 0.0) to its position
          Or raise lamp by 0.1

        """,
    }
  })
}

test "a tunnel that's to be cut back may be raised instead" with scenarios {
  input =
    siding + "tier van body to 40 width 30\nedge roof\n9 -3000\n9 3000\nheight roof 41.25 to 50"
  with_tool(() => {
    expect run_command("-", input: input).stdout.ends_with("""
        Cut back roof. It needs at least 17.5 more at (9.0, 0.0)
        Or raise roof by 0.8

      """)
  })
}

test "a shift may take a height past the limit, which is then written as the limit" with scenarios {
  (before, line, after) = each(
    ("-5000 to 15", "lower mast by 0.6", "-5000 to 14.4"),
    ("48 to 5000", "raise mast by 5.0", "53 to 5000"),
  )

  input = gap + mk3 + mk3_tiers + ring() + mast_by_the_join + "height mast "
  with_tool(() => {
    expect run_command("-", input: input + before).stdout.ends_with("  Or {line}\n")
    expect run_command("-", input: input + after).exit_code == 0
  })
}

test "a raise isn't offered if it takes an underside past the limit" with scenarios {
  input =
    gap + mk3 + "tier mk3 body to 4998 width 36\ntier mk3 pole to 5000 width 10\n" + ring() + """
        post sign 0 421 radius 1.5
        height sign 40 to 60
        post lamp 412 0 radius 1.5
        height lamp 40 to 60
        """

  with_tool(() => {
    expect run_command("-", input: input) == CommandResult {
      exit_code: 1,
      stdout: heading + """
        Route ring, 2765 long
          May use it: (none)
          mk3 is barred:
            strikes  sign  gap  -13.58  needs 2.19  body middle  at (0.0, 421.0)
            strikes  lamp  gap   -4.58  needs 2.19  body middle  at (412.0, 0.0)

        Suggestions
          Move sign 15.8, by adding (0.0, -15.8) to its position
          Move lamp 6.8, by adding (-6.8, 0.0) to its position
          Or raise lamp by 4960.0

        """,
    }
  })
}

test "a bridge that can't be moved has a row, and may be cut back or raised" with scenarios {
  input = gap + van + """
    tier van body to 40 width 32
    route stub
      0 0
      50 0
    edge bridge
      25 -3000
      25 3000
    height bridge 41.25 to 50
    """

  with_tool(() => {
    expect run_command("-", input: input) == CommandResult {
      exit_code: 1,
      stdout: heading + """
        Route stub, 50 long
          May use it: (none)
          van is barred:
            strikes  bridge  gap  -16.00  needs 2.41  body middle  at (25.0, 0.0)

        Suggestions
          Cut back bridge. It needs at least 18.5 more at (25.0, 0.0)
          Or raise bridge by 0.8

        """,
    }
  })
}

// ---- Whole millimetres ----

test "--whole rounds each move, and leaves the rows as they are" with scenarios {
  input = gap + mk3 + ring() + "post mast 412 0 radius 1.5\npost signal 0 -406 radius 1.5\n"
  rows = heading + """
    Route ring, 2765 long
      May use it: (none)
      mk3 is barred:
        strikes    mast    gap  -4.58  needs 2.19  middle  at (412.0, 0.0)
        too close  signal  gap   1.42  needs 2.19  middle  at (0.0, -406.0)

    """

  with_tool(() => {
    expect run_command("-", input: input) == CommandResult {
      exit_code: 1,
      stdout: rows + """

        Suggestions
          Move mast 6.8, by adding (-6.8, 0.0) to its position
          Move signal 0.8, by adding (0.0, 0.8) to its position

        """,
    }

    expect_whole(input, """
        Move mast 7, by adding (-7, 0) to its position
        Move signal 1, by adding (0, 1) to its position
      """)
  })
}

test "with --whole, a distance is that of the move that's printed" with scenarios {
  with_tool(() => {
    expect_whole(
      gap + mk3 + ring() + "post mast -245.9 327.8 radius 1.5",
      "  Move mast 5, by adding (3, -4) to its position",
    )

    // In tenths it's 3.7, by adding (2.6, 2.6).
    expect_whole(
      gap + mk3 + ring() + "post mast -289.05 -289.05 radius 1.5",
      "  Move mast 4, by adding (3, 3) to its position",
    )

    // In tenths it's 2.3, by adding (1.6, 1.6).
    expect_whole(
      gap + mk3 + ring() + "post mast -288.05 -288.05 radius 1.5",
      "  Move mast 3, by adding (2, 2) to its position",
    )
  })
}

test "with --whole, a small negative number is printed as 0" with scenarios {
  input = siding.replace("500 0", "500 25") + "post mast 250 24.1 radius 1"
  with_tool(() => {
    expect run_command("-", input: input).stdout.contains("by adding (-0.3, 6.7)")
    expect_whole(input, "  Move mast 7, by adding (0, 7) to its position")
  })
}

test "--whole rounds a raise or a lowering" with scenarios {
  input = gap + mk3 + mk3_tiers + ring() + """
    post signal -412 0 radius 1.5
    height signal 0 to 15.2
    post lamp 412 0 radius 1.5
    height lamp 48 to 56
    post sign 0 412 radius 1.5
    height sign 50.3 to 60
    """

  with_tool(() => {
    expect_whole(input, """
        Move signal 7, by adding (7, 0) to its position
        Or lower signal by 1
        Move lamp 4, by adding (-4, 0) to its position
        Or raise lamp by 5
        Move sign 4, by adding (0, -4) to its position
        Or raise sign by 3
      """)
  })
}

// In tenths it's to be moved 3.3, or raised by 2.3.
test "--whole doesn't round down to a move or a raise that isn't enough" with scenarios {
  input = gap + mk3 + mk3_tiers + ring() + "post lamp 411.5 0 radius 1.5\nheight lamp 50.7 to 56"
  with_tool(() => {
    expect_whole(input, "  Move lamp 4, by adding (-4, 0) to its position\n  Or raise lamp by 3")
  })
}

test "--whole rounds up the room that's needed, and a place keeps its tenths" with scenarios {
  with_tool(() => {
    expect_whole(
      gap
        + van
        + van_tiers
        + "route main\n-21 0\n21.4 0\nroute ramp\n-90.24 156.32\n0 36\nlevel ramp 45 to 80",
      "  Move main away from ramp. They need at least 3 more at (-0.8, 10.4)",
    )

    expect_whole(gap + mk3 + ring() + "points portal\n412.4 -0.3\n470 0", """
        Cut back portal. It needs at least 6 more at (412.4, -0.3). Or move it across the track: 60, by adding (60, 0) to its position
      """)
  })
}

test "--whole adds nothing to a clear layout's report" with scenarios {
  input = gap + mk3 + ring() + "post mast 400 0 radius 1.5\n"
  with_tool(() => {
    expect run_command("- --whole", input: input)
      == CommandResult { stdout: heading + "Route ring, 2765 long\n  May use it: mk3\n" }
  })
}

test "--whole works with --step and standard input" with scenarios {
  input = gap + mk3 + ring() + "post mast 0 412 radius 1.5\n"
  with_tool(() => {
    expect run_command("--whole - --step 0.1", input: input) == CommandResult {
      exit_code: 1,
      stdout: """
        Required gap 2 mm, tested every 0.1 mm. Lengths are in mm.

        Route ring, 2765 long
          May use it: (none)
          mk3 is barred:
            strikes  mast  gap  -4.58  needs 2.08  middle  at (0.0, 412.0)

        Suggestions
          Move mast 7, by adding (0, -7) to its position

        """,
    }
  })
}

test "--whole is in the help, and takes no value" with scenarios {
  with_tool(() => {
    expect run_command("--help").stdout.contains("--whole")
    refused = run_command("in {each("--whole=1", "--whole=true", "--whole 1")}")
    expect refused.exit_code == 2 and refused.stdout == ""
  })
}

// ---- The examples ----

const readme: [u8] = embed "../README.md"
const ring_layout: [u8] = embed "../examples/ring.layout"

// True if README.md shows this text as an indented block.
fn is_in_readme(text: Str) -> Bool {
  block = text.lines().map(line => if line.is_empty() { "" } else { "    {line}" }).join("\n")
  readme.contains(":\n\n{block}\n\n")
}

test "README.md's first layout runs as it's shown" with scenarios {
  input = ring_layout.utf8_lossy()
  with_tool(() => {
    expect is_in_readme(input) and is_in_readme(run_command("-", input: input).stdout)

    (_, whole) = run_command("- --whole", input: input).stdout.cut_text("\nSuggestions\n")
    expect whole is some(lines) and is_in_readme("Suggestions\n{lines}")

    moved = input.replace("412 0", "405.2 0").replace("0 -406", "0 -405.2")
    expect run_command("-", input: moved).exit_code == 0
  })
}

const club_layout: [u8] = embed "../examples/club.layout"

// By hand, the mk3's middle is 406.85 from the centre of a curve whose platform is at 415. On the
// outer loop its end is 520.85 from the centre, and the mast's face is 522.5.
test "the club's layout" with scenarios {
  with_tool(() => {
    write_file("club.layout", club_layout)
    lines = run_command("club.layout").stdout.lines().map(line => line.words().list().join(" "))
    expect lines.filter(line => line.starts_with("May use it"))
      == ["May use it: van", "May use it: van, tank", "May use it: van, tank, suburban, mk3"]
    expect lines.any(line => line.starts_with("strikes platform gap -8.1"))
    expect lines.has("too close mast gap 1.65 needs 2.19 end at (-524.0, 0.0)")
  })
}

const flyover_layout: [u8] = embed "../examples/flyover.layout"

// The mk3's roof is 51 high and 30 wide, and the bridge's underside is at 50.
test "the README's example with a bridge and a flyover" with scenarios {
  with_tool(() => {
    write_file("flyover.layout", flyover_layout)
    lines = run_command("flyover.layout").stdout.lines()
    expect lines.filter(line => line.contains("May use it"))
      == ["  May use it: van", "  May use it: van, mk3"]
    expect lines.filter(line => line.contains(" needs ")) is [row]
      and row.starts_with("    strikes  bridge  gap  -15.00  needs 2.32  roof ")
    expect lines.last() == "  Or raise bridge by 3.0"

    raised = flyover_layout.replace("bridge 50 to 65", "bridge 53 to 68")
    write_file("raised.layout", raised)
    expect run_command("raised.layout").exit_code == 0
  })
}
