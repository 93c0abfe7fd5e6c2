// These tests run the real main on a simulated machine.
import server/scenarios { CommandResult, run_command, write_file }

const siding = """
  gap 2
  vehicle van length 80 width 30 pivots 40
  route siding
    0 0
    500 0

  """

fn with_tool(scene: fn()) {
  scenarios.run(main, autostart: false, files: [("in", siding)], scene)
}

test "a clear layout exits with 0" with scenarios {
  with_tool(() => {
    expect run_command("in") == CommandResult {
      stdout: """
        Required gap 2 mm, tested every 0.25 mm. Lengths are in mm.

        Route siding, 500 long
          May use it: van

        """,
    }
  })
}

test "each way of being barred is reported, and exits with 1" with scenarios {
  input = siding + """
    vehicle slim length 80 width 20 pivots 40
    vehicle long length 700 width 20 pivots 600
    post mast -10 14.5 radius 0.5
    points signal
      500 -16
    points lamp
      519 17.2
    route corner
      0 1000
      700 1000
      700 1700
    """

  with_tool(() => {
    expect run_command("- --step 0.5", input: input) == CommandResult {
      exit_code: 1,
      stdout: """
        Required gap 2 mm, tested every 0.5 mm. Lengths are in mm.

        Route siding, 500 long
          May use it: slim
          van is barred:
            strikes    mast    gap  -1.00  needs 2.55  end  at (-10.0, 14.5)
            too close  signal  gap   1.00  needs 2.55  end  at (500.0, -16.0)
            marginal   lamp    gap   2.20  needs 2.55  end  at (519.0, 17.2)
          long is barred: its pivots don't fit on the route

        Route corner, 1400 long
          May use it: (none)
          van is barred: the track turns too sharply at (700.0, 1000.0)
          slim is barred: the track turns too sharply at (700.0, 1000.0)
          long is barred: the track turns too sharply at (700.0, 1000.0)

        Suggestions
          Move mast 3.6, by adding (0.0, 3.6) to its position
          Move signal 1.6, by adding (0.0, -1.6) to its position
          Move lamp 0.4, by adding (0.0, 0.4) to its position

        """,
    }
  })
}

test "a passing train is named with its route" with scenarios {
  input = siding + """
    vehicle crane length 80 width 30 pivots 40
    route spur
      526 40
      926 340
    keep crane off siding
    keep van off spur
    """

  with_tool(() => {
    expect run_command("-", input: input).stdout.contains("""
        van is barred:
          too close  crane on spur  gap  1.00  needs 2.55  end  at (519.0, 16.0)
        crane is kept off
      """)
  })
}

test "where no nudge will do, the report says how much room is missing" with scenarios {
  input = siding + "route spur\n526 40\n926 340\npoints tunnel\n100 16\n100 -17"
  with_tool(() => {
    expect run_command("-", input: input).stdout.ends_with("""
      Suggestions
        Cut back tunnel. It needs at least 1.3 more at (100.0, 16.0). Or move it across the track: 33.3, by adding (0.0, -33.3) to its position
        Move siding away from spur. They need at least 1.6 more at (519.0, 16.0)

      """)
  })
}

test "a route that crosses itself, and a wall that can't be moved clear" with scenarios {
  input =
    siding + "500 200 via 600 100\n400 100 via 429.3 170.7\n400 -200\nedge wall\n9 -3000\n9 3000"
  with_tool(() => {
    expect run_command("- --step 2", input: input).stdout.cut_text("Suggestions\n").1 is some(lines)
      and lines.starts_with("  Cut back wall. It needs at least 20.2 more at (9.0, 0.0)\n")
      and lines.contains("  Move siding away from its other side. They need at least ")
  })
}

test "bad input exits with 2" with scenarios {
  with_tool(() => {
    expect run_command("x")
      == CommandResult { exit_code: 2, stderr: "coachclear: \"x\": no such file or folder\n" }
    expect run_command("-", input: "\ngap")
      == CommandResult { exit_code: 2, stderr: "coachclear: line 2: expected `gap MM`\n" }
    expect run_command("-", input: "gap 2")
      == CommandResult { exit_code: 2, stderr: "coachclear: there's no vehicle\n" }
    refused = run_command("in --step {each("0", "10.1", "nan", "fine")}")
    expect refused.exit_code == 2 and refused.stdout == "" and refused.stderr.contains("--step")
  })
}

const club_layout: [u8] = embed "../examples/club.layout"

// By hand, the mk3's middle is 406.85 from the centre of a curve whose platform is at 415. On the
// outer loop its end is 520.85 from the centre, and the mast's face is 522.5.
test "the README's example" with scenarios {
  with_tool(() => {
    write_file("club.layout", club_layout)
    lines = run_command("club.layout").stdout.lines().map(line => line.words().list().join(" "))
    expect lines.filter(line => line.starts_with("May use it"))
      == ["May use it: van", "May use it: van, tank", "May use it: van, tank, suburban, mk3"]
    expect lines.any(line => line.starts_with("strikes platform gap -8.1"))
    expect lines.has("too close mast gap 1.65 needs 2.19 end at (-524.0, 0.0)")
  })
}
