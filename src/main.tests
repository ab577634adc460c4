// These tests run the real main on a simulated machine.
import server/scenarios { CommandResult, read_file, run_command, write_file }
import ./samples { Road, cued_flow, flow, no_findings, on_cue }

// Lan stands in the west gate, so nobody can enter, and Minh walks through her.
fn blocked_gate() -> Text {
  Road { length: 20.0, width: 2.5 }.json("""
    "seconds": 4, "fps": 2, "flows": [{flow("west", "east", 120)}],
    "walkers": [
      \{"name": "Lan", "path": [[0, 0.5, 1.25]]},
      \{"name": "Minh", "path": [[0, 2.5, 1.25], [4, -1.5, 1.25]]}
    ]
    """)
}

fn with_tool(steps: fn()) {
  scenarios.run(main, autostart: false, files: [("scene.json", blocked_gate())], steps)
}

const blocked_gate_report = """
  Frames 0 to 7, at 2 a second

  Scooters at frame 7:
    entrance  arrived  waiting  on screen  gone
    west      7        7        0          0

  Close shaves under 0.25 m: none

  Jams: none

  Queues: 1
    frames 1-7: up to 7 waiting at west

  Overlaps: 3
    frame 3: Lan and Minh, by 0.100 m, at [0.8, 1.3]
    frame 4: Lan and Minh, by 0.600 m, at [0.5, 1.3]
    frame 5: Lan and Minh, by 0.100 m, at [0.3, 1.3]

  """

test "the report counts the scooters and lists the overlaps" with scenarios {
  with_tool(
    () => expect run_command("scene.json -o out.svg")
      == CommandResult { stdout: blocked_gate_report }
  )
}

test "a mistake in the scene exits with 1, and a missing file with 2" with scenarios {
  with_tool(() => {
    write_file("bad.json", blocked_gate().replace(`"to": "east"`, `"to": "up"`))
    expect run_command("bad.json -o out.svg")
      == CommandResult { exit_code: 1, stderr: "scooters: no gate is named up\n" }
    expect run_command("x -o out.svg")
      == CommandResult { exit_code: 2, stderr: "scooters: \"x\": no such file or folder\n" }
  })
}

test "the picture is an animation, or with --frame a still" with scenarios {
  with_tool(() => {
    expect run_command("scene.json -o all.svg").exit_code == 0
    expect read_file("all.svg") is some(svg) and svg.contains("<animateTransform")
    expect run_command("scene.json -o one.svg --frame 7").exit_code == 0
    expect read_file("one.svg") is some(still) and not still.contains("<animate")
    expect run_command("scene.json -o none.svg --frame {each(-1, 8)}")
      == CommandResult { exit_code: 1, stderr: "scooters: --frame must be from 0 to 7\n" }
    expect read_file("none.svg") is none
  })
}

test "the picture never overwrites the scene" with scenarios {
  with_tool(() => {
    expect run_command("scene.json -o ./scene.json") == CommandResult {
      exit_code: 2,
      stderr: "scooters: --out would overwrite the scene (see --help)\n",
    }

    expect read_file("scene.json") == blocked_gate()
  })
}

test "the picture shows the counts and rings an overlap in its frame, unless it's clean"
    with scenarios {
  with_tool(() => {
    for (arguments, has_counts, has_ring) in [
      ("--frame 2", true, false),
      ("--frame 3", true, true),
      ("--frame 3 --clean", false, false),
    ] {
      expect run_command("scene.json -o out.svg {arguments}").stdout == blocked_gate_report
      svg = read_file("out.svg") else panic("nothing was saved")
      expect svg.contains(" waiting, 0 on screen, 0 gone") == has_counts
      expect svg.contains(`<circle cx="0.75" cy="1.25" r="1.2"`) == has_ring
    }
  })
}

fn expect_report(source: Text, report: Text) {
  with_tool(() => {
    write_file("take.json", source)
    expect run_command("take.json --out take.svg") == CommandResult { stdout: report }
  })
}

test "a rider waits at a light while Lan crosses" with scenarios {
  source = Road { width: 7.0 }.json("""
    "seconds": 60,
    "flows": [\{"from": "west", "to": "east", "per_minute": 1}],
    "walkers": [\{"name": "Lan", "path": [[24, 24, 9], [34, 24, -2]]}],
    "lights": [\{"name": "zebra", "line": [[20, 0], [20, 7]], "from": ["west"], "red": [[10, 40]]}]
    """)
  expect_report(source, """
    Frames 0 to 1439, at 24 a second

    Scooters at frame 1439:
      entrance  arrived  waiting  on screen  gone
      west      1        0        0          1

    Lights:
      zebra: red in 720 frames, up to 1 held, 1 crossed

    {no_findings()}
    """)
}

test "a light holds its own scooters, and oncoming ones ignore it" with scenarios {
  source = Road { width: 10.0 }.json("""
    "seconds": 60, "seed": 4, "close_shave": 0.01,
    "flows": [
      \{"from": "west", "to": "east", "per_minute": 4},
      \{"from": "east", "to": "west", "per_minute": 2}
    ],
    "lights": [\{"name": "zebra", "line": [[20, 0], [20, 10]], "from": ["west"], "red": [[0, 60]]}]
    """)
  expect_report(source, """
    Frames 0 to 1439, at 24 a second

    Scooters at frame 1439:
      entrance  arrived  waiting  on screen  gone
      west      4        0        4          0
      east      2        0        0          2

    Lights:
      zebra: red in 1440 frames, up to 4 held, 0 crossed

    {no_findings(0.01)}
    """)
}

test "a cycle runs through the warm-up" with scenarios {
  source = Road { width: 7.0 }.json("""
    "seconds": 18, "warm_up": 48, "fps": 12.5, "seed": 2,
    "flows": [\{"from": "west", "to": "east", "per_minute": 1}],
    "lights": [\{"name": "zebra", "line": [[20, 0], [20, 7]], "from": ["west"], "red": [[0, 6], [16, 40]], "cycle": 40}]
    """)
  expect_report(source, """
    Frames 0 to 224, at 12.5 a second

    Scooters at frame 224:
      entrance  arrived  waiting  on screen  gone
      west      1        0        0          1

    Lights:
      zebra: red in 100 frames, up to 1 held, 1 crossed

    {no_findings()}
    """)
}

test "a crossing in the warm-up is counted, but its hold is not" with scenarios {
  source = Road { width: 7.0 }.json("""
    "seconds": 10, "warm_up": 50,
    "flows": [\{"from": "west", "to": "east", "per_minute": 1}],
    "lights": [\{"name": "zebra", "line": [[20, 0], [20, 7]], "from": ["west"], "red": [[-40, -20]]}]
    """)
  expect_report(source, """
    Frames 0 to 239, at 24 a second

    Scooters at frame 239:
      entrance  arrived  waiting  on screen  gone
      west      1        0        0          1

    Lights:
      zebra: red in 0 frames, up to 0 held, 1 crossed

    {no_findings()}
    """)
}

test "a fast rider stops at each of two lights in turn" with scenarios {
  source = Road { width: 7.0 }.json("""
    "seconds": 60, "fps": 2,
    "flows": [\{"from": "west", "to": "east", "per_minute": 1, "speed": 30}],
    "lights": [
      \{"name": "far", "line": [[30, 0], [30, 7]], "from": ["west"], "red": [[0, 60]]},
      \{"name": "near", "line": [[4, 0], [4, 7]], "from": ["west"], "red": [[-60, 25]]}
    ]
    """)
  expect_report(source, """
    Frames 0 to 119, at 2 a second

    Scooters at frame 119:
      entrance  arrived  waiting  on screen  gone
      west      1        0        1          0

    Lights:
      far: red in 120 frames, up to 1 held, 0 crossed
      near: red in 50 frames, up to 1 held, 1 crossed

    {no_findings()}
    """)
}

test "a jam beside a light that does not bind it is listed" with scenarios {
  source = Road { width: 3.0 }.json("""
    "seconds": 60,
    "flows": [
      \{"from": "west", "to": "east", "per_minute": 1},
      \{"from": "east", "to": "west", "per_minute": 0}
    ],
    "walkers": [\{"name": "Lan", "path": [[0, 20, 1.5]]}],
    "lights": [\{"name": "zebra", "line": [[21, 0], [21, 3]], "from": ["east"], "red": [[0, 60]]}]
    """)
  expect_report(source, """
    Frames 0 to 1439, at 24 a second

    Scooters at frame 1439:
      entrance  arrived  waiting  on screen  gone
      west      1        0        1          0
      east      0        0        0          0

    Lights:
      zebra: red in 1440 frames, up to 0 held, 0 crossed

    Close shaves under 0.25 m: none

    Jams: 1
      frames 500-1439: 1 scooter stuck around [17.4, 2.1] (1)

    Queues: none

    Overlaps: none

    """)
}

test "a light with a short line, or a span past its cycle, is refused by name" with scenarios {
  (rest, reason) = each(
    (`[20, 4]], "red": [[10, 40]]`, "line ends on the road, over 0.1 m from a kerb"),
    (`[20, 7]], "red": [[16, 45]], "cycle": 40`, "times must be from 0 to its cycle"),
  )

  with_tool(() => {
    write_file("take.json", Road { width: 7.0 }.json("""
      "seconds": 60, "flows": [{flow("west", "east", 1)}],
      "lights": [\{"name": "zebra", "from": ["west"], "line": [[20, 0], {rest}}]
      """))
    expect run_command("take.json --out take.svg")
      == CommandResult { exit_code: 1, stderr: "scooters: light zebra's {reason}\n" }
  })
}

test "cues that don't rise, or are over a day away, are refused by their flow" with scenarios {
  (times, reason) = each(("[3, 3]", "must rise"), ("[3, 86401]", "must be within a day of 0"))
  with_tool(() => {
    write_file("cued.json", Road { width: 7.0 }.json("""
      "seconds": 30, {on_cue(times)}
      """))
    expect run_command("cued.json --out cued.svg") == CommandResult {
      exit_code: 1,
      stderr: "scooters: the cues of flows[0], from west to east, {reason}\n",
    }
  })
}

test "a cue just before the last frame sends a scooter, and one just after doesn't" with scenarios {
  source = Road { width: 7.0 }.json("""
    "seconds": 5,
    {on_cue("[1, 4.95, 4.96]")}
    """)
  expect_report(source, """
    Frames 0 to 119, at 24 a second

    Scooters at frame 119:
      entrance  arrived  waiting  on screen  gone
      west      2        0        2          0

    {no_findings()}
    """)
}

test "at 25 frames a second, a cue of 0.28 is frame 7" with scenarios {
  source = Road { width: 7.0 }.json("""
    "seconds": 0.32, "fps": 25,
    "flows": [{cued_flow("west", "east", "[0.28]")}, {cued_flow("east", "west", "[0.281]")}]
    """)
  expect_report(source, """
    Frames 0 to 7, at 25 a second

    Scooters at frame 7:
      entrance  arrived  waiting  on screen  gone
      west      1        0        1          0
      east      0        0        0          0

    {no_findings()}
    """)
}

test "with no warm-up, cues count from frame 0" with scenarios {
  source = Road { width: 7.0 }.json("""
    "seconds": 1, "fps": 1,
    "flows": [{cued_flow("west", "east", "[-5, 0]")}, {cued_flow("east", "west", "[]")}]
    """)
  expect_report(source, """
    Frames 0 to 0, at 1 a second

    Scooters at frame 0:
      entrance  arrived  waiting  on screen  gone
      west      1        0        1          0
      east      0        0        0          0

    {no_findings()}
    """)
}

test "cues count from the warm-up's first frame" with scenarios {
  source = Road { width: 7.0 }.json("""
    "seconds": 10, "warm_up": 20,
    {on_cue("[-30, -20, 9, 12]")}
    """)
  expect_report(source, """
    Frames 0 to 239, at 24 a second

    Scooters at frame 239:
      entrance  arrived  waiting  on screen  gone
      west      2        0        1          1

    {no_findings()}
    """)
}

test "a cued scooter is in addition to the flow's rate" with scenarios {
  source = Road { width: 7.0 }.json("""
    "seconds": 16.375,
    "flows": [{cued_flow("west", "east", "[1]", per_minute: 1)}]
    """)
  expect_report(source, """
    Frames 0 to 392, at 24 a second

    Scooters at frame 392:
      entrance  arrived  waiting  on screen  gone
      west      2        0        1          1

    {no_findings()}
    """)
}

test "a light holds a cued scooter" with scenarios {
  source = Road { width: 7.0 }.json("""
    "seconds": 40,
    {on_cue("[2, 39]")},
    "lights": [\{"name": "zebra", "line": [[20, 0], [20, 7]], "from": ["west"], "red": [[0, 20]]}]
    """)
  expect_report(source, """
    Frames 0 to 959, at 24 a second

    Scooters at frame 959:
      entrance  arrived  waiting  on screen  gone
      west      2        0        1          1

    Lights:
      zebra: red in 480 frames, up to 1 held, 1 crossed

    {no_findings()}
    """)
}

test "a cue is listed as late while Lan stands in its gate" with scenarios {
  path = "[[2, 0.5, 1.5], [2.01, 0.5, -3], [5.4, 0.5, -3], [5.41, 0.5, 1.5]]"
  source = Road { width: 3.0 }.json("""
    "seconds": 6,
    {on_cue("[1, 4, 5.5]")},
    "walkers": [\{"name": "Lan", "path": {path}}]
    """)
  expect_report(source, """
    Frames 0 to 143, at 24 a second

    Scooters at frame 143:
      entrance  arrived  waiting  on screen  gone
      west      3        1        2          0

    Late cues: 2
      west: due in frame 24, on screen in frame 49
      west: due in frame 132, still waiting

    {no_findings()}
    """)
}

test "a cue is listed as late if another scooter has just filled its gate" with scenarios {
  with_tool(() => {
    write_file("cued.json", Road { width: 7.0 }.json("""
      "seconds": 4, "seed": 18,
      "flows": [{cued_flow("west", "east", "[2]", per_minute: 10)}, {flow("east", "west", 10)}]
      """))
    expect run_command("cued.json --out cued.svg").stdout
      .contains("\n\nLate cues: 1\n  west: due in frame 48, on screen in frame 56\n\nClose shaves")
  })
}

// A 3 m road that Lan blocks at `x`, in a shot of 2 seconds after a long warm-up.
fn blocked_insert(x: F64) -> Text {
  Road { width: 3.0 }.json("""
    "seconds": 2, "warm_up": 60, "flows": [{flow("west", "east", 40)}],
    "walkers": [\{"name": "Lan", "path": [[0, {x}, 1.5]]}]
    """)
}

test "a short shot lists a jam that began in the warm-up" with scenarios {
  with_tool(() => {
    write_file("short.json", blocked_insert(20.0))
    text = run_command("short.json --out short.svg").stdout
    expect text.contains("Jams: 1\n  frames 0-47: 10 scooters stuck around")
    expect text.contains("Queues: 1\n  frames 0-47: up to 31 waiting at west\n")
  })
}

test "a short shot lists a queue that began in the warm-up" with scenarios {
  expect_report(blocked_insert(0.5), """
    Frames 0 to 47, at 24 a second

    Scooters at frame 47:
      entrance  arrived  waiting  on screen  gone
      west      41       41       0          0

    Close shaves under 0.25 m: none

    Jams: none

    Queues: 1
      frames 0-47: up to 41 waiting at west

    Overlaps: none

    """)
}

test "a short shot lists a queue of just 2 seconds, and late cues from frame 0" with scenarios {
  source = Road { width: 3.0 }.json("""
    "seconds": 1.04, "warm_up": 5,
    "flows": [
      {cued_flow("east", "west", "[-0.96, 0.5]")}, {cued_flow("west", "east", "[-1, 0, 0.49]")}
    ],
    "walkers": [
      \{"name": "Lan", "path": [[0, 0.5, 1.5]]}, \{"name": "cart", "path": [[0, 39.5, 1.5]]}
    ]
    """)
  expect_report(source, """
    Frames 0 to 24, at 24 a second

    Scooters at frame 24:
      entrance  arrived  waiting  on screen  gone
      east      2        2        0          0
      west      3        3        0          0

    Late cues: 3
      west: due in frame 0, still waiting
      east: due in frame 12, still waiting
      west: due in frame 12, still waiting

    Close shaves under 0.25 m: none

    Jams: none

    Queues: 1
      frames 0-24: up to 3 waiting at west

    Overlaps: none

    """)
}

test "a short shot lists nothing that cleared in the warm-up" with scenarios {
  source = Road { width: 3.0 }.json("""
    "seconds": 2, "warm_up": 60, {on_cue("[-55]")},
    "walkers": [
      \{"name": "Lan", "path": [[-50, 0.5, 1.5], [-46, 0.5, -3]]},
      \{"name": "cart", "path": [[-30, 20, 1.5], [-26, 20, -3]]}
    ]
    """)
  expect_report(source, """
    Frames 0 to 47, at 24 a second

    Scooters at frame 47:
      entrance  arrived  waiting  on screen  gone
      west      1        0        0          1

    {no_findings()}
    """)
}

// Minh walks into Lan on the pavement, in a shot of three frames.
fn pavement_bump() -> Text {
  Road { width: 7.0 }.json("""
    "seconds": 3, "fps": 1, {on_cue("[]")},
    "walkers": [
      \{"name": "Lan", "path": [[0, 10, -2]]},
      \{"name": "Minh", "path": [[0, 10.6, -2], [2, 10.2, -2]]}
    ]
    """)
}

test "a clean still has no rings or timeline, and its report has every frame" with scenarios {
  with_tool(() => {
    write_file("still.json", pavement_bump())
    expect run_command("still.json --out still.svg --frame 2 --clean") == CommandResult {
      stdout: """
        Frames 0 to 2, at 1 a second

        Scooters at frame 2:
          entrance  arrived  waiting  on screen  gone
          west      0        0        0          0

        Close shaves under 0.25 m: none

        Jams: none

        Queues: none

        Overlaps: 2
          frame 1: Lan and Minh, by 0.200 m, at [10.2, -2.0]
          frame 2: Lan and Minh, by 0.400 m, at [10.1, -2.0]

        """,
    }

    svg = read_file("still.svg") else panic("nothing was saved")
    expect svg.contains("translate(10.2,-2)") and not svg.contains("<animate")
    expect svg.contains(`<g id="rings"></g>`) and not svg.contains("<text")
  })
}

// Expects a refusal that saves nothing, and leaves the scene's file alone.
fn expect_refusal(source: Text, options: Str, exit_code: Int, message: Str) {
  with_tool(() => {
    write_file("bad.json", source)
    expect run_command("bad.json {options}")
      == CommandResult { exit_code, stderr: "scooters: {message}\n" }
    expect read_file("bad.svg") is none and read_file("bad.json") == source
  })
}

test "a frame past the end, or the scene's own file as the picture, is refused" with scenarios {
  (options, exit_code, message) = each(
    ("--out bad.svg --frame 3", 1, "--frame must be from 0 to 2"),
    ("--out bad.json", 2, "--out would overwrite the scene (see --help)"),
  )

  expect_refusal(pavement_bump(), options, exit_code, message)
}

test "a scooter that enters near a walker has a close shave in frame 0" with scenarios {
  source = Road { width: 2.0 }.json("""
    "seconds": 1, "fps": 1, "close_shave": 1, {on_cue("[0]")},
    "walkers": [\{"name": "Lan", "path": [[0, 2.1, 1]]}]
    """)
  expect_report(source, """
    Frames 0 to 0, at 1 a second

    Scooters at frame 0:
      entrance  arrived  waiting  on screen  gone
      west      1        0        1          0

    Close shaves under 1 m: 1
      frame 0: scooter 1 and Lan, 0.900 m apart in frame 0, at [1.1, 1.0]

    Jams: none

    Queues: none

    Overlaps: none

    """)
}

test "a rider turns at a via line, and leaves by the gate that she came in by" with scenarios {
  source = Road { width: 12.0 }.json("""
    "seconds": 30,
    "flows": [\{"from": "west", "to": "west", "per_minute": 0, "cues": [1], "via": [[[20, 0], [20, 12]]]}]
    """)
  expect_report(source, """
    Frames 0 to 719, at 24 a second

    Scooters at frame 719:
      entrance  arrived  waiting  on screen  gone
      west      1        0        0          1

    {no_findings()}
    """)
}

test "a flow back to its own gate is refused without a via line" with scenarios {
  source =
    Road { width: 12.0 }.json("\"seconds\": 30, \"flows\": [{cued_flow("west", "west", "[1]")}]")
  message = "a flow that enters and leaves by west needs a via line to turn at"
  expect_refusal(source, "--out bad.svg", 1, message)
}

test "a road that an island walls off is refused" with scenarios {
  walled = Road { width: 7.0, islands: "[[18, 1.5], [22, 1.5], [22, 5.5], [18, 5.5]]" }
  source = walled.json("\"seconds\": 30, {on_cue("[1]")}")
  expect_refusal(source, "--out bad.svg", 1, "a scooter can't get from west to east")
}

test "a walker who is named like a scooter is refused" with scenarios {
  source = Road { width: 7.0 }.json("""
    "seconds": 30, {on_cue("[1]")},
    "walkers": [\{"name": "scooter 3", "path": [[0, 20, -2]]}]
    """)
  message = "a walker can't be named scooter 3, since the report uses that name"
  expect_refusal(source, "--out bad.svg", 1, message)
}
