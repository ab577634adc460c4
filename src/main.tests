// These tests run the real main on a simulated machine.
import server/scenarios { CommandResult, read_file, run_command, write_file }
import ./samples { flow, road_json }

// Lan stands in the west gate, so nobody can enter, and Minh walks through her.
fn blocked_gate() -> Text {
  road_json(2.5, """
    "seconds": 4, "fps": 2, "flows": [{flow("west", "east", 120)}],
    "walkers": [
      \{"name": "Lan", "path": [[0, 0.5, 1.25]]},
      \{"name": "Minh", "path": [[0, 2.5, 1.25], [4, -1.5, 1.25]]}
    ]
    """)
}

fn with_tool(steps: fn()) {
  scenarios.run(main, autostart: false, files: [("scene.json", blocked_gate())], steps)
}

const blocked_gate_report = """
  Frames 0 to 7, at 2 a second

  Scooters at frame 7:
    entrance  arrived  waiting  on screen  gone
    west      7        7        0          0

  Close shaves under 0.25 m: none

  Jams: none

  Queues: 1
    frames 1-7: up to 7 waiting at west

  Overlaps: 3
    frame 3: Lan and Minh, by 0.100 m, at [0.8, 1.3]
    frame 4: Lan and Minh, by 0.600 m, at [0.5, 1.3]
    frame 5: Lan and Minh, by 0.100 m, at [0.3, 1.3]

  """

test "the report counts the scooters and lists the overlaps" with scenarios {
  with_tool(
    () => expect run_command("scene.json -o out.svg")
      == CommandResult { stdout: blocked_gate_report }
  )
}

test "a mistake in the scene exits with 1, and a missing file with 2" with scenarios {
  with_tool(() => {
    write_file("bad.json", blocked_gate().replace(`"to": "east"`, `"to": "up"`))
    expect run_command("bad.json -o out.svg")
      == CommandResult { exit_code: 1, stderr: "scooters: no gate is named up\n" }
    expect run_command("x -o out.svg")
      == CommandResult { exit_code: 2, stderr: "scooters: \"x\": no such file or folder\n" }
  })
}

test "the picture is an animation, or with --frame a still" with scenarios {
  with_tool(() => {
    expect run_command("scene.json -o all.svg").exit_code == 0
    expect read_file("all.svg") is some(svg) and svg.contains("<animateTransform")
    expect run_command("scene.json -o one.svg --frame 7").exit_code == 0
    expect read_file("one.svg") is some(still) and not still.contains("<animate")
    expect run_command("scene.json -o none.svg --frame {each(-1, 8)}")
      == CommandResult { exit_code: 1, stderr: "scooters: --frame must be from 0 to 7\n" }
    expect read_file("none.svg") is none
  })
}

test "the picture never overwrites the scene" with scenarios {
  with_tool(() => {
    expect run_command("scene.json -o ./scene.json") == CommandResult {
      exit_code: 2,
      stderr: "scooters: --out would overwrite the scene (see --help)\n",
    }

    expect read_file("scene.json") == blocked_gate()
  })
}

test "the picture shows the counts and rings an overlap in its frame, unless it's clean"
    with scenarios {
  with_tool(() => {
    for (arguments, has_counts, has_ring) in [
      ("--frame 2", true, false),
      ("--frame 3", true, true),
      ("--frame 3 --clean", false, false),
    ] {
      expect run_command("scene.json -o out.svg {arguments}").stdout == blocked_gate_report
      svg = read_file("out.svg") else panic("nothing was saved")
      expect svg.contains(" waiting, 0 on screen, 0 gone") == has_counts
      expect svg.contains(`<circle cx="0.75" cy="1.25" r="1.2"`) == has_ring
    }
  })
}
