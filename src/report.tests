import ./footage { Footage }
import ./mistake { Mistake }
import ./samples { flow, frame_of, short_road }

test "each finding names who was in it, and says when and where" {
  staged = short_road(7.0, """
    "seconds": 3, "fps": 1, "flows": [],
    "walkers": [
      \{"name": "Lan", "path": [[0, 0, -9]]},
      \{"name": "Minh", "path": [[0, 4, 4.2], [2, 4, 4]]}
    ]
    """)

  // Two scooters stand side by side. Minh walks into the second, and the first edges onto the kerb.
  frames = [(1300, 4200), (1000, 4100), (700, 4000)].map(((scooter, minh)) => {
    frame_of([(4000, scooter), (4000, 3000)], [(0, -9000), (4000, minh)])
  })

  review = Review.of(staged, Footage { lead_in: [], frames })
  expect write(staged, frames, review).ends_with("""
    Close shaves under 0.25 m: 2
      frame 0: scooter 1 and scooter 2, 0.100 m apart in frame 0, at [4.0, 2.1]
      frames 0-2: scooter 2 and Minh, overlapping in frame 2, at [4.0, 3.5]

    Jams: 1
      frames 0-2: 2 scooters stuck around [4.0, 1.9] (1, 2)

    Queues: none

    Overlaps: 2
      frame 2: scooter 2 and Minh, by 0.100 m, at [4.0, 3.5]
      frame 2: scooter 1 and the kerb, by 0.100 m, at [4.0, 0.7]

    """)
}

test "a queue is listed by its own entrance" {
  staged = short_road(7.0, """
    "seconds": 1, "flows": [{flow("west", "east", 1)}, {flow("east", "west", 1)}]
    """)
  queue = Queue { span: Span { first: 2, last: 60 }, entrance: 1, longest: 4 }
  expect queue_line(staged, queue) == "frames 2-60: up to 4 waiting at east"
}

type ScooterNumber = Int where it >= 1

test "no walker can take what the report calls someone else" (number: ScooterNumber) {
  lan = `"seconds": 1, "flows": [], "walkers": [{"name": "Lan", "path": [[0, 0, 0]]}`
  taken = name(short_road(7.0, "{lan}]"), each(Subject.scooter(number), :walker(0), :kerb))
  expect short_road(7.0, "{lan}, \{\"name\": \"{taken}\", \"path\": [[0, 0, 0]]}]") fails Mistake {
    ..,
  }
}
