import vectors { vec2 }
import ./footage
import ./geometry { Vector }
import ./samples { Road, clean_take, cued_flow, filmed, flow, jams_clear_within, reviewed }
import ./scene { Scene }

// The crossroads sample with an island in place of its lights.
fn roundabout(fields: Str, flows: [Text]) -> Scene {
  scene.read("""
    \{{fields}, "flows": [{flows.join(", ")}], "street": \{
      "outline": [
        [0, 30], [30, 30], [30, 0], [42, 0], [42, 30], [72, 30],
        [72, 42], [42, 42], [42, 72], [30, 72], [30, 42], [0, 42]
      ],
      "gates": \{
        "west": [[0, 30], [0, 42]], "north": [[30, 0], [42, 0]],
        "east": [[72, 30], [72, 42]], "south": [[30, 72], [42, 72]]
      },
      "islands": [[[34, 32], [38, 32], [40, 34], [40, 38], [38, 40], [34, 40], [32, 38], [32, 34]]]
    }}
    """)
}

const straight_on = [("west", "east"), ("east", "west"), ("north", "south"), ("south", "north")]

test "riders meet at a roundabout with no jam, though it has a turning flow" {
  staged = roundabout(`"seconds": 60, "seed": 9, "close_shave": 0.01`, [
    flow("west", "east", 0),
    flow("east", "west", 0),
    cued_flow("north", "south", "[1, 7]"),
    cued_flow("south", "north", "[1, 7]"),
    flow("west", "north", 0),
  ])
  expect clean_take(staged) == [(0, 0), (0, 0), (0, 2), (0, 2)]
}

test "a roundabout carries 10 a minute from each side with no jam of over 10 seconds" {
  set_time_limit(120s)
  flows = straight_on.map(((from, to)) => flow(from, to, 10)) + [flow("west", "north", 0)]
  staged = roundabout("\"seconds\": 120, \"seed\": {each(1..=10)}", flows)
  (_, review) = reviewed(staged)
  expect review.overlaps.is_empty()
  expect jams_clear_within(10.0, staged, review)
}

// For each scooter, whether it passed to the right of this place. They all have to get through.
fn passes_right_of(place: Vector, staged: Scene) -> List<Bool> {
  frames = filmed(staged)
  expect frames[frames.size - 1].counts.all(count => count.gone == count.arrived)
  footage.tracks(frames).map(track => {
    trail = track.poses.map(pose => pose.disc.center())
    forward = trail[trail.size - 1] - trail[0]
    beside = trail.min_by(point => forward.dot(point - place).abs()) else panic("no trail")
    forward.cross(beside - place) > 0.0
  })
}

type Arm = west | north | east | south
type Others = List<(Arm, Arm)> where it.size <= 6

test "whatever other flows there are, riders who go straight on keep right at a roundabout" (
  others: Others,
  is_north_south: Bool,
  seed: Int,
) {
  set_time_limit(120s)
  ways = if is_north_south { straight_on[2..] } else { straight_on[..2] }
  flows = ways.map(((from, to)) => cued_flow(from, to, "[1, 5, 9]"))
    + others.filter(((from, to)) => from != to).map(((from, to)) => flow(from.name, to.name, 0))
  staged = roundabout("\"seconds\": 40, \"fps\": 12, \"seed\": {seed}", flows)
  expect passes_right_of(vec2(36.0, 36.0), staged) == List.filled(6, true)
}

// A 40 m road with an island from x = 18 to 22, which has `above` and `below` meters beside it. Two
// scooters go east, by the via lines.
fn divided_road(
  above: F64,
  thickness: F64,
  below: F64,
  via: Str,
  seed: Int,
  is_two_way: Bool = true,
) -> Scene {
  (bottom, width) = (above + thickness, above + thickness + below)
  var flows = flow("west", "east", 0, cues: "[1, 6]", via: "[{via}]")
  if is_two_way { flows += ", {flow("east", "west", 0)}" }
  islands = "[[18, {above}], [22, {above}], [22, {bottom}], [18, {bottom}]]"
  Road { width, islands }.scene(
    "\"seconds\": 30, \"fps\": 12, \"seed\": {seed}, \"flows\": [{flows}]"
  )
}

// These are in tenths of a meter.
type Room = Int where 23 <= it <= 70
type Thickness = Int where 2 <= it <= 40

type Along = Int where 4 <= it <= 36

test "wherever a via line crosses a two-way road, riders keep right of its island" (
  room: Room,
  thickness: Thickness,
  x: Along,
  seed: Int,
) {
  set_time_limit(120s)
  (side, island) = (F64(room) / 10.0, F64(thickness) / 10.0)
  staged = divided_road(side, island, side, "[[{x}, 0], [{x}, {2.0 * side + island}]]", seed)
  expect passes_right_of(vec2(20.0, side), staged) == [true, true]
}

fn keeps_right(below: F64, via: Str) -> List<Bool> {
  passes_right_of(vec2(20.0, 3.5), divided_road(3.0, 1.0, below, via, 1))
}

test keeps_right {
  2.0, ""                        => [true, true]
  1.5, ""                        => [false, false]
  1.5, "[[14, 0], [14, 5.5]]"    => [false, false]
  3.0, "[[20, 0], [20, 3]]"      => [false, false]
  3.0, "[[10, 3.5], [10, 0]]"    => [false, false]
  3.0, "[[20, 0], [20, 5]]"      => [true, true]
  3.0, "[[17.5, 9], [17.5, -9]]" => [true, true]
}

test "one-way traffic takes either side of an island" {
  sides = [1, 2, 3, 4].flat_map(seed => {
    passes_right_of(vec2(20.0, 3.5), divided_road(3.0, 1.0, 3.0, "", seed, is_two_way: false))
  })

  expect sides.has(true) and sides.has(false)
}

// Where scooters cross x = 20 on their way east along a two-way 7 m road that starts at [0, 0].
// `outline` has the corners between the west gate's, and `east` has the other gate's.
fn crossings(outline: Str, east: Str, islands: Str, via: Str = "", walkers: Str = "") -> List<F64> {
  frames = filmed(scene.read("""
    \{"seconds": 30, "walkers": [{walkers}], "street": \{
      "outline": [[0, 0], {outline}, [0, 7]], "islands": [{islands}],
      "gates": \{"west": [[0, 0], [0, 7]], "east": [{east}]}
    }, "flows": [
      \{"from": "west", "to": "east", "per_minute": 0, "cues": [1, 5, 9], "via": [{via}]},
      {flow("east", "west", 0)}
    ]}
    """))
  expect frames[frames.size - 1].counts[0].gone == 3
  poses =
    frames.flat_map(frame => frame.scooters.filter(pose => (pose.disc.x - 20_000).abs() < 200))
  poses.map(pose => pose.disc.center().y)
}

const straight = "[40, 0], [40, 7]"
const refuge = "[[18, 3], [22, 3], [22, 4], [18, 4]]"

test "riders keep right of an island on their way to a left-hand bend" {
  exit = "[28, -20], [35, -20]"
  expect crossings("[28, 0], {exit}, [35, 7]", exit, refuge).all(y => y > 4.0)
}

test "riders don't leave the road to keep right of a lay-by's island" {
  outline = "{straight}, [30, 7], [30, 14], [10, 14], [10, 7]"
  expect crossings(outline, straight, "[[16, 7], [24, 7], [24, 8], [16, 8]]").all(y => y < 7.0)
}

test "a via line on the left of one island doesn't send riders left of the next" {
  both = "[[6, 3], [8, 3], [8, 4], [6, 4]], {refuge}"
  expect crossings(straight, straight, both, "[[7, 0], [7, 3]]").all(y => y > 4.0)
}

test "riders go left of an island only if a walker leaves no room on its right" {
  (y, has_room) = each((5.5, false), (6.6, true))
  lan = "\{\"name\": \"Lan\", \"path\": [[0, 20, {y}]]}"
  expect crossings(straight, straight, refuge, walkers: lan).all(at => (at > 4.0) == has_room)
}
