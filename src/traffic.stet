// Keeps the books: every scooter that arrives is waiting at its entrance, on screen or gone.
import ./cues { Cue, Origin }
import ./disc { Disc, is_gap_under }
import ./rider { Rider }
import ./route { Route }
import ./street { scooter_radius }

// A scooter enters only with this many millimeters between it and everyone else.
const entry_gap = 500

// `cued` has the cue of each cued scooter that's waiting, and `queue` has the flow of each other
// one. Both have the longest wait first.
pub data Entrance {
  cued: Deque<Cue> = Deque(),
  queue: Deque<Size> = Deque(),
  arrived: Int = 0,
  gone: Int = 0,
}

pub fn Entrance.waiting(self) -> Int { @cued.size + @queue.size }

// The two kinds of origin, which each have their own queue.
pub type Sender = cue | rate

// The flow of the scooter whose turn it is to enter, if it's one of this sender's.
pub fn Entrance.next_from(self, sender: Sender) -> Size? {
  match sender {
    :cue => @cued.first()?.flow
    :rate => if @cued.is_empty() { @queue.first() } else { none }
  }
}

// Scooters are numbered from 1 as they enter.
pub data Scooter { number: Int, entrance: Size, origin: Origin, rider: Rider }

pub fn footprint(rider: Rider) -> Disc {
  claim result.radius == 800

  Disc.new(rider.position, scooter_radius)
}

pub type Traffic {
  pub readonly entrances: List<Entrance>,
  pub readonly on_screen: List<Scooter> = [],
  pub readonly entered: Int = 0,
}
  claim every scooter in @on_screen { scooter.entrance < @entrances.size }
  // No scooter is lost or made up.
  claim every at, entrance in @entrances {
    entrance.arrived
      == entrance.waiting() + @on_screen.count(scooter => scooter.entrance == at) + entrance.gone
  }
  claim every entrance in @entrances { entrance.gone >= 0 }
  claim @entered >= 0
    and @entered == @entrances.sum(entrance => entrance.arrived - entrance.waiting())
  // No two scooters share a number.
  claim every at, scooter in @on_screen {
    1 <= scooter.number <= @entered
      and every earlier in 0..at { @on_screen[earlier].number < scooter.number }
  }

pub fn Traffic.new(entrance_count: Size) -> Traffic {
  claim result.entrances.size == entrance_count and result.on_screen.is_empty()
  claim every entrance in result.entrances { entrance.arrived == 0 and entrance.waiting() == 0 }

  Traffic { entrances: List.filled(entrance_count, Entrance {}) }
}

pub spec fn differ_only_at(now: [Entrance], before: [Entrance], changed: Int) -> Bool {
  now.size == before.size
    and every at in 0..now.size { at == changed or identical(now[at], before[at]) }
}

// Puts a scooter at the back of its queue.
pub fn Traffic.arrive(edit self, entrance: Size, origin: Origin) {
  require entrance < @entrances.size
  claim @entrances[entrance].arrived == old @entrances[entrance].arrived + 1
  claim @entrances[entrance].cued.items()
    == (old @entrances[entrance].cued).items() + (if origin is :cue(cue) { [cue] } else { [] })
  claim @entrances[entrance].queue.items()
    == (old @entrances[entrance].queue).items() + (if origin is :rate(flow) { [flow] } else { [] })
  claim @entrances[entrance].gone == old @entrances[entrance].gone
  claim differ_only_at(@entrances, old @entrances, entrance)
  claim identical(@on_screen, old @on_screen) and @entered == old @entered

  match origin {
    :cue(cue) => @entrances[entrance].cued.push_back(cue)
    :rate(flow) => @entrances[entrance].queue.push_back(flow)
  }

  @entrances[entrance].arrived += 1
}

// The lanes of the route's entry in which a scooter has room, from left to right.
pub fn Traffic.free_lanes(self, way: Route, walkers: [Disc]) -> List<F64> {
  // A wide gate has thousands of lanes, so each is compared only with those who are near the gate.
  reach = scooter_radius + F64(entry_gap + 1) / 1000.0  // The millimeter is for rounding.
  near = (@on_screen.map(scooter => footprint(scooter.rider)) + walkers).filter(
    other => way.entry.distance_to(other.center()) < F64(other.radius) / 1000.0 + reach
  )

  way.open_lanes().filter(lane => {
    spot = Disc.new(way.entry.at(lane), scooter_radius)
    not near.any(other => spot.is_within(entry_gap, other))
  })
}

// Lets the scooter whose turn it is enter as `rider`, and returns false if there's no room.
pub fn Traffic.admit(edit self, entrance: Size, rider: Rider, walkers: [Disc]) -> Bool {
  require entrance < @entrances.size, @entrances[entrance].waiting() > 0

  // It enters exactly when it has half a meter all round.
  claim result
    == ((every walker in walkers { not is_gap_under(footprint(rider), walker, 500) })
      and every other in old @on_screen {
        not is_gap_under(footprint(rider), footprint(other.rider), 500)
      })

  claim if result {
    @on_screen.size == old @on_screen.size + 1
      and identical(@on_screen[..@on_screen.size - 1], old @on_screen)
      and identical(@on_screen[@on_screen.size - 1].rider, rider)
  } else {
    identical(self, old self)
  }

  // It's the one that has waited longest, of the cued ones if there are any, and it gets the next
  // number.
  claim if result {
    newcomer = @on_screen[@on_screen.size - 1]
    cued = (old @entrances[entrance].cued).items()
    queue = (old @entrances[entrance].queue).items()
    newcomer.entrance == entrance
      and newcomer.origin == (if cued.is_empty() { Origin.rate(queue[0]) } else { :cue(cued[0]) })
      and @entrances[entrance].cued.items() == (if cued.is_empty() { cued } else { cued[1..] })
      and @entrances[entrance].queue.items() == (if cued.is_empty() { queue[1..] } else { queue })
      and newcomer.number == @entered
      and @entered == old @entered + 1
  }

  claim @entrances[entrance].arrived == old @entrances[entrance].arrived
  claim @entrances[entrance].gone == old @entrances[entrance].gone
  claim differ_only_at(@entrances, old @entrances, entrance)

  spot = footprint(rider)
  if walkers.any(walker => spot.is_within(entry_gap, walker)) { return false }
  if @on_screen.any(other => spot.is_within(entry_gap, footprint(other.rider))) { return false }

  origin: Origin = match @entrances[entrance].cued.pop_front() {
    some(cue) => :cue(cue)
    none => :rate(@entrances[entrance].queue.pop_front() else panic("a scooter is waiting"))
  }

  @entered += 1
  @on_screen.push(Scooter { number: @entered, entrance, origin, rider })
  true
}

// Replaces the rider of the scooter at this index.
pub fn Traffic.move(edit self, index: Size, rider: Rider) {
  require index < @on_screen.size
  claim identical(@on_screen, (old @on_screen).with_item_at(index, Scooter {
    ..old @on_screen[index],
    rider,
  }))

  claim identical(@entrances, old @entrances) and @entered == old @entered

  @on_screen[index].rider = rider
}

// Counts the scooter at this index as gone. The others keep their order.
pub fn Traffic.depart(edit self, index: Size) {
  require index < @on_screen.size
  claim identical(@on_screen, (old @on_screen).without(index)) and @entered == old @entered
  claim @entrances.size == old @entrances.size
  claim every at, entrance in @entrances {
    before = (old @entrances)[at]
    entrance.gone == before.gone + (if at == old @on_screen[index].entrance { 1 } else { 0 })
      and entrance.arrived == before.arrived
      and identical(entrance.queue, before.queue)
  }

  scooter = @on_screen.remove(index)
  @entrances[scooter.entrance].gone += 1
}

pub data Count { arrived: Int, waiting: Int, on_screen: Int, gone: Int }

pub fn Traffic.count_at(self, entrance: Size) -> Count {
  require entrance < @entrances.size
  claim result.arrived == result.waiting + result.on_screen + result.gone
  claim result.arrived == @entrances[entrance].arrived and result.gone == @entrances[entrance].gone
  claim result.waiting == @entrances[entrance].waiting()

  Count {
    arrived: @entrances[entrance].arrived,
    waiting: @entrances[entrance].waiting(),
    on_screen: @on_screen.count(scooter => scooter.entrance == entrance),
    gone: @entrances[entrance].gone,
  }
}
