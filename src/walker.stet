// A scripted pedestrian. Where she is depends on her script and the time, and on nothing else.
import ./avoidance { Body }
import ./geometry { Segment, Vector }

// Where she is at one time, in seconds from the first frame.
pub data Mark { time: F64, position: Vector }

pub fn is_script(marks: [Mark]) -> Bool {
  marks.size > 0 and every i in 1..marks.size { marks[i - 1].time < marks[i].time }
}

pub data Walker { name: Text, radius: F64, marks: List<Mark> } where is_script(marks)

// She walks at a steady pace from each mark to the next. She stands on her first mark until its
// time, and stays on her last.
pub fn Walker.position_at(self, time: F64) -> Vector {
  // At each mark's time she's exactly on it.
  claim every mark in @marks {
    if mark.time == time { identical(result, mark.position) }
  }

  claim if time < @marks[0].time { identical(result, @marks[0].position) }
  claim if time > @marks[@marks.size - 1].time {
    identical(result, @marks[@marks.size - 1].position)
  }

  // Between two marks, she has gone the same fraction of the way as of the time.
  claim every i in 1..@marks.size {
    (a, b) = (@marks[i - 1], @marks[i])
    if a.time < time < b.time {
      identical(
        result,
        a.position + (b.position - a.position) * ((time - a.time) / (b.time - a.time)),
      )
    }
  }

  next = @marks.partition_point(mark => mark.time < time)
  if next == @marks.size { return @marks[next - 1].position }
  to = @marks[next]
  if next == 0 or to.time == time { return to.position }
  from = @marks[next - 1]
  Segment { from: from.position, to: to.position }.at((time - from.time) / (to.time - from.time))
}

// Her average velocity over the next few seconds.
pub fn Walker.velocity_over(self, time: F64, seconds: F64) -> Vector {
  (@position_at(time + seconds) - @position_at(time)) / seconds
}

// How a rider who looks this many seconds ahead sees her.
pub fn Walker.body_at(self, time: F64, seconds: F64) -> Body {
  Body { position: @position_at(time), velocity: @velocity_over(time, seconds), radius: @radius }
}

// The part of her script from 0 to `end`, with a mark at each of those two times.
pub fn Walker.marks_until(self, end: F64) -> List<Mark> {
  require end > 0.0
  claim result.size >= 2 and result[0].time == 0.0 and result[result.size - 1].time == end
  claim every i in 1..result.size { result[i - 1].time < result[i].time }

  // Every mark of hers that falls in the animation is kept.
  claim every mark in @marks {
    if 0.0 <= mark.time <= end {
      any kept in result {
        kept.time == mark.time and identical(kept.position, mark.position)
      }
    }
  }

  // None is made up: each is where she really is at its time.
  claim every kept in result { identical(kept.position, @position_at(kept.time)) }

  proof kept_marks_rise(@marks, end)
  var marks: List<Mark> = [Mark { time: 0.0, position: @position_at(0.0) }]
  marks.append(@marks.filter(mark => 0.0 < mark.time < end))
  marks.push(Mark { time: end, position: @position_at(end) })
  marks
}

proof fn kept_marks_rise(marks: [Mark], end: F64) {
  require every i in 1..marks.size { marks[i - 1].time < marks[i].time }

  spec kept = marks.filter(mark => 0.0 < mark.time < end)
  claim every i in 1..kept.size { kept[i - 1].time < kept[i].time }
  claim if kept.size > 0 { kept[kept.size - 1].time <= marks[marks.size - 1].time }

  if marks.size > 0 { kept_marks_rise(marks[..marks.size - 1], end) }
}
