import vectors { vec2 }

fn mark(time: F64, x: F64, y: F64) -> Mark { Mark { time, position: vec2(x, y) } }

// She sets off at 2 s, and pauses from 6 s to 8 s.
fn lan() -> Walker {
  marks = [mark(2.0, 0.0, 0.0), mark(6.0, 0.0, 4.0), mark(8.0, 0.0, 4.0), mark(10.0, 3.0, 8.0)]
  Walker { name: "Lan", radius: 0.3, marks }
}

test "she waits, walks steadily between her marks, and stays" {
  expect lan().position_at(-5.0) == vec2(0.0, 0.0)
  expect lan().position_at(3.0) == vec2(0.0, 1.0)
  expect lan().position_at(7.0) == vec2(0.0, 4.0)
  expect lan().position_at(9.0) == vec2(1.5, 6.0)
  expect lan().position_at(99.0) == vec2(3.0, 8.0)
}

test "her velocity is averaged over what she's about to do" {
  expect lan().velocity_over(1.0, 2.0) == vec2(0.0, 0.5)
}

test "a script that outlasts the animation is cut, and not hurried" {
  expect lan().marks_until(4.0) == [mark(0.0, 0.0, 0.0), mark(2.0, 0.0, 0.0), mark(4.0, 0.0, 2.0)]
}

test "a script needs a mark, and times that rise" {
  expect not is_script([])
  expect not is_script([mark(1.0, 0.0, 0.0), mark(1.0, 5.0, 0.0)])
  expect not is_script([mark(2.0, 0.0, 0.0), mark(1.0, 5.0, 0.0)])
  expect is_script([mark(2.0, 0.0, 0.0)])
}
