// SVG animation. Every animation spans the whole scene and then repeats, so they all stay in step.
import markup
import ./geometry { Vector }

// `time` is in seconds. Before the first key and after the last, the value holds.
pub data Key<T> { time: F64, value: T }

// Times are written as fractions of the scene. Rounding them to nine places keeps the file small,
// but would take a fast walker off her marks.
pub type Timing = rounded | exact

pub fn movement(keys: [Key<Vector>], duration: F64, timing: Timing = :rounded) -> Html {
  texts = keys.map(key => Key { time: key.time, value: coordinates(key.value) })
  animate(`animateTransform attributeName="transform" type="translate"`, texts, duration, timing)
}

pub fn rotation(degrees: [Key<F64>], duration: F64) -> Html {
  texts = degrees.map(key => Key { time: key.time, value: key.value.to_fixed(1) })
  animate(`animateTransform attributeName="transform" type="rotate"`, texts, duration)
}

// Shows its parent between two times.
pub fn showing(from: F64, to: F64, duration: F64) -> Html {
  var keys = List<Key<Text>>()
  if from > 0.0 { keys.push(Key { time: 0.0, value: "none" }) }
  keys.push(Key { time: max(from, 0.0), value: "inline" })
  if to < duration { keys.push(Key { time: to, value: "none" }) }
  animate(`animate attributeName="display" calcMode="discrete"`, keys, duration)
}

pub fn coordinates(point: Vector) -> Text {
  "{point.x.without_exponent()},{point.y.without_exponent()}"
}

// The markup library won't interpolate into an animation, so this opts out of its escaping. That's
// safe while this module's pub functions take only numbers.
fn animate(element: Str, keys: [Key<Text>], duration: F64, timing: Timing = :rounded) -> Html {
  require keys.size > 0

  var held: List<Key<Text>> = [Key { time: 0.0, value: keys[0].value }]
  held.extend(keys)
  held.push(Key { time: duration, value: keys[keys.size - 1].value })

  var times = List<Text>(), values = List<Text>()
  for at, key in held {
    is_implied = 0 < at < held.size - 1 and held[at - 1].value == key.value == held[at + 1].value
    if is_implied { continue }
    fraction = key.time / duration
    times.push((if timing is :exact { fraction } else { fraction.round_to(9) }).without_exponent())
    values.push(key.value)
  }

  looping = "dur=\"{duration.without_exponent()}s\" repeatCount=\"indefinite\""
  markup.any_html(
    "<{element} {looping} keyTimes=\"{times.join(";")}\" values=\"{values.join(";")}\"/>"
  )
}

test "a value holds until its first key and after its last, and needless keys are left out" {
  keys = [(1.0, 0.0), (2.0, 0.0), (3.0, 90.0)].map(((time, value)) => Key { time, value })
  expect rotation(keys, 4.0)
    .text()
    .ends_with(`keyTimes="0;0.5;0.75;1" values="0.0;0.0;90.0;90.0"/>`)
}

test "something is shown only between its times" {
  expect showing(1.0, 3.0, 4.0)
    .text()
    .ends_with(`keyTimes="0;0;0.25;0.75;1" values="none;none;inline;none;none"/>`)
  expect showing(-1.0, 5.0, 4.0).text().ends_with(`keyTimes="0;1" values="inline;inline"/>`)
}
