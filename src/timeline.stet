// SVG's own animation, which needs no script, so it plays in an <img> too. Every animation lasts as
// long as the film and then repeats. A viewer that can't animate shows the last frame.
import markup
import ./yard { Point }

pub data Timeline { duration: Int }

pub data Key<T> { time: Int, value: T }

fn Timeline.key_times(self, times: [Int]) -> Text {
  times.map(time => (F64(time) / F64(@duration)).to_fixed(8).without_trailing_zeros()).join(";")
}

// An Html literal refuses any data in an animation's values, since they could set a link. Here they
// are only numbers and this module's own words.
fn Timeline.animation(self, tag: Literal, values: Str, times: Str) -> Html {
  markup.any_html(
    "<{tag} values='{values}' keyTimes='{times}' dur='{@duration}ms' repeatCount='indefinite'/>"
  )
}

fn display(is_shown: Bool) -> Literal {
  if is_shown { "inline" } else { "none" }
}

// Shows the content from each time at which it's switched on, until it's switched off.
fn Timeline.switched(self, switches: [Key<Bool>], content: Html) -> Html {
  var changes: List<Key<Bool>> = [Key { time: 0, value: false }]
  for switch in switches {
    if changes[changes.size - 1].time == switch.time { _ = changes.pop() }
    if changes.last()?.value != switch.value { changes.push(switch) }
  }

  if changes is [only] {
    return if only.value { content } else { "" }
  }

  values = changes.map(change => display(change.value).text()).join(";")
  times = @key_times(changes.map(change => change.time))
  animation = @animation("animate attributeName='display' calcMode='discrete'", values, times)
  "<g display='{display(changes[changes.size - 1].value)}'>{animation}{content}</g>"
}

pub fn Timeline.between(self, start: Int, end: Int, content: Html) -> Html {
  var switches: List<Key<Bool>> = [Key { time: start, value: true }]
  if end < @duration { switches.push(Key { time: end, value: false }) }
  @switched(switches, content)
}

// Shows each key's value until the next key.
pub fn Timeline.by_turns<T: Equal + Copy>(self, keys: [Key<T>], draw: fn(T) -> Html) -> Html {
  var values = List<T>()
  for key in keys { values.push_unique(key.value) }
  Html.join(values.map(value => {
    @switched(keys.map(key => Key { time: key.time, value: key.value == value }), draw(value))
  }))
}

// Moves the content along a path, whose first key is at time 0.
pub fn Timeline.along(self, path: [Key<Point>], content: Html) -> Html {
  last = path[path.size - 1].value
  keys = path + [Key { time: @duration, value: last }]
  values = keys.map(key => "{key.value.x},{key.value.y}").join(";")
  times = @key_times(keys.map(key => key.time))
  animation =
    @animation("animateTransform attributeName='transform' type='translate'", values, times)
  "<g transform='translate({last.x},{last.y})'>{animation}{content}</g>"
}

test "content is switched on and off, and rests as it ends" {
  timeline = Timeline { duration: 1000 }
  expect timeline.between(0, 1000, "<g/>").text() == "<g/>"
  middle = timeline.between(250, 500, "<g/>").text()
  expect middle.starts_with("<g display='none'>")
  expect middle.contains("values='none;inline;none' keyTimes='0;0.25;0.5'")
  turns =
    timeline.by_turns([Key { time: 0, value: 1 }, Key { time: 100, value: 2 }], n => "{n}").text()
  expect turns.contains(
    "values='inline;none' keyTimes='0;0.1' dur='1000ms' repeatCount='indefinite'/>1"
  )
  expect turns.contains(
    "values='none;inline' keyTimes='0;0.1' dur='1000ms' repeatCount='indefinite'/>2"
  )
}

test "a path is held at its last point" {
  path = [
    Key { time: 0, value: Point { x: 1, y: 2 } },
    Key { time: 500, value: Point { x: 3, y: 4 } },
  ]
  moving = Timeline { duration: 1000 }.along(path, "").text()
  expect moving.starts_with("<g transform='translate(3,4)'>")
  expect moving.contains("values='1,2;3,4;3,4' keyTimes='0;0.5;1'")
}
