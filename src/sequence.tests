import ./fixtures { equator_night, past_meridian }

const ten_hours = equator_night(36_000)

// `hour_angle` is how many degrees past the meridian the star is at dusk.
table Star | hour_angle: F64 {
  setting  | 30.0
  overhead | 0.0
  rising   | -75.0
}

fn frames(star: Star, count: Count, length: Length, limit: airmass.Limit = 2.0) -> Exposure {
  j2000 = past_meridian(star.hour_angle)
  Exposure { target: Target { name: star.name, j2000 }, filter: "V", count, length, limit }
}

fn planned(exposures: [Exposure]) -> Sequence { Sequence(ten_hours, 10, exposures) }

fn Sequence.times(self) -> Text {
  @slots.map(slot => "{slot.exposure.target.name} {slot.start}-{slot.end}").join(", ")
}

test "an insertion pushes every later exposure later" {
  var sequence = planned([frames(:overhead, 3, 60), frames(:setting, 1, 100)])
  expect sequence.times() == "overhead 0-200, setting 210-310"
  sequence.apply(:insert(0, frames(:setting, 2, 20)))
  expect sequence.times() == "setting 0-50, overhead 60-260, setting 270-370"
}

test "a moved exposure ends up at the index that was asked for" {
  var sequence = planned([1, 2, 3].map(length => frames(:overhead, 1, length)))
  sequence.apply(:move(0, 2))
  expect sequence.exposures().map(exposure => exposure.length) == [2, 3, 1]
  sequence.apply(:move(1, 0))
  expect sequence.exposures().map(exposure => exposure.length) == [3, 2, 1]
}

test "an insertion that fits is refused if it pushes a later target too low" {
  before = planned([frames(:setting, 1, 3600)])
  var sequence = copy before
  expect sequence.apply(:insert(0, frames(:overhead, 1, 3600))) fails Refusal.too_low(1, _, 7181)
  expect sequence.slots == before.slots
}

test "a deletion is refused if it pulls a later target to before it has risen" {
  var sequence = planned([frames(:overhead, 1, 4000), frames(:rising, 1, 60)])
  expect sequence.apply(:delete(0)) fails Refusal.too_low(0, _, 0)
  expect sequence.apply(:move(1, 0)) fails Refusal.too_low(0, _, 0)
}

test "the last exposure may end a second before twilight, but not at it" {
  expect planned([frames(:rising, 1, 35_999, 9.0)]).times() == "rising 0-35999"
  expect planned([frames(:rising, 1, 36_000, 9.0)]) fails Refusal.past_twilight(0, _, 36_000)
  expect planned([frames(:rising, 86_400, 86_400)]) fails Refusal.past_twilight(0, _, _)
}

test "an index past the end is refused" {
  var sequence = planned([frames(:overhead, 1, 60)])
  expect sequence.apply(:insert(2, frames(:overhead, 1, 60))) fails Refusal.no_such_index(2)
  expect sequence.apply(each(Edit.delete(1), :move(0, 1), :move(1, 0))) fails Refusal.no_such_index(
    1
  )
}

type Index = Int where 0 <= it <= 4
type Frames = Int where 1 <= it <= 3
type Hundreds = Int where 1 <= it <= 60
data Request { star: Star, count: Frames, hundreds: Hundreds }
type Step = insert(Index, Request) | move(Index, Index) | delete(Index)

// Walks through the night a frame at a time, and returns the times if every rule holds. A star here
// is under an airmass of 2 while it's within 60° of the meridian, and turns once in 86,164.09 s.
fn model_times(requests: [Request]) -> Text? {
  var now = 0, rows = List<Text>()
  for request in requests {
    start = now
    for _ in 0..request.count { now += request.hundreds * 100 + 10 }
    end = now - 10
    is_high = [start, end].all(
      second => (request.star.hour_angle + F64(second) * 360.0 / 86_164.09).abs() < 60.0
    )
    if not is_high or end >= 36_000 { return none }
    rows.push("{request.star.name} {start}-{end}")
  }

  rows.join(", ")
}

fn model_step(take requests: List<Request>, step: Step) -> List<Request>? {
  match step {
    :insert(at, request) if at <= requests.size => requests.insert(at, request)
    :move(from, to) if max(from, to) < requests.size => {
      for i in from..to { requests.swap(i, i + 1) }
      for i in reverse to..from { requests.swap(i, i + 1) }
    }
    :delete(at) if at < requests.size => requests.remove_range(at, at + 1)
    else => return none
  }

  if model_times(requests) is none { none } else { requests }
}

test "edits are accepted, refused and timed as in a plain model" (steps: List<Step>) {
  var sequence = planned([]), model = List<Request>()
  for step in steps {
    change: Edit = match step {
      :insert(at, wish) => :insert(at, frames(wish.star, wish.count, wish.hundreds * 100))
      :move(from, to) => :move(from, to)
      :delete(at) => :delete(at)
    }

    if model_step(model, step) is some(next) {
      model = next
      sequence.apply(change)
    } else {
      expect sequence.apply(change) fails _
    }

    expect sequence.times() == model_times(model)
  }
}

test "an exposure can start at just the seconds from which it would be accepted" {
  // Under the lax limit it's up all night, and under the other it rises and sets.
  exposure = frames(:rising, 3, 600, each(2.0, 9.0))
  [window] = exposure.start_times(ten_hours, 10) else panic("it's up once")
  for start in [window.first - 1, window.first, window.last, window.last + 1] {
    if start < 0 { continue }
    filler: List<Exposure> = if start == 0 { [] } else { [frames(:rising, 1, start - 10, 99.0)] }
    if window.first <= start <= window.last {
      expect planned(filler + [exposure]).slots.last()?.start == start
    } else {
      expect planned(filler + [exposure]) fails _
    }
  }
}

test "an exposure that only just fits has one second to start at" {
  starts = frames(:rising, 1, 35_999, 9.0).start_times(ten_hours, 10)
  expect starts == [Window { first: 0, last: 0 }]
  expect frames(:rising, each(1, 86_400), 36_000, 9.0).start_times(ten_hours, 10).is_empty()
}
