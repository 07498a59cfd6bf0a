part of train

// Buffers have more travel than two cars can close in a tick.
proof fn jams_were_touching(train: Train, cars: [Car], i: Int) {
  require cars.size == train.cars.size and 0 <= i <= cars.size
  require every j, next in cars { (next.at - train.cars[j].at).abs() <= longest_step }
  claim if laws.is_jammed(cars, i, train.end) { laws.touches(train, i) }
}

proof fn moving_keeps_the_laws(
  train: Train,
  i: Int,
  at: Place,
  jammed: laws.Jammed,
  track: Track,
  pressure: Pressure,
) {
  require 0 <= i < train.cars.size and (at - train.cars[i].at).abs() <= longest_step
  require if jammed.ahead {
    laws.touches(train, i)
  } else {
    at >= laws.course_of(train, i, track, pressure).to()
  }

  require if jammed.behind {
    laws.touches(train, i + 1)
  } else {
    at <= laws.course_of(train, i, track, pressure).to()
  }

  next = train.moved(i, laws.course_of(train, i, track, pressure), at)
  claim laws.are_kept_by(train, i, next, jammed, track, pressure)
}

// `cars` is what came of these courses, and its engine is clear of the first wagon.
spec fn leaves_engine_clear(courses: [Course], cars: [Car], end: Int) -> Bool {
  cars.size > 1 and runs.is_outcome(courses, cars, end) and not laws.is_jammed(cars, 1, end)
}

spec fn wagons_are_alike(these: [Course], those: [Course]) -> Bool {
  these.size == those.size and every i in 1..these.size { these[i] == those[i] }
}

// The laws leave the wagons before `upto` no choice of where to go.
proof fn only_one_outcome(
  these: [Course],
  a: [Car],
  those: [Course],
  b: [Car],
  end: Int,
  upto: Int,
) {
  require leaves_engine_clear(these, a, end) and leaves_engine_clear(those, b, end)
  require wagons_are_alike(these, those) and 1 <= upto <= a.size
  claim every i in 1..upto { a[i].at == b[i].at and a[i].speed == b[i].speed }

  if upto == 1 { return }
  last = upto - 1
  only_one_outcome(these, a, those, b, end, last)
  if a[last].at > b[last].at { none_gets_farther(these, a, those, b, end, last, last) }
  if b[last].at > a[last].at { none_gets_farther(those, b, these, a, end, last, last) }
}

// If the run first..=last got farther in `a` than in `b`, where nothing held it back, then the next
// wagon drove it on, and got farther too. That can't go on past the end of the train.
proof fn none_gets_farther(
  these: [Course],
  a: [Car],
  those: [Course],
  b: [Car],
  end: Int,
  first: Int,
  last: Int,
) {
  require leaves_engine_clear(these, a, end) and leaves_engine_clear(those, b, end)
  require wagons_are_alike(these, those) and 1 <= first <= last < a.size
  require a[first].at - a[last].at == (last - first) * closest
  require b[first].at - b[last].at == (last - first) * closest
  require not laws.is_jammed(b, first, end)
  claim a[first].at <= b[first].at
  decreases a.size - last

  if a[first].at <= b[first].at { return }
  (next, farther, nearer) = (last + 1, a[first].at + first * closest, b[first].at + first * closest)
  prove laws.shove(those, first, next, nearer + 1) > 0
  runs.shove_grows(those, first, next, nearer + 1, farther)
  shoves_are_alike(these, those, first, next, farther)
  prove laws.is_jammed(a, next, end) and next < a.size
  none_gets_farther(
    these,
    a,
    those,
    b,
    end,
    if laws.is_jammed(b, next, end) { first } else { next },
    next,
  )
}

proof fn shoves_are_alike(these: [Course], those: [Course], first: Int, end: Int, head: Int) {
  require wagons_are_alike(these, those) and 1 <= first <= end <= these.size
  claim laws.shove(these, first, end, head) == laws.shove(those, first, end, head)

  if first < end { shoves_are_alike(these, those, first, end - 1, head) }
}
