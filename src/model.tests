// A slow, plain model of SPEC.md for small numbers, which uses none of the program's code.
//
// It lists every time at which contact could begin or end, looks at a still picture of the map at
// each of those and between them, and only rounds once it has the exact visits.

pub data Scene {
  corners: List<(Int, Int)>,
  track: List<(Int, Int, Int)>,  // minute, x and y
  place: List<(Int, Int)>,       // one point for a town
}

pub data Printed { arrives: Int, clears: Int, is_there_at_start: Bool, is_there_at_end: Bool }

// The time `top / bottom`, where `bottom` is positive.
data Instant { top: Int, bottom: Int }

fn is_before(a: Instant, b: Instant) -> Bool { a.top * b.bottom < b.top * a.bottom }

fn turn(a: (Int, Int), b: (Int, Int), c: (Int, Int)) -> Int {
  (b.0 - a.0) * (c.1 - a.1) - (b.1 - a.1) * (c.0 - a.0)
}

fn lies_on(p: (Int, Int), a: (Int, Int), b: (Int, Int)) -> Bool {
  turn(a, b, p) == 0 and (a.0 - p.0) * (b.0 - p.0) + (a.1 - p.1) * (b.1 - p.1) <= 0
}

fn lines_meet(a: (Int, Int), b: (Int, Int), c: (Int, Int), d: (Int, Int)) -> Bool {
  if lies_on(a, c, d) or lies_on(b, c, d) or lies_on(c, a, b) or lies_on(d, a, b) { return true }
  turn(a, b, c).sign() * turn(a, b, d).sign() < 0
    and turn(c, d, a).sign() * turn(c, d, b).sign() < 0
}

// Whether corners, of which none repeats the next, make a polygon that doesn't touch itself.
pub fn is_simple(corners: [(Int, Int)]) -> Bool {
  n = corners.size
  for i in 0..n {
    (a, b) = (corners[i], corners[(i + 1) % n])
    for j in i + 2..i + n {
      if lies_on(corners[j % n], a, b) { return false }
      if j < i + n - 1 and lines_meet(a, b, corners[j % n], corners[(j + 1) % n]) { return false }
    }
  }

  n >= 3
}

fn picture_shows_contact(corners: [(Int, Int)], place: [(Int, Int)]) -> Bool {
  for at, p in place {
    var winding = 0
    for i, a in corners {
      b = corners[(i + 1) % corners.size]
      if lines_meet(a, b, p, place[min(at + 1, place.size - 1)]) { return true }
      if a.0 <= p.0 < b.0 and turn(a, b, p) < 0 { winding += 1 }
      if b.0 <= p.0 < a.0 and turn(a, b, p) > 0 { winding -= 1 }
    }

    if winding != 0 { return true }
  }

  false
}

// The corners at a time in a leg, with the map magnified so that they're whole numbers.
fn Scene.corners_at(self, leg: Int, time: Instant) -> (List<(Int, Int)>, Int) {
  (_, origin_x, origin_y) = @track[0]
  ((t0, x0, y0), (t1, x1, y1)) = (@track[leg], @track[leg + 1])
  (elapsed, scale) = (time.top - t0 * time.bottom, (t1 - t0) * time.bottom)
  corners = @corners.map(((x, y)) => {
    (
      (x + x0 - origin_x) * scale + (x1 - x0) * elapsed,
      (y + y0 - origin_y) * scale + (y1 - y0) * elapsed,
    )
  })

  (corners, scale)
}

fn Scene.is_contact(self, leg: Int, time: Instant) -> Bool {
  (corners, scale) = @corners_at(leg, time)
  picture_shows_contact(corners, @place.map(((x, y)) => (x * scale, y * scale)))
}

// Numbers that change steadily in a leg. Contact only begins or ends when one of them passes zero.
fn Scene.gauges(self, leg: Int, minute: Int) -> List<Int> {
  (corners, scale) = @corners_at(leg, Instant { top: minute, bottom: 1 })
  place = @place.map(((x, y)) => (x * scale, y * scale))
  var gauges = List<Int>()
  for i, a in corners {
    for j, p in place {
      (b, q) = (corners[(i + 1) % corners.size], place[min(j + 1, place.size - 1)])
      gauges.extend([turn(a, b, p), turn(p, q, a), a.0 - p.0, a.1 - p.1])
    }
  }

  gauges
}

// The times in a leg to look at, in order.
fn Scene.instants(self, leg: Int) -> List<Instant> {
  (t0, t1) = (@track[leg].0, @track[leg + 1].0)
  var events: List<Instant> = [Instant { top: t0, bottom: 1 }, Instant { top: t1, bottom: 1 }]
  at_end = @gauges(leg, t1)
  for i, start in @gauges(leg, t0) {
    if start.sign() * at_end[i].sign() >= 0 { continue }
    (top, bottom) = (t0 * at_end[i].abs() + t1 * start.abs(), start.abs() + at_end[i].abs())
    common = top.gcd(bottom)
    events.push_unique(Instant { top: top / common, bottom: bottom / common })
  }

  events.sort_with(is_before)
  var instants: List<Instant> = [events[0]]
  for i in 1..events.size {
    // Adding the terms of two fractions gives one that lies between them.
    (a, b) = (events[i - 1], events[i])
    instants.extend([Instant { top: a.top + b.top, bottom: a.bottom + b.bottom }, b])
  }

  instants
}

pub fn Scene.timetable(self) -> List<Printed> {
  var exact = List<(Instant, Instant)>(), was_contact = false
  for leg in 0..@track.size - 1 {
    for time in @instants(leg) {
      is_contact = @is_contact(leg, time)
      if is_contact and not was_contact { exact.push((time, time)) }
      if is_contact { exact[exact.size - 1].1 = time }
      was_contact = is_contact
    }
  }

  var printed = List<Printed>()
  for (from, to) in exact {
    var visit = Printed {
      arrives: from.top.floor_div(from.bottom),
      clears: -(-to.top).floor_div(to.bottom),
      is_there_at_start: from.top == @track[0].0 * from.bottom,
      is_there_at_end: to.top == @track[@track.size - 1].0 * to.bottom,
    }

    if printed.last() is some(before) and before.clears >= visit.arrives {
      visit.arrives = before.arrives
      visit.is_there_at_start = before.is_there_at_start
      _ = printed.pop()
    }

    printed.push(visit)
  }

  printed
}
