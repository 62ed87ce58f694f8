import ./contact { dot, line, no_offset }
import ./plane { Offset }

test "a long, slanting line is quickly ruled out, unless it's at least grazed" {
  (slope, slide) = (line(0, 0, 100, 100), Slide { from: no_offset, to: Offset { x: 10, y: 0 } })
  expect may_touch(slope, slide, dot(60, 50)) and not may_touch(slope, slide, dot(61, 50))
  expect may_touch(dot(40, 50), slide, slope) and not may_touch(dot(39, 50), slide, slope)
}

test "what lies beside a diagonal slide is quickly ruled out, unless it's at least grazed" {
  (x, y) = (each(1, -1), each(1, -1))
  (moving, slide) = (
    line(0, 0, 10 * x, 10 * y).bounds(),
    Slide { from: no_offset, to: Offset { x: 90 * x, y: 90 * y } },
  )
  for across in -12..=12 {
    expect slides_clear(moving, slide, dot(50 * x + across, 50 * y).bounds()) == (across.abs() > 10)
  }
}
