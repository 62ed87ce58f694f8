// Why bounds that hold a point of a line are never said to miss it.
part of plane

proof fn a_point_is_on_its_line(bounds: Bounds, along: Ratio, from: Offset, to: Offset) {
  spec run = to.x - from.x
  spec rise = to.y - from.y
  spec left = (bounds.left - from.x) * rise
  spec right = (bounds.right - from.x) * rise
  spec bottom = (bounds.bottom - from.y) * run
  spec top = (bounds.top - from.y) * run
  claim if bounds.holds_point(along, from, to) {
    min(left, right) <= max(bottom, top) and min(bottom, top) <= max(left, right)
  }

  if bounds.holds_point(along, from, to) {
    scaling_keeps_it_between(
      bounds.left - from.x,
      run * along.numerator,
      bounds.right - from.x,
      along.denominator,
      rise,
    )
    scaling_keeps_it_between(
      bounds.bottom - from.y,
      rise * along.numerator,
      bounds.top - from.y,
      along.denominator,
      run,
    )
  }
}

proof fn scaling_keeps_it_between(low: Int, value: Int, high: Int, scale: Int, factor: Int) {
  require scale > 0, low * scale <= value <= high * scale
  claim min(low * factor, high * factor) * scale <= value * factor
  claim value * factor <= max(low * factor, high * factor) * scale
}
