// Whole-number geometry on a flat map.

pub data Point { x: Int, y: Int }

// The difference of any two coordinates.
pub type Distance = i128 where -0xffff_ffff_ffff_ffff <= it <= 0xffff_ffff_ffff_ffff

pub data Offset { x: Distance, y: Distance }

pub spec fn Offset.leads(self, from: Point, to: Point) -> Bool {
  from.x + @x == to.x and from.y + @y == to.y
}

pub fn Offset.reversed(self) -> Offset { Offset { x: -@x, y: -@y } }

pub fn Point.offset_to(self, other: Point) -> Offset {
  Offset { x: i128(other.x) - @x, y: i128(other.y) - @y }
}

// A straight line with both of its ends. They may be the same point, as they are for a town.
pub data Segment { from: Point, to: Point }

pub fn Segment.dot(point: Point) -> Segment { Segment { from: point, to: point } }

// Whether each segment starts where the one before it ends.
pub spec fn are_joined(segments: [Segment]) -> Bool {
  every at in 1..segments.size { segments[at - 1].to == segments[at].from }
}

// Whether the segments are joined, and end where they began.
pub spec fn form_a_loop(segments: [Segment]) -> Bool {
  segments.size > 0 and are_joined(segments) and segments[segments.size - 1].to == segments[0].from
}

// Returns an offset at a right angle to the segment, toward its left. It's zero for a dot.
pub fn Segment.normal(self) -> Offset {
  Offset { x: i128(@from.y) - @to.y, y: i128(@to.x) - @from.x }
}

// An upright rectangle with its edges, for ruling out far things without exact arithmetic.
pub data Bounds { left: i128, right: i128, bottom: i128, top: i128 }

pub fn Segment.bounds(self) -> Bounds {
  Bounds {
    left: min(@from.x, @to.x),
    right: max(@from.x, @to.x),
    bottom: min(@from.y, @to.y),
    top: max(@from.y, @to.y),
  }
}

pub inline fn Bounds.overlaps(self, other: Bounds) -> Bool {
  @left <= other.right and other.left <= @right and @bottom <= other.top and other.bottom <= @top
}

// Returns bounds for all the ground that these pass over, as they slide from one offset to another.
pub fn Bounds.swept(self, from: Offset, to: Offset) -> Bounds {
  Bounds {
    left: @left + min(from.x, to.x),
    right: @right + max(from.x, to.x),
    bottom: @bottom + min(from.y, to.y),
    top: @top + max(from.y, to.y),
  }
}

// Returns the bounds of the offsets that these can be moved by, so as to overlap `other`.
pub inline fn Bounds.offsets_onto(self, other: Bounds) -> Bounds {
  Bounds {
    left: other.left - @right,
    right: other.right - @left,
    bottom: other.bottom - @top,
    top: other.top - @bottom,
  }
}

// Returns the bounds of some segments, of which there must be at least one.
pub fn bounds_around(segments: [Segment]) -> Bounds {
  require not segments.is_empty()
  claim every segment in segments { result.holds(segment.bounds()) }

  var low = segments[0].from, high = segments[0].from
  for segment in segments {
    (from, to) = (segment.from, segment.to)
    low = Point { x: min(low.x, min(from.x, to.x)), y: min(low.y, min(from.y, to.y)) }
    high = Point { x: max(high.x, max(from.x, to.x)), y: max(high.y, max(from.y, to.y)) }
  }

  Bounds { left: low.x, right: high.x, bottom: low.y, top: high.y }
}

pub spec fn Bounds.holds(self, inner: Bounds) -> Bool {
  @left <= inner.left and inner.right <= @right and @bottom <= inner.bottom and inner.top <= @top
}
