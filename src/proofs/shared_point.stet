// If no axis shows a gap, the segments share a point. The proof works that point out.
part of contact

pub spec data Vector { x: Int, y: Int }

pub spec fn cross(a: Vector, b: Vector) -> Int { a.x * b.y - a.y * b.x }

spec fn Vector.flipped(self) -> Vector { Vector { x: @y, y: @x } }

// The segments run along `u` and `v`, and the second starts `w / d` from where the first does.
pub spec data Pair { u: Vector, v: Vector, w: Vector, d: Int }

// The points that are `s / (k * d)` of the way along the first and `t / (k * d)` along the second.
pub spec data Solution { k: Int, s: Int, t: Int }

pub spec fn Solution.solves(self, pair: Pair) -> Bool {
  @k > 0
    and 0 <= @s <= @k * pair.d
    and 0 <= @t <= @k * pair.d
    and @s * pair.u.x - @t * pair.v.x == @k * pair.w.x
    and @s * pair.u.y - @t * pair.v.y == @k * pair.w.y
}

// Whether the shadows overlap on an axis, along which the pair's vectors measure `u`, `v` and `w`.
spec fn reaches(u: Int, v: Int, w: Int, d: Int) -> Bool {
  (min(0, u) - max(0, v)) * d <= w <= (max(0, u) - min(0, v)) * d
}

pub spec fn Pair.has_no_gap(self) -> Bool {
  @d > 0
    and reaches(@u.x, @v.x, @w.x, @d)
    and reaches(@u.y, @v.y, @w.y, @d)
    and reaches(0, cross(@u, @v), cross(@u, @w), @d)
    and reaches(cross(@v, @u), 0, cross(@v, @w), @d)
}

// Segments that aren't parallel meet where their lines cross.
spec fn Pair.crossing(self) -> Solution {
  require @has_no_gap(), cross(@u, @v) != 0
  claim result.solves(self)

  if cross(@u, @v) > 0 {
    Solution { k: cross(@u, @v), s: cross(@w, @v), t: cross(@w, @u) }
  } else {
    Solution { k: cross(@v, @u), s: cross(@v, @w), t: cross(@u, @w) }
  }
}

// Segments on one line, which isn't upright, meet wherever their x coordinates do.
spec fn Pair.overlap(self) -> Solution {
  require @has_no_gap(), cross(@u, @v) == 0, @u.x != 0 or @v.x != 0
  claim result.solves(self)

  k = max(@u.x, -@u.x) + max(@v.x, -@v.x)
  share = @w.x - (min(0, @u.x) - max(0, @v.x)) * @d
  s = if @u.x >= 0 { share } else { k * @d - share }
  t = if @v.x >= 0 { k * @d - share } else { share }
  prove s * @u.x - t * @v.x == k * @w.x
  proof y_follows_x(self, k, s, t)
  Solution { k, s, t }
}

proof fn y_follows_x(pair: Pair, k: Int, s: Int, t: Int) {
  require cross(pair.u, pair.v) == 0, cross(pair.u, pair.w) == 0, cross(pair.v, pair.w) == 0
  require pair.u.x != 0 or pair.v.x != 0, s * pair.u.x - t * pair.v.x == k * pair.w.x
  claim s * pair.u.y - t * pair.v.y == k * pair.w.y
}

pub spec fn Pair.solution(self) -> Solution {
  require @has_no_gap()
  claim result.solves(self)

  if cross(@u, @v) != 0 { return @crossing() }
  if @u.x != 0 or @v.x != 0 { return @overlap() }
  if @u.y != 0 or @v.y != 0 {
    return Pair { u: @u.flipped(), v: @v.flipped(), w: @w.flipped(), d: @d }.overlap()
  }

  Solution { k: 1, s: 0, t: 0 }
}

spec fn pair_at(instant: Ratio, edge: Segment, slide: Slide, fixed: Segment) -> Pair {
  d = instant.denominator
  Pair {
    u: Vector { x: edge.to.x - edge.from.x, y: edge.to.y - edge.from.y },
    v: Vector { x: fixed.to.x - fixed.from.x, y: fixed.to.y - fixed.from.y },
    w: Vector {
      x: (fixed.from.x - edge.from.x) * d - instant.between(slide.from.x, slide.to.x),
      y: (fixed.from.y - edge.from.y) * d - instant.between(slide.from.y, slide.to.y),
    },
    d,
  }
}

proof fn ends_reach(a: Int, b: Int, c: Int, e: Int, moved: Int, d: Int) {
  require (min(c, e) - max(a, b)) * d <= moved <= (max(c, e) - min(a, b)) * d
  claim reaches(b - a, e - c, (c - a) * d - moved, d)
}

proof fn overlap_reaches(
  axis: Offset,
  instant: Ratio,
  edge: Segment,
  slide: Slide,
  fixed: Segment,
) {
  require shadows_overlap(axis, instant, edge, slide, fixed)

  spec pair = pair_at(instant, edge, slide, fixed)
  claim reaches(
    along(axis, pair.u.x, pair.u.y),
    along(axis, pair.v.x, pair.v.y),
    along(axis, pair.w.x, pair.w.y),
    pair.d,
  )

  (edge_from, edge_to) = (along(axis, edge.from.x, edge.from.y), along(axis, edge.to.x, edge.to.y))
  fixed_from = along(axis, fixed.from.x, fixed.from.y)
  fixed_to = along(axis, fixed.to.x, fixed.to.y)
  moved =
    instant.between(along(axis, slide.from.x, slide.from.y), along(axis, slide.to.x, slide.to.y))
  ends_reach(edge_from, edge_to, fixed_from, fixed_to, moved, pair.d)
}

proof fn pair_has_no_gap(instant: Ratio, edge: Segment, slide: Slide, fixed: Segment) {
  require instant.is_from_0_to_1(), shows_no_gap(instant, edge, slide, fixed)
  claim pair_at(instant, edge, slide, fixed).has_no_gap()

  overlap_reaches(edge.normal(), instant, edge, slide, fixed)
  overlap_reaches(fixed.normal(), instant, edge, slide, fixed)
  overlap_reaches(east, instant, edge, slide, fixed)
  overlap_reaches(north, instant, edge, slide, fixed)
}

proof fn solution_is_a_touch(
  solution: Solution,
  instant: Ratio,
  edge: Segment,
  slide: Slide,
  fixed: Segment,
) {
  require instant.is_from_0_to_1(), solution.solves(pair_at(instant, edge, slide, fixed))
  claim touch_at(instant, edge, slide, fixed)

  meeting = Meeting {
    scale: solution.k * instant.denominator,
    time: solution.k * instant.numerator,
    along_edge: solution.s,
    along_fixed: solution.t,
  }

  prove meeting.happens(edge, slide, fixed)
}

proof fn no_gap_means_touch(instant: Ratio, edge: Segment, slide: Slide, fixed: Segment) {
  require instant.is_from_0_to_1(), shows_no_gap(instant, edge, slide, fixed)
  claim touch_at(instant, edge, slide, fixed)

  pair_has_no_gap(instant, edge, slide, fixed)
  solution_is_a_touch(pair_at(instant, edge, slide, fixed).solution(), instant, edge, slide, fixed)
}
