// Why a straight path from inside a loop to outside it has to meet an edge.
//
// The rays from the path's two ends bound a strip that runs east from the path. An edge that misses
// the path can only get into or out of that strip across a ray. A loop gets out as often as it gets
// in, so the two rays' crossings add up to an even number.
part of inside

// This is positive if `p` is to the left of the line from `a` to `b`.
spec fn turn(a: Vector, b: Vector, p: Vector) -> Int {
  opaque
  (b.x - a.x) * (p.y - a.y) - (b.y - a.y) * (p.x - a.x)
}

// Below, an edge runs from `a` to `b`, and the path from `p` to `q`.
spec fn crosses(p: Vector, a: Vector, b: Vector) -> Bool {
  (a.y <= p.y < b.y and turn(a, b, p) > 0) or (b.y <= p.y < a.y and turn(a, b, p) < 0)
}

spec fn is_in_strip(corner: Vector, p: Vector, q: Vector) -> Bool {
  (p.y < corner.y <= q.y and turn(p, q, corner) < 0)
    or (q.y < corner.y <= p.y and turn(p, q, corner) > 0)
}

// Whether the edge crosses just one ray exactly when it has just one end in the strip.
spec fn is_balanced(a: Vector, b: Vector, p: Vector, q: Vector) -> Bool {
  (crosses(p, a, b) != crosses(q, a, b)) == (is_in_strip(a, p, q) != is_in_strip(b, p, q))
}

spec fn are_on_one_side(a: Vector, b: Vector, p: Vector, q: Vector) -> Bool {
  (turn(a, b, p) > 0 and turn(a, b, q) > 0) or (turn(a, b, p) < 0 and turn(a, b, q) < 0)
}

// Whether the line from `a` to `b` isn't flat, and reaches the height of `p`.
spec fn is_level(p: Vector, a: Vector, b: Vector) -> Bool {
  a.y != b.y and min(a.y, b.y) <= p.y <= max(a.y, b.y)
}

// A sum of two numbers of one sign, whose weights have one sign too.
proof fn weighted_sum(m: Int, n: Int, m_weight: Int, n_weight: Int, sum: Int) {
  require sum == m * m_weight + n * n_weight
  require (m > 0 and n > 0) or (m < 0 and n < 0)
  require m_weight + n_weight != 0, min(m_weight, n_weight) >= 0 or max(m_weight, n_weight) <= 0
  claim sum != 0 and (sum > 0) == ((m > 0) == (m_weight + n_weight > 0))
}

proof fn beside_both_ends(p: Vector, a: Vector, b: Vector) {
  require p.x < min(a.x, b.x) or p.x > max(a.x, b.x)
  claim if is_level(p, a, b) {
    turn(a, b, p) != 0 and (turn(a, b, p) > 0) == ((a.x > p.x) == (b.y > a.y))
  }
}

// Where the path is level with an end of the edge, it's on the same side of the edge as its ends
// are.
proof fn beside_one_end(end: Vector, a: Vector, b: Vector, p: Vector, q: Vector) {
  require end == a or end == b, are_on_one_side(a, b, p, q)
  claim if is_level(end, p, q) {
    a.y != b.y
      and turn(p, q, end) != 0
      and ((turn(p, q, end) > 0) == (a.y > b.y)) == ((turn(a, b, p) > 0) == (q.y > p.y))
  }

  if is_level(end, p, q) {
    weighted_sum(
      turn(a, b, p),
      turn(a, b, q),
      q.y - end.y,
      end.y - p.y,
      (a.y - b.y) * turn(p, q, end),
    )
  }
}

spec fn pair_of(a: Vector, b: Vector, p: Vector, q: Vector) -> Pair {
  Pair {
    u: Vector { x: b.x - a.x, y: b.y - a.y },
    v: Vector { x: q.x - p.x, y: q.y - p.y },
    w: Vector { x: p.x - a.x, y: p.y - a.y },
    d: 1,
  }
}

spec fn are_disjoint(a: Int, b: Int, p: Int, q: Int) -> Bool {
  max(a, b) < min(p, q) or max(p, q) < min(a, b)
}

spec fn shows_a_gap(a: Vector, b: Vector, p: Vector, q: Vector) -> Bool {
  are_disjoint(a.x, b.x, p.x, q.x)
    or are_disjoint(a.y, b.y, p.y, q.y)
    or are_on_one_side(a, b, p, q)
    or are_on_one_side(p, q, a, b)
}

proof fn a_miss_shows_a_gap(a: Vector, b: Vector, p: Vector, q: Vector) {
  claim pair_of(a, b, p, q).has_no_gap() or shows_a_gap(a, b, p, q)

  pair = pair_of(a, b, p, q)

  // A gap on a line's normal is the other line's two ends turning the same way from it.
  prove turn(a, b, p) == cross(pair.u, pair.w)
  prove turn(a, b, q) == cross(pair.u, pair.w) + cross(pair.u, pair.v)
  prove turn(p, q, a) == -cross(pair.v, pair.w)
  prove turn(p, q, b) == cross(pair.v, pair.u) - cross(pair.v, pair.w)
}

proof fn a_miss_is_balanced(a: Vector, b: Vector, p: Vector, q: Vector) {
  require shows_a_gap(a, b, p, q)
  claim is_balanced(a, b, p, q)

  if are_disjoint(a.x, b.x, p.x, q.x) {
    // One line is wholly east of the other, so heights alone tell what's crossed.
    beside_both_ends(p, a, b)
    beside_both_ends(q, a, b)
    beside_both_ends(a, p, q)
    beside_both_ends(b, p, q)
  } else if are_on_one_side(a, b, p, q) {
    // The path is all on one side of the edge, which tells which ends are in the strip.
    beside_one_end(a, a, b, p, q)
    beside_one_end(b, a, b, p, q)
  } else if are_on_one_side(p, q, a, b) {
    // The edge is all on one side of the path, which tells which rays cross it.
    beside_one_end(p, p, q, a, b)
    beside_one_end(q, p, q, a, b)
  }
}

// The map is magnified by the spots' scale, so that everything is a whole number.
spec fn magnified(point: Point, scale: Int) -> Vector {
  Vector { x: point.x * scale, y: point.y * scale }
}

spec fn Spot.vector(self) -> Vector { Vector { x: @x, y: @y } }

// An edge and the path between two spots of one scale. They meet if the pair has no gap.
pub spec fn edge_and_path(edge: Segment, from: Spot, to: Spot) -> Pair {
  pair_of(
    magnified(edge.from, from.scale),
    magnified(edge.to, from.scale),
    from.vector(),
    to.vector(),
  )
}

proof fn magnifying_keeps_a_crossing(spot: Spot, edge: Segment) {
  require spot.scale > 0

  spec a = magnified(edge.from, spot.scale)
  spec b = magnified(edge.to, spot.scale)
  claim spot.ray_crosses(edge) == crosses(spot.vector(), a, b)

  same_sign(spot.side_of(edge), spot.scale, turn(a, b, spot.vector()))
}

spec fn lies_between_rays(corner: Point, from: Spot, to: Spot) -> Bool {
  opaque
  is_in_strip(magnified(corner, from.scale), from.vector(), to.vector())
}

proof fn edge_is_balanced(edge: Segment, from: Spot, to: Spot) {
  require from.scale == to.scale, from.scale > 0, not edge_and_path(edge, from, to).has_no_gap()
  claim (from.ray_crosses(edge) != to.ray_crosses(edge))
    == (lies_between_rays(edge.from, from, to) != lies_between_rays(edge.to, from, to))

  (a, b) = (magnified(edge.from, from.scale), magnified(edge.to, from.scale))
  a_miss_shows_a_gap(a, b, from.vector(), to.vector())
  a_miss_is_balanced(a, b, from.vector(), to.vector())
  magnifying_keeps_a_crossing(from, edge)
  magnifying_keeps_a_crossing(to, edge)
}

proof fn chain_is_balanced(edges: [Segment], from: Spot, to: Spot) {
  require edges.size > 0, are_joined(edges), from.scale == to.scale, from.scale > 0
  require every edge in edges { not edge_and_path(edge, from, to).has_no_gap() }
  claim (from.is_inside(edges) != to.is_inside(edges))
    == (lies_between_rays(edges[0].from, from, to)
      != lies_between_rays(edges[edges.size - 1].to, from, to))

  edge_is_balanced(edges[edges.size - 1], from, to)
  if edges.size > 1 { chain_is_balanced(edges[..edges.size - 1], from, to) }
}

pub proof fn way_out_meets_an_edge(edges: [Segment], from: Spot, to: Spot) {
  require form_a_loop(edges), from.scale == to.scale, from.scale > 0
  require from.is_inside(edges) != to.is_inside(edges)
  claim any edge in edges { edge_and_path(edge, from, to).has_no_gap() }

  if every edge in edges { not edge_and_path(edge, from, to).has_no_gap() } {
    chain_is_balanced(edges, from, to)
  }
}
