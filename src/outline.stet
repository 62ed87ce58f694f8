// A storm's outline: a polygon that doesn't cross or touch itself.
import big { Integer }
import ./contact { Slide, no_offset, touching }
import ./inside { Spot, floor_settles_most_edges }
import ./plane { Bounds, Point, Segment, are_joined, bounds_around, form_a_loop }
import ./rejections { Stretch, are_cut_from, may_touch, stretches }
import ./window { Fraction }

pub type Outline {
  pub readonly edges: List<Segment>,
  pub readonly bounds: Bounds,
  pub readonly stretches: List<Stretch>,  // They're kept since every place needs them on every leg.
}
  claim form_a_loop(@edges)
  claim every edge in @edges { @bounds.holds(edge.bounds()) }
  claim are_cut_from(@stretches, @edges)

pub type Flaw = too_few_corners | touches_itself(Segment, Segment)

// The line from a corner to the next, or from the last corner back to the first.
spec fn side_from(corners: [Point], at: Int) -> Segment {
  require 0 <= at < corners.size

  Segment { from: corners[at], to: corners[if at + 1 < corners.size { at + 1 } else { 0 }] }
}

// The sides from the first `count` corners, in order, apart from those with no length.
spec fn sides(corners: [Point], count: Int) -> [Segment] {
  require 0 <= count <= corners.size

  if count == 0 { return [] }
  side = side_from(corners, count - 1)
  if side.from == side.to { sides(corners, count - 1) } else { sides(corners, count - 1) + [side] }
}

// The corners may run either way around. One that repeats the next is skipped, so the last may
// repeat the first.
pub fn Outline.new(corners: [Point]) -> Outline {
  // Each side that was drawn is an edge, unless it has no length, and there are no other edges.
  claim if succeeds { result.edges == sides(corners, corners.size) }

  var edges = List<Segment>()
  for at, from in corners {
    invariant edges == sides(corners, at)
    invariant are_joined(edges)
    invariant if at > 0 and edges.is_empty() { side_from(corners, at - 1).to == corners[0] }
    invariant if edges.last() is some(latest) {
      at > 0 and edges[0].from == corners[0] and latest.to == side_from(corners, at - 1).to
    }

    to = corners[(at + 1) % corners.size]
    if from != to { edges.push(Segment { from, to }) }
  }

  if edges.size < 3 { fail Flaw.too_few_corners }
  if find_clash(edges) is some((a, b)) { fail Flaw.touches_itself(edges[a], edges[b]) }
  Outline { bounds: bounds_around(edges), stretches: stretches(edges), edges }
}

// Returns the positions of two edges that meet where they shouldn't, lowest first.
fn find_clash(edges: [Segment]) -> (Int, Int)? {
  // In order from west to east, an edge need only be tried with those that begin before it ends.
  west_to_east = List.filled_by(edges.size, at => at).sorted_by(at => edges[at].bounds().left)
  for rank, a in west_to_east {
    bounds = edges[a].bounds()
    for b in west_to_east[rank + 1..] {
      other = edges[b].bounds()
      if other.left > bounds.right { break }

      // There can still be millions of pairs, and their bounds rule out nearly all.
      if bounds.overlaps(other) and clashes(edges, a, b) { return (min(a, b), max(a, b)) }
    }
  }

  none
}

fn clashes(edges: [Segment], a: Int, b: Int) -> Bool {
  if (a + 1) % edges.size == b { return doubles_back(edges[a], edges[b]) }
  if (b + 1) % edges.size == a { return doubles_back(edges[b], edges[a]) }
  touches_at_rest(edges[a], edges[b])
}

// Whether an edge and the next share more than their corner.
fn doubles_back(edge: Segment, next: Segment) -> Bool {
  touches_at_rest(edge, Segment.dot(next.to)) or touches_at_rest(next, Segment.dot(edge.from))
}

fn touches_at_rest(a: Segment, b: Segment) -> Bool {
  at_rest = Slide { from: no_offset, to: no_offset }
  may_touch(a, at_rest, b) and touching(a, at_rest, b) is not none
}

// Whether `point` is inside the outline at an instant of a slide. If it's exactly on an edge, the
// answer may be either.
pub fn Outline.surrounds(self, point: Point, slide: Slide, instant: Fraction) -> Bool {
  claim result == Spot.under(point, slide, instant.ratio()).is_inside(@edges)

  // Seen from the storm, it's the point that moves, the opposite way.
  floor_x = instant.floor_between(point.x - slide.from.x, point.x - slide.to.x)
  floor_y = instant.floor_between(point.y - slide.from.y, point.y - slide.to.y)

  // A ray that goes east from a point inside crosses an odd number of edges.
  @edges.count(edge => ray_crosses(edge, point, slide, instant, floor_x, floor_y)) % 2 == 1
}

// A corner is a whole number, so it's beyond the point just when it's beyond the point's floor.
// That settles most edges without exact arithmetic.
fn ray_crosses(
  edge: Segment,
  point: Point,
  slide: Slide,
  instant: Fraction,
  floor_x: i128,
  floor_y: i128,
) -> Bool {
  spec spot = Spot.under(point, slide, instant.ratio())
  proved require spot.rounds_down_to(floor_x, floor_y)
  claim result == spot.ray_crosses(edge)

  proof floor_settles_most_edges(spot, edge, floor_x, floor_y)
  is_rising = edge.to.y > floor_y
  if is_rising == (edge.from.y > floor_y) { return false }
  if min(edge.from.x, edge.to.x) > floor_x { return true }
  if max(edge.from.x, edge.to.x) <= floor_x { return false }

  (normal, drawn) = (edge.normal(), edge.from.offset_to(point))
  x = instant.between(drawn.x - slide.from.x, drawn.x - slide.to.x)
  y = instant.between(drawn.y - slide.from.y, drawn.y - slide.to.y)
  side = x.mul(Integer.from_i128(normal.x)).add(y.mul(Integer.from_i128(normal.y)))
  prove side.value() == spot.side_of(edge)
  order = side.compare(Integer.from_int(0))
  if is_rising { order > 0 } else { order < 0 }
}
