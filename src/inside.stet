// What it means for a point to be inside a loop of edges. Only claims use this.
part proofs/inside, proofs/crossing

import ./contact { Pair, Slide, Vector, cross }
import ./plane { Bounds, Point, Segment, are_joined, form_a_loop }
import ./window { Ratio }

// The point `x / scale, y / scale`, which may lie between whole-number positions.
pub spec data Spot { x: Int, y: Int, scale: Int }

// Where a point of the map lies on the outline as it was drawn, at an instant of a slide. Seen from
// the storm, it's the point that moves, the opposite way.
pub spec fn Spot.under(point: Point, slide: Slide, instant: Ratio) -> Spot {
  Spot {
    x: point.x * instant.denominator - instant.between(slide.from.x, slide.to.x),
    y: point.y * instant.denominator - instant.between(slide.from.y, slide.to.y),
    scale: instant.denominator,
  }
}

// The same for the point that's `fraction` of the way along a segment.
pub spec fn Spot.along(segment: Segment, fraction: Ratio, slide: Slide, instant: Ratio) -> Spot {
  Spot {
    x: fraction.between(segment.from.x, segment.to.x) * instant.denominator
      - instant.between(slide.from.x, slide.to.x) * fraction.denominator,
    y: fraction.between(segment.from.y, segment.to.y) * instant.denominator
      - instant.between(slide.from.y, slide.to.y) * fraction.denominator,
    scale: fraction.denominator * instant.denominator,
  }
}

pub spec fn Spot.rounds_down_to(self, x: Int, y: Int) -> Bool {
  x * @scale <= @x < (x + 1) * @scale and y * @scale <= @y < (y + 1) * @scale
}

// This is positive if the spot is to the left of the edge, and negative if it's to the right.
pub spec fn Spot.side_of(self, edge: Segment) -> Int {
  (edge.to.x - edge.from.x) * (@y - edge.from.y * @scale)
    - (edge.to.y - edge.from.y) * (@x - edge.from.x * @scale)
}

// Whether a ray that goes east from the spot crosses the edge. A corner that's level with the ray
// counts as below it.
pub spec fn Spot.ray_crosses(self, edge: Segment) -> Bool {
  (from_y, to_y) = (edge.from.y * @scale, edge.to.y * @scale)
  (from_y <= @y < to_y and @side_of(edge) > 0) or (to_y <= @y < from_y and @side_of(edge) < 0)
}

// The even-odd rule. For a spot that's exactly on an edge, the answer may be either.
pub spec fn Spot.is_inside(self, edges: [Segment]) -> Bool {
  edges.count(edge => @ray_crosses(edge)) % 2 == 1
}
