// What it means for the storm to be over a place at an instant. Only claims use this.
part proofs/cover, proofs/position

import ./contact { Meeting, Slide, Solution, stays_between, touch_at }
import ./inside {
  Spot, edge_and_path, inside_is_within_bounds, scale_is_ignored, way_out_meets_an_edge,
}
import ./outline { Outline }
import ./places { Place }
import ./plane { Bounds, Offset, Segment }
import ./window { Ratio }

// Whether any point of the place is on the storm's edge, or inside it.
pub spec fn is_covered(place: Place, outline: Outline, slide: Slide, instant: Ratio) -> Bool {
  opaque
  is_touched(place, outline, slide, instant) or any segment in place.segments {
    any along: Ratio {
      along.is_from_0_to_1() and Spot.along(segment, along, slide, instant).is_inside(outline.edges)
    }
  }
}

// Whether the place shares a point with an edge of the storm.
pub spec fn is_touched(place: Place, outline: Outline, slide: Slide, instant: Ratio) -> Bool {
  any segment in place.segments {
    any edge in outline.edges { touch_at(instant, edge, slide, segment) }
  }
}

pub spec fn starts_inside(place: Place, outline: Outline, slide: Slide, instant: Ratio) -> Bool {
  Spot.under(place.segments[0].from, slide, instant).is_inside(outline.edges)
}
