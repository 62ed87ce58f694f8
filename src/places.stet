// The towns and roads that a storm may reach.
import ./plane { Point, Segment }

pub type Kind = town | road

// A place is all in one piece: each of its segments starts where the one before it ends.
pub type Place { pub readonly kind: Kind, pub readonly name: Text, pub readonly segments: Segments }
type Segments = List<Segment> where not it.is_empty()

pub fn Place.town(name: Str, point: Point) -> Place {
  Place { kind: :town, name, segments: [Segment.dot(point)] }
}

pub fn Place.road(name: Str, points: [Point]) -> Place {
  require points.size >= 2

  segments = List.filled_by(points.size - 1, at => Segment { from: points[at], to: points[at + 1] })
  Place { kind: :road, name, segments }
}
