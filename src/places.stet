// The towns and roads that a storm may reach.
import ./plane { Point, Segment, are_joined }

pub type Kind = town | road

pub type Place { pub readonly kind: Kind, pub readonly name: Text, pub readonly segments: Segments }
  // A place is all in one piece.
  claim are_joined(@segments)

type Segments = List<Segment> where not it.is_empty()

pub fn Place.town(name: Str, point: Point) -> Place {
  claim result.kind == :town and result.name == name
  claim result.segments == [Segment { from: point, to: point }]

  Place { kind: :town, name, segments: [Segment.dot(point)] }
}

pub fn Place.road(name: Str, points: [Point]) -> Place {
  require points.size >= 2
  claim result.kind == :road and result.name == name

  // It runs through all of the points in order, and nowhere else.
  claim result.segments.size == points.size - 1
  claim every at, segment in result.segments {
    segment.from == points[at] and segment.to == points[at + 1]
  }

  segments = List.filled_by(points.size - 1, at => Segment { from: points[at], to: points[at + 1] })
  Place { kind: :road, name, segments }
}
