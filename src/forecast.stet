// A storm's outline, and the track that it slides along.
import ./clock { Zone }
import ./contact { Slide }
import ./outline { Outline }
import ./plane { Point }
import ./spans { Span }

pub data TrackPoint { minute: Int, position: Point }

pub type Track = List<TrackPoint>
  where it.size >= 2 and every at in 1..it.size { it[at - 1].minute < it[at].minute }

// The outline is drawn where the storm is at the track's first point.
//
// A track in clock times has its first point's zone, and counts its minutes as a ClockTime does.
pub data Forecast { outline: Outline, track: Track, zone: Zone? = none }

// The storm's move from one track point to the next. Its offsets are from where it was drawn.
pub data Leg { minutes: Span, slide: Slide } where minutes.first < minutes.last

pub fn Forecast.minutes(self) -> Span {
  claim result.first == @track[0].minute and result.last == @track[@track.size - 1].minute

  Span { first: @track[0].minute, last: @track[@track.size - 1].minute }
}

pub fn Forecast.leg_count(self) -> Int {
  claim result + 1 == @track.size

  @track.size - 1
}

pub fn Forecast.leg(self, at: Int) -> Leg {
  require 0 <= at < @leg_count()

  // The leg runs from one track point's minute to the next one's.
  claim result.minutes.first == @track[at].minute and result.minutes.last == @track[at + 1].minute
  claim @minutes().holds(result.minutes)

  // What was drawn at the track's first position is at each of those two points in turn.
  claim result.slide.from.leads(@track[0].position, @track[at].position)
  claim result.slide.to.leads(@track[0].position, @track[at + 1].position)

  origin = @track[0].position
  (start, end) = (@track[at], @track[at + 1])
  Leg {
    minutes: Span { first: start.minute, last: end.minute },
    slide: Slide { from: origin.offset_to(start.position), to: origin.offset_to(end.position) },
  }
}
