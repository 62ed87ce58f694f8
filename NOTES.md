# Notes

## Open questions
SPEC.md is silent on these. Each has the answer that the program gives today.

- **Where is the outline drawn?** On the map, where the storm is at the track's first minute. It
  isn't a shape around 0,0, unless the track starts there.
- **Does grazing count?** Yes. The storm includes its edge, so a touch that lasts an instant is a
  visit.
- **What happens outside the track's minutes?** Nothing is assumed. A storm that's over a place when
  the track starts or ends has no known arrival or clearing there, and the timetable says so.
- **What is "the previous forecast"?** A second outline and track, which the user names. It's worked
  out again for today's places, and has to count its minutes from the same zero. Nothing is saved.
- **May an outline cross or touch itself?** No. That's likely to be two corners in the wrong order,
  which would leave towns out without a word, so it's refused.

## Rules that must always hold
1. If the storm touches my town or road, however briefly, and even between track points, that moment
   is in the timetable.
2. The storm never arrives before the printed arrival, or stays after the printed clearing.
3. I'm not warned for longer than rounding needs: each printed time is less than a minute from a
   real contact.
4. Separate visits are printed separately, unless their printed intervals touch.
5. I'm never given a clearing time if the storm is still over me when the track ends.
6. If my times have changed since the previous forecast, I'm told, and in the right direction.
7. A mistake in a file is refused with its line. It never yields part of a timetable.
