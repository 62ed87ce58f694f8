# Notes

## Open questions
None.

## Rules that must always hold
1. If the storm touches my town or road, however briefly, and even between track points, that moment
   is in the timetable.
2. The storm never arrives before the printed arrival, or stays after the printed clearing.
3. I'm not warned for longer than rounding needs: each printed time is less than a minute from a
   real contact.
4. Separate visits are printed separately, unless their printed intervals touch.
5. I'm never given a clearing time if the storm is still over me when the track ends.
6. If my times after the new track's start have changed since the previous forecast, I'm told, and
   in the right direction for the visits that are compared. README.md gives the limits on pairing.
   The one exception is a place that `--tolerance` leaves out, which is only counted.
7. A mistake in a file is refused with its line. It never yields part of a timetable.
8. If I had any visit in the previous forecast, I'm never called "newly in the path".
9. A forecast compared with itself has no changes.
10. If the previous timetable had the storm over me after the new track's last minute, my changes
    always say that the track ends too soon, that I'm not reached by that minute, or that my
    clearing time isn't known. No tolerance leaves that out.
11. I'm never told that the track ends too soon to rule out a visit when the new track ends at or
    after the old one's last minute.
12. Every printed clock time, read with the heading's first date and zone, is exactly the minute
    that the same track in bare minutes would give.
13. The zones that I write or print in never change who is reached, at what instant, or what has
    changed.
14. A date or time that doesn't exist, or is out of order, is refused with its line.
15. If any of my compared times has moved by more than the tolerance, I'm told just as I would be
    without it.
16. The tolerance alters nothing above the changes.
17. If I'm told that my breaks have moved, I'm told by how much each one starts later or ends
    earlier.
18. I'm told to check the files just when the previous track doesn't include the new track's first
    minute.

## Other rules
- The outline is drawn on the map, where the storm is at the track's first minute. It isn't a shape
  around 0,0, unless the track starts there.
- The storm includes its edge, so a graze that lasts an instant is a visit.
- Nothing is assumed outside the track's minutes. A storm that's over a place when the track starts
  or ends has no known arrival or clearing there, and the timetable says so.
- The previous forecast is a second outline and track, which the user names. It's worked out again
  for today's places. In bare minutes, it has to count from the same zero. Nothing is saved.
- The parts of a full time may have any number of spaces or tabs between them, as points may.
- The years 1900 to 2999 limit only the dates that are written. A short time may run on into 3000,
  and a heading may show 1899 or 3000 in the report's zone.
- `UTC` has to be in capitals. `UTC-00:00` is a zone, and is the same as `UTC`.
- A short time that repeats the time before it would be 24 hours later, so it's refused.
- If `--zone` is given twice, only the last is read.
- If `--tolerance` is given twice, both have to be right, and the last is used.
- MINUTES may have a sign or leading zeros, as a track's minutes may. `+02` is printed as 2.
- The number of places that are left out is printed without commas.
- A previous forecast's own mistakes are reported before that of being the wrong kind.
- An outline that crosses or touches itself is refused. That's likely to be two corners in the wrong
  order, which would leave towns out without a word.
- A road is reached while any part of it is under the storm.
- Visits are listed by their printed arrival. In a tie, a place that the storm is already over comes
  first, and the rest keep the order of the places file.
- A road needs two points or more.
- Two towns, or two roads, can't have the same name, and a name can't be invisible. Names are the
  same if they differ only in unseen characters, or in how an accent or a space was typed. Capitals
  count, and so do letters of other alphabets that look alike.
- A places file with no places is refused, since its timetable would look like an all-clear.
- Of several mistakes in a file, one is reported, and it isn't always the first.
- A line ends with LF or CR LF. One with any other line break in the middle is refused, even if it's
  a comment, since an editor may show the rest as a line of its own. Those breaks are a lone CR, a
  vertical tab, a form feed, U+0085, U+2028 and U+2029.
- An outline's corners may run either way around, and a corner that repeats the next is skipped.
- Changes compare printed times: the first arrival, the last clearing, the number of visits, and the
  breaks between them. A place with no change isn't listed.
- An old visit is past if its clearing isn't marked `>=`, and is before the new track's first minute,
  or at that minute with the storm not over the place. README.md gives the two exceptions.
- A past visit isn't a change, unless it has ended early. Nor is it a change that a storm which was
  due has arrived.
- The storm is over a place when the new track starts only if its arrival is marked `<=`. So a place
  can be "now clear at minute 10" and have a visit at 10, which was rounded down.
- An old visit that lies beyond the end of the new track is never "now not reached". The report says
  that the track ends too soon to show it, unless there's a new visit left to pair it with. Then
  they're compared, since that's right for a storm that has sped up, and rule 10 still holds.
- "Now clear" needs no sign that the storm has passed, so a slow storm that hasn't arrived gets it
  too. One place may be told both "now clear" and "now not reached".
- A clearing at the new track's last minute is compared like any other.
- If a place's old visits are all past, a visit that only a longer new track shows is taken for a
  late storm.
- A control character in a name is printed as U+FFFD.
