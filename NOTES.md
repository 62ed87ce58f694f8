# Notes

## Open questions
None.

## Rules that must always hold
1. If the storm touches my town or road, however briefly, and even between track points, that moment
   is within a printed visit. It never comes before the printed arrival, or stays after the printed
   clearing.
2. I'm not warned for longer than rounding needs. Each printed time is less than a minute from a
   real contact, and separate visits are printed separately unless their printed intervals touch.
3. I'm never given a clearing time if the storm is still over me when the track ends.
4. A mistake in a file, such as a date or time that doesn't exist or is out of order, is refused
   with its line. It never yields part of a timetable.
5. If my times after the new track's start have changed since the previous forecast, I'm told, and
   in the right direction for the visits that are compared. README.md gives the limits on pairing.
   The one exception is a place that `--tolerance` leaves out, which is only counted.
6. A tolerance does nothing but leave places out of the changes. If any of my compared times has
   moved by more than it, I'm told just as I would be without it.
7. If I'm told that my breaks have moved, I'm told by how much each one starts later or ends
   earlier.
8. If I had any visit in the previous forecast, I'm never called "newly in the path".
9. A forecast compared with itself has no changes.
10. If the previous timetable had the storm over me after the new track's last minute, my changes
    always say that the track ends too soon, that I'm not reached by that minute, or that my
    clearing time isn't known. No tolerance leaves that out. But I'm never told that the track ends
    too soon to rule out a visit when it ends at or after the old one's last minute.
11. I'm told to check the files just when the previous track doesn't include the new track's first
    minute.
12. The zones that I write or print in never change who is reached, at what instant, or what has
    changed. Every printed clock time, read with the heading's first date and zone, is exactly the
    minute that the same track in bare minutes would give.

## Other rules

### The files
- A line ends with LF or CR LF. One with any other line break in the middle is refused, even if it's
  a comment, since an editor may show the rest as a line of its own. Those breaks are a lone CR, a
  vertical tab, a form feed, U+0085, U+2028 and U+2029.
- A places file with no places is refused, since its timetable would look like an all-clear.
- Two towns, or two roads, can't have the same name, and a name can't be invisible. Names are the
  same if they differ only in unseen characters, or in how an accent or a space was typed. Capitals
  count, and so do letters of other alphabets that look alike.
- An outline's corners may run either way around, and a corner that repeats the next is skipped.
- Of several mistakes in a file, one is reported, and it isn't always the first. A previous
  forecast's own mistakes are reported before that of being the wrong kind.

### Clock times
- The parts of a full time may have any number of spaces or tabs between them, as points may.
- The years 1900 to 2999 limit only the dates that are written. A short time may run on into 3000,
  and a heading may show 1899 or 3000 in the report's zone.
- `UTC` has to be in capitals. `UTC-00:00` is a zone, and is the same as `UTC`.
- A short time that repeats the time before it would be 24 hours later, so it's refused.

### The options
- If `--zone` is given twice, only the last is read.
- If `--tolerance` is given twice, both have to be right, and the last is used.
- MINUTES may have a sign or leading zeros, as a track's minutes may. `+02` is printed as 2.

### The report
- Visits are listed by their printed arrival. In a tie, a place that the storm is already over comes
  first, and the rest keep the order of the places file.
- A control character in a name is printed as U+FFFD.
- The number of places that are left out is printed without commas.

### The changes
- An old visit is past if its clearing isn't marked `>=`, and is before the new track's first
  minute, or at that minute with the storm not over the place. README.md gives the two exceptions.
- It isn't a change that a storm which was due has arrived.
- The storm is over a place when the new track starts only if its arrival is marked `<=`. So a place
  can be "now clear at minute 10" and have a visit at 10, which was rounded down.
- One place may be told both "now clear" and "now not reached".
