# Notes

## Rules that must always hold
1. Each slow cell belongs to at most one jam, so no delay is counted twice.
2. An area that's too far from a working sensor is hatched, and no other area is.
3. A hatched area is never blamed as a bottleneck.
4. A sample journey never moves backward in distance or time.
5. What a sensor says while it's stuck never reaches the map. Nor does any other rejected reading
   give it a speed or a flow, and every rejection is reported.
6. No jam or place is ranked above one that caused more delay.
7. Road between two stopped neighbors is never shown or reported as simply free.
8. `bottlenecks` counts every jam's delay exactly once: at one place within its gap, or as not seen.
9. A day when a place wasn't watched is never counted or shown as clear.
10. A jam is never named for an interchange outside its gap that's more than `--near` meters from
    its post. Without `--near`, it's only named for one in its gap.
11. `--near` changes only names, and never a jam, place, delay or rank.
12. `sample` never changes a file that's already there.
13. Hatching never adds to a tail's travel, and never supplies the 5 minutes that make a bottleneck.

## Other rules
- A cell is 100 m by 30 s. A map of over 100 million cells is refused, since that's usually a
  mistyped date. Posts go up to 10,000 km, and a ring road is cut open where its posts start again.
- A time with an offset, such as `Z`, is converted to China's time.
- A repeated row counts once. Two different readings for one sensor and time, a sensor at two
  posts, and two sensors at one post are refused.
- A row with no count, a count outside 0 to 30,000, or vehicles at a speed outside 0 to 250 km/h is
  left out and reported, as often as it appears.
- A sensor's interval is the commonest gap between its readings, or the shortest of those that tie.
  If it has only one reading, or that gap is over an hour, it's reported and not used.
- A sensor is stuck if it counts nothing, gives no speed, or repeats both its speed and its count,
  for 15 minutes and 4 readings, or repeats either one for 30 minutes and 12 readings. The time runs
  from the start of the first to the end of the last, including any lost rows. A reading with no
  speed doesn't end a run in which the speed repeats, or count as one of its readings. Lost rows
  don't end a run, however many there are. The sensor is rejected only while it's faulty.
- A sensor has changed its interval if 10 or more gaps in a row are equal, and differ from its
  interval by over a tenth of it. That fault is timed as a stuck run is, from the first gap's start
  until one interval after the last gap's end.
- Every reading that begins during a fault is rejected. A changed interval that's wholly inside a
  stuck run is reported as that run alone.
- After every other rejection, a reading that counts over 500 vehicles per minute of its sensor's
  interval is left out, and reported among its impossible readings. A repeat of it counts once.
  If that leaves nothing to map, the file is refused for that reason. Like a lost row, such a count
  doesn't end a stop. It does end a stuck run, since those are found first.
- A sensor is stopped during a run of zero counts, rejected or not, that lasts 3 minutes or more,
  timed as a stuck run is, if its kept readings that began in the 15 minutes before counted 150
  vehicles or more. Stops that overlap within the map's period, at neighbors among the sensors in
  use, belong to one blockage.
- A blockage is timed from the first to the last moment on the map when two of its neighbors were
  both stopped. Blockages are listed by start, then by first sensor and then by last.
- A sensor is working from a minute before a kept reading that has a speed until a minute after it.
- Slow cells are connected if they share a side, so hatching cuts a jam in two. A region that lasts
  under 5 minutes isn't a jam, and its delay isn't counted.
- For delay, a speed below 1 km/h counts as 1 km/h.
- A jam's cause is the gap between neighboring working sensors where its head stood longest,
  including time when an outage widened that gap. If it was mostly widened, the wider gap is given.
  If the head never stood for 5 minutes, the jam is a wave, traced to where it began.
- A bottleneck also needs a head that stood at that place for 5 minutes while none of its gap was
  hatched, or else the cause is not seen. That's the gap as it was at each moment, widened or not.
  If no sensor was working on one side, it runs to the map's edge, which isn't hatching.
- A jam's length is the most road that it filled at once, without any free road between its parts.
- A tail's speeds are means, to and from its farthest point. Distance that it gained by a jump from
  one branch of the jam to another isn't counted, unless it drew back over road that had all cleared
  in the last 5 minutes.
- A 30-second step of a tail is unseen if any road that it covers, ends included, or the 100 m
  upstream of that, is hatched at the step's start or end, even if it covers no distance. The map's
  edge isn't hatching. An unseen step adds neither distance nor time to a tail's travel. If a leg's
  unseen steps add up to a move the other way, that comes off its distance, as it does for jumps.
- "Tail ran upstream" or "Tail drew back" is left out if its seen steps take under 5 minutes, or its
  speed is over `--free`, both judged before rounding.
- A tail that touches hatching or the map's edge "may have gone farther", and a worst crossing that
  runs into either is given as "at least". Delay is only counted where it was seen.
- A sample journey sets off at each labeled time. A car crosses hatching at the free speed, where
  its line is dotted, and a sample journey's time is then marked "≈". The same dots and mark go with
  any cell that has road between two stopped neighbors, though the car keeps that cell's speed.
- A map of more than a day shades groups of columns by their mean speed. Its hatching and its jams
  stay exact.
- Interchanges off the map aren't drawn. It runs up to 100 m beyond the first and last sensors.
- For `--near`, an interchange is on hatched road if its own cell is hatched at the moment where the
  jam's cause is marked. Hatching at other times, or between it and the jam, doesn't rule it out.
- For `--near`, the first and last sensors are those of the file, working or not, and an interchange
  at the post of either counts. Of two interchanges at one post, the one that's listed first wins.
- Places can overlap, if neither gap encloses the other. Ties between places, for a rank or for a
  wider gap's jams, go to the one whose first sensor traffic passes first.
- Of two jams with the same delay, the worse is the one that `report` lists first, which is the
  earlier. A place's days and typical jam take in its jams from wider gaps, but its name doesn't.
- Delays are added before they're rounded. Shares are rounded to the nearest, halves up, so they
  needn't add up to 100%. If no jam has any delay, every share is 0%.
- Only a date that the map covers some of can be watched. Whether a place's sensors are working is
  judged at the middle of each 30 s, as hatching is. Its road is blocked where the picture marks it,
  so a blockage that only reaches one of its sensors doesn't count.
- The CSV's lines end in LF. A name that a spreadsheet would run as a formula gets a `'` before it.
  The warnings are worded as in the report, and go to standard error even with `-o`.
- The calendar's shades divide the range from nothing to the worst day that it shows into equal
  steps. Its weekends are Saturday and Sunday, whatever the holidays. Beyond a year it gets wider.
- In every command, time grows in step with the file, and faults no more than about double it.
- `-o` refuses to overwrite an input.
- If only one of `sample`'s files is there, with the right contents, it writes the other. A folder,
  a pipe or a broken link with either name counts as other contents.
