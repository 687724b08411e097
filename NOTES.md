# Notes

README.md explains the words that are used here.

## Rules that must always hold
1. Each slow cell belongs to at most one jam, so no delay is counted twice.
2. An area that's too far from a working sensor is hatched, and no other area is.
3. A hatched area is never blamed as a bottleneck.
4. A sample journey never moves backward in distance or time.
5. What a sensor says while it's stuck never reaches the map. Nor does any other rejected reading
   give it a speed or a flow, and every rejection is reported.
6. No jam or place is ranked above one that caused more delay.
7. Road between two stopped neighbors is never shown or reported as simply free.
8. `bottlenecks` counts every jam's delay exactly once: at one place within its gap, or as not seen.
9. A day when a place wasn't watched is never counted or shown as clear.
10. A jam is never named for an interchange outside its gap that's more than `--near` meters from
    its post. Without `--near`, it's only named for one in its gap.
11. `--near` changes only names, and never a jam, place, delay or rank.
12. `sample` never changes a file that's already there.
13. Hatching never adds to a tail's travel, and never supplies the 5 minutes that make a bottleneck.

## Other rules

### Files
- Posts go up to 10,000 km, and a ring road is cut open where its posts start again.
- A time with an offset, such as `Z`, is converted to China's time.
- A repeated row counts once. Two different readings for one sensor and time, a sensor at two
  posts, and two sensors at one post are refused.
- A row with no count, a count outside 0 to 30,000, or vehicles at a speed outside 0 to 250 km/h is
  left out and reported, as often as it appears.
- `-o` refuses to overwrite an input.
- If only one of `sample`'s files is there, with the right contents, it writes the other. A folder,
  a pipe or a broken link with either name counts as other contents.

### Faults and blockages
- If several times between a sensor's readings are equally common, the shortest is its interval. A
  sensor with only one reading, or an interval of over an hour, is reported and isn't in use.
- A run of readings lasts from the start of the first until one interval after the start of the
  last. Lost rows don't end it, however many there are, and their time counts.
- A sensor is stuck during a run in which it counts nothing, gives no speed, or repeats both its
  speed and its count, for 15 minutes and 4 readings, or repeats either one for 30 minutes and 12
  readings. A reading with no speed doesn't end a run in which the speed repeats, or count as one of
  its readings.
- A sensor has changed its interval during a run in which 10 or more times between readings in a row
  are equal, and differ from its interval by over a tenth of it.
- Those two are a sensor's faults. Every reading that begins during one is rejected, and the sensor
  is used at other times. A changed interval that's wholly inside a stuck run is reported as that
  run alone.
- Error codes are looked for after the faults, so one can end a stuck run. The limit is per minute
  of the sensor's interval, and a repeated row counts once. If error codes leave nothing to map, the
  file is refused for that reason.
- A sensor is stopped during a run of zero counts, rejected or not, that lasts 3 minutes or more, if
  its kept readings that began in the 15 minutes before counted 150 vehicles or more. An error code
  that was left out doesn't end a stop.
- Stops that overlap within the map's period, at neighbors among the sensors in use, belong to one
  blockage. It's timed from the first to the last moment on the map when two of its neighbors were
  both stopped. Blockages are listed by start, then by first sensor and then by last.

### Jams
- Slow cells are connected if they share a side. A slow region that's too brief to be a jam adds no
  delay. For delay, a speed below 1 km/h counts as 1 km/h.
- A jam's cause is the gap where its head stood longest, including time when an outage widened that
  gap. If it was mostly widened, the wider gap is given. If the head never stood for 5 minutes, the
  jam is a wave. Otherwise it's a bottleneck if the head stood there for 5 minutes while none of its
  gap was hatched, and else the cause is not seen. That's the gap as it was at each moment. If no
  sensor was working on one side, it runs to the map's edge, which isn't hatching.
- A jam's length is the most road that it filled at once, without any free road between its parts.
- A tail's travel has two legs, to and from its farthest point, and each has a mean speed. Whether a
  leg is given is judged before rounding. Two kinds of 30-second step add no distance to a leg, and
  if the steps of either kind add up to a move the other way, that comes off its distance:
  - A jump goes from one branch of the jam to another. Drawing back over road that had all cleared
    in the last 5 minutes isn't a jump.
  - An unseen step adds no time either. A step is unseen if any road that it covers, ends included,
    or the 100 m upstream of that, is hatched at the step's start or end, even if it covers no
    distance. The map's edge isn't hatching.
- A tail that touches hatching or the map's edge "may have gone farther", and a worst crossing that
  runs into either is given as "at least".
- Of two jams with the same delay, the earlier is listed first, and counts as the worse.

### The map
- The map runs up to 100 m beyond the first and last sensors. Interchanges off it aren't drawn.
- A sample journey sets off at each labeled time. A car crosses hatching at the free speed, and any
  cell that has blocked road in it at that cell's speed. Hatching gets the same dotted line and "≈"
  as a blockage does.
- A map of more than a day shades groups of columns by their mean speed, but draws its hatching and
  its jams exactly.

### Places
- Places can overlap, if neither gap encloses the other. Ties between places, for a rank or for a
  wider gap's jams, go to the one whose first sensor traffic passes first.
- A place's days and typical jam take in its jams from wider gaps.
- Delays are added before they're rounded. Shares are rounded to the nearest, halves up, so they
  needn't add up to 100%. If no jam has any delay, every share is 0%.
- Only a date that the map covers some of can be watched. Whether a place's sensors are working is
  judged at the middle of each 30 s, as hatching is. Its road is blocked where the map marks it, so
  a blockage that only reaches one of its sensors doesn't count.
- The spreadsheet's lines end in LF. A name that a spreadsheet would run as a formula gets a `'`
  before it. Its warnings have the report's words, and `-o` doesn't save them.
- The calendar's shades divide the range from nothing to the worst day that it shows into equal
  steps. Its weekends are Saturday and Sunday, whatever the holidays. Beyond a year it gets wider.
