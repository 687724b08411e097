# Notes

## Open questions
- SPEC.md gives no file format. The program reads CSV, for one carriageway at a time.
- Is a sensor that sticks for an hour rejected for the whole day? Here it's rejected only while
  it's stuck.
- A count of zero may be an empty road, a dead sensor or a total standstill. Here it says nothing
  about speed, so a road that's blocked outright is hatched, and its delay isn't counted.

## Rules that must always hold
1. Each slow cell belongs to at most one jam, so no delay is counted twice.
2. An area that's too far from a working sensor is hatched, and no other area is.
3. A hatched area is never blamed as a bottleneck.
4. A sample journey never moves backward in distance or time.
5. What a sensor says while it's stuck never reaches the map.
6. No jam is ranked above one that caused more delay.

## Other rules
- A cell is 100 m by 30 s. A map of over 100 million cells is refused, since that's usually a
  mistyped date. Posts go up to 10,000 km, and a ring road is cut open where its posts start again.
- A time with an offset, such as `Z`, is converted to China's time.
- A repeated row counts once. Two different readings for one sensor and time, a sensor at two
  posts, and two sensors at one post are refused.
- A row with no count, a count outside 0 to 30,000, or vehicles at a speed outside 0 to 250 km/h is
  left out and reported.
- A sensor's interval is the commonest gap between its readings, or the shortest of those that tie.
  If it has only one reading, or that gap is over an hour, it's reported and not used.
- A sensor is stuck if it counts nothing, or repeats both its speed and its count, for 15 minutes
  and 4 readings, or repeats either one for 30 minutes and 12 readings. The time runs from the start
  of the first to the end of the last, including any lost rows. A reading with no speed doesn't end
  a run of one speed, or count toward it, but it does end a run where a speed and a count repeat.
- A sensor is working from a minute before a kept reading that has a speed until a minute after it.
- Slow cells are connected if they share a side, so hatching cuts a jam in two. A region that lasts
  under 5 minutes isn't a jam, and its delay isn't counted.
- For delay, a speed below 1 km/h counts as 1 km/h.
- A jam has one cause, even if two queues merged: the gap between sensors where its head stood
  longest. If the head never stood for 5 minutes, the jam is a wave, traced to where it began.
- A tail's speeds are means, to and from its farthest point. Distance that it gained by merging with
  another queue isn't counted.
- A sample journey sets off at each labeled time. A car crosses hatching at the free speed, where
  its line is dotted, and a sample journey's time is then marked "≈".
- A map of more than a day shades groups of columns by their mean speed. Its hatching and its jams
  stay exact.
- Interchanges beyond the first and last sensors aren't drawn.
- `-o` refuses to overwrite an input. `sample` replaces readings.csv and interchanges.csv in its
  folder.
