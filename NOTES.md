# Notes

## Open questions
- SPEC.md gives no file format. The program reads CSV, for one carriageway at a time.
- Is a sensor that sticks for an hour rejected for the whole day? Here it's rejected only while
  it's stuck.
- A count of zero may be an empty road, a dead sensor or a total standstill. Here it says nothing
  about speed, so a road that's blocked outright is hatched, and its delay isn't counted.

## Rules that must always hold
1. Each slow cell belongs to at most one jam, so no delay is counted twice.
2. An area that's too far from a working sensor is hatched, and no other area is.
3. A hatched area is never blamed as a bottleneck.
4. A sample journey never moves backward in distance or time.
5. What a sensor says while it's stuck never reaches the map.
6. No jam is ranked above one that caused more delay.
