# Reviews

## 2027-01-08, at 80c9569

One bug, of speed. No answer that I saw breaks SPEC.md, README.md or NOTES.md, and nothing panicked.

### Bug: a long file with many faults takes minutes, even to map one morning

The input is a year of 30-second readings from 12 sensors on 5.5 km, which README.md says fits on
one map. Six of them only refresh their values every 15 minutes, so they're frozen over and over.
Run this as `python3 year.py 365 6 > year.csv`:

    import datetime as d, sys
    days, held = int(sys.argv[1]), int(sys.argv[2])
    print("sensor,km,time,speed,count")
    for i in range(days * 2880):
        t = d.datetime(2027, 1, 1) + d.timedelta(seconds=30 * i)
        for s in range(12):
            k = i // 30 if s < held else i
            print(f"S{s},{s / 2},{t},{70 + k % 7},{20 + k % 5}")

Then run `jams report year.csv --from 2027-03-01T06:00 --to 2027-03-01T10:00`.

- **Right:** seconds. With no faults (`365 0`), a file of the same size takes 8 s, and README.md
  gives 25 to 45 s for the largest map. Rejecting stuck sensors is the program's ordinary work.
- **Seen:** 156 s. Twice the days take four times as long: 10 s for 91 days, and 37 s for 182.
  Milder faults do it too. With the 12 sensors each counting nothing for a dozen spells of 17 minutes
  a night, that morning took 65 s, and the whole year about 80 s in each of the three commands.

### For the owner to decide

Each follows the rules as they're written, but could mislead or hurt a user. The worst is first.

1. **Should a sensor that sends no rows hide a blockage?** On a busy road, K1.5, K2 and K2.5 count
   nothing for 12 minutes, and that's listed as a blockage. If K2's link went down 25 minutes
   earlier, the report says only "No jams were seen", with 0% hatched, no blockage and no rejection.
   K2 is still "in use", so the other two aren't neighbors. README.md's limits don't list this.
2. **Should 10-minute readings get the warning?** One wave, 15 minutes long, runs at 15 km/h through
   sensors 1 km apart. With 1-minute readings it's one jam of 374 vehicle-hours, with no cause seen.
   With 10-minute readings it's three jams of 59 in all, and two have a false "Bottleneck near".
   Of 54 such waves on uneven roads, 40 got a false bottleneck. None did at 5 minutes or less,
   though 5-minute readings halved that first wave's delay.
3. **Should a change of interval be noticed if the times wobble?** Sensors go from 5-minute to
   1-minute readings for the peak, and each time is 0 or 1 s late at random. A jam of 327
   vehicle-hours comes out as 72, with no warning. With exact times, the change is reported.
4. **Should `sample` overwrite a readings.csv that's already there?** It does so without a word, and
   that's a likely name for the user's own data. NOTES.md says so, but README.md doesn't.
5. **Should a crossing that begins at hatching or the map's edge be "at least"?** A queue that takes
   29 minutes over 7.4 km reads "Worst crossing: 1.7 km in 7 min" once its upstream sensors are lost.
   Only the tail's line warns, with "may have gone farther".
6. **Should `--near` reach across hatching?** This bears on the open question in NOTES.md. Sensors
   are at K0, 0.5, 1, 4 and 4.5, and a jam is at K0+650. With `--near 5000`, an interchange at K2.4
   is passed over as hatched, and the jam is named for one at K4.2, twice as far and beyond it.
7. **Should a day be clear if a second rush hour wasn't watched?** A place jams at 07:00 on one day
   and at 17:00 on the next. Three more days have no readings from 15:00 to 20:00. All three count
   as clear, which gives "2 of 5 watched, occasional".
8. **Should a speed of exactly 0 be believed while vehicles are counted?** One sensor on a free road
   sends 0 km/h with 50 vehicles a minute, for 29 minutes. That's a bottleneck of 37 vehicle-hours.
   Likewise, 14 counts of 255 raise a jam from 341 vehicle-hours to 417.
9. **Should `--from` and `--to` limit the list of rejections?** The bug's report on one morning has
   210,000 lines, since it lists the whole year's faults.
10. **Should a long jam's times have dates?** One of four days says "Tail reached K0+850 at 02:08".

### What else was tried

- 800 random roads of 1 to 5 days, in both directions, with outages, frozen sensors and 3,279 jams.
  A separate model agreed on the places, their names and their sums. It agreed on every jam's name
  but 8, and it knows nothing of hatching, which all 8 maps allowed. `--near` changed nothing else
  in a report, and every picture was valid XML.
- Planted queues, with sensors 0.5 to 2 km apart and 1- or 5-minute readings. Each was one jam. The
  tail's speed was within 10% going upstream, and at worst 23% low in a fast retreat.
- The edges of `--near`, `--reach`, `--slow` and the period, a road down to K0, the years 0 and 9999,
  and odd numbers, times and names, with markup, formulas and control characters.
- Rows repeated and shuffled, a byte-order mark, CRLF, GBK, a file cut short, a pipe, a full disk, and
  `-o` onto an input by a symbolic or a hard link.
- 34 days of 200 sensors on 100 km, with `--near 5000`: 32 to 41 s for each command.

## 2027-01-08, a second look, at 7779a85

Two bugs, both where a sensor loses a few rows. Nothing panicked. The code hasn't changed since the
review above, so its bug and questions still stand.

This makes the inputs, as in `python3 road.py queue lost > road.csv`. Then run `jams report road.csv`.
With `all` in place of `lost`, it gives the same traffic with no rows lost.

    import sys
    case, rows = sys.argv[1:]
    print("sensor,km,time,speed,count")
    for m in range(120):
        for km in range(0, 11, 1 if case == "queue" else 2):
            if case == "queue": slow, lost = 2 <= km <= 8, km <= 4 and not 3 <= m < 115
            if case == "wave": slow, lost = 0 <= m - 60 + 4 * km < 8, km == 6 and 39 <= m < 44
            if case == "crawl": slow, lost = km <= 8 and 52 - 4 * km <= m < 92 - 8 * km, False
            if not (lost and rows == "lost"):
                time = f"2027-01-08 {6 + m // 60:02}:{m % 60:02}"
                print(f"S{km},{km},{time},{(10 if slow else 80) + m % 3},{40 + m % 4}")

### Bug 1: hatching that comes or goes is measured as the tail's travel

The input is `queue lost`. A queue stands over K2 to K8 for the whole file, and its tail never moves.
The sensors at K0 to K4 send no rows for the first 3 minutes and the last 5.

- **Right:** no travel, as with `queue all`. No sensor ever sees the queue grow or clear. NOTES.md
  counts a jump back only "over road that had all cleared", and this road was only hatched.
- **Seen:** "Tail ran upstream 2.4 km in 2 min, at 72.0 km/h" and "Tail drew back 2.4 km in 4 min,
  at 36.0 km/h". The only caveat is "may have gone farther", which `queue all` has too.
- **On the sample,** drop the rows of S01 to S14 from 08:50 on. The worst jam then "drew back 4.3 km
  in 45 min, at 5.8 km/h", which looks believable. With every row, its tail goes on upstream until
  09:08, and draws back 0.5 km in all.

### Bug 2: five lost rows turn a passing wave into a bottleneck

The input is `wave lost`. A wave, 8 minutes long, comes from beyond K10 and runs down to K0 at
exactly 15 km/h. The sensors are 2 km apart, and the one at K6 loses its rows from 06:39 to 06:43.

- **Right:** "Cause not seen", as with `wave all`. Every reading fits a head that never stops, and
  NOTES.md makes a jam a wave unless its head stood for 5 minutes. It does count time in a widened
  gap, but here the head was moving then too.
- **Seen:** the worst jam is "Bottleneck near K4+750, between S4 and S6", just below the hatching.
  `bottlenecks` ranks that place first, with 55% of the delay. No warning or rejection is listed.
- **How often:** on uneven roads, with one sensor losing 5 rows as the wave's head passed, 2 of 200
  waves at 15 km/h got a false bottleneck, 11 at 12 km/h and 29 at 10 km/h. With no rows lost,
  none did.

### For the owner to decide

Each follows the rules as they're written, but could mislead a user. The worst is first.

1. **Should README.md say that delay comes out low, and lowest for the worst crashes?** I compared it
   with a separate traffic model's own delay, defined in the same way, with sensors 0.3 to 1.9 km
   apart. The median was 73% of the truth with 1-minute readings, and 60% with 5-minute ones. For
   crashes that let only 30 to 120 vehicles an hour past, it was 31%, and 84 of 100 had no blockage
   to warn of it. One queue of 749 vehicle-hours came out as 334 to 646 with sensors 2 km apart,
   depending on where they stood. So the sensors' places can change a rank.
2. **Should one vehicle end a blockage?** Three neighbors count nothing from 06:40 to 08:10, which is
   listed. If one vehicle, such as an ambulance, passes them at 07:00, the blockage ends at 07:00. The
   other 69 minutes are listed only as rejected readings, with no hatching and "No jams were seen".
   With 20-minute readings, that closure isn't a blockage at all.
3. **Should a strip of hatching take a queue's delay from its bottleneck?** Without the sample's S14,
   the road near K11.4 is hatched all morning. Wanghai falls from 2,168 vehicle-hours to 1,252, and
   the rest of its queue is "Cause not seen". README.md's limits on places don't list this. Likewise,
   3 minutes with no rows from any sensor split that jam into the two worst, of 1,682 and 463.
4. **Should a head that moves slowly count as standing?** In `crawl all`, a jam begins beyond K8, and
   its head moves upstream at a steady 7.5 km/h. It's "Bottleneck near K6+750, between S6 and S8",
   though the head takes just as long over each later gap.
5. **Should a long map still show its speeds?** On a month's map, the blue lines of the tails cover
   nearly all of each jam's shading, and on a year's they merge into a blue block. On both, every
   sample journey sets off at midnight, so none meets a rush hour.
6. **Should a tail get a speed from a minute's travel or less?** A queue that clears at every sensor
   at once gave "Tail drew back 1.9 km in 30 s, at 228.0 km/h".

### What else was tried

- 400 bottlenecks in that traffic model, with 1-, 2- and 5-minute readings. In 370, the worst jam was
  a bottleneck in the right gap. The other 30 all cost under 65 vehicle-hours.
- 500 more, with full closures, near closures, lost rows, or a cause beyond the last sensor. Five had
  a false bottleneck. Two of those were closures with no rows lost, where the stopped sensors were
  hatched, and the blame fell 2 km upstream.
- 1,000 small random roads, with intervals of 1 s to just over an hour mixed on one road, sensors
  from 1 m apart, and extreme options. None panicked. Each report was the same, apart from its posts,
  when the road was mirrored with `--direction decreasing`, and each CSV row's days added up.
- Misnamed, repeated and extra columns, `NaN`, `NULL`, stray quotes, two files joined end to end, and
  the program's own outputs as input. Each was read or refused.
- Maps of a morning, a month and a year, and a month's calendar, viewed in Chromium.
