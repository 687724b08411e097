# Reviews

## 2027-01-08, at 80c9569

One bug, of speed. No answer that I saw breaks SPEC.md, README.md or NOTES.md, and nothing panicked.

### Bug: a long file with many faults takes minutes, even to map one morning

The input is a year of 30-second readings from 12 sensors on 5.5 km, which README.md says fits on
one map. Six of them only refresh their values every 15 minutes, so they're frozen over and over.
Run this as `python3 year.py 365 6 > year.csv`:

    import datetime as d, sys
    days, held = int(sys.argv[1]), int(sys.argv[2])
    print("sensor,km,time,speed,count")
    for i in range(days * 2880):
        t = d.datetime(2027, 1, 1) + d.timedelta(seconds=30 * i)
        for s in range(12):
            k = i // 30 if s < held else i
            print(f"S{s},{s / 2},{t},{70 + k % 7},{20 + k % 5}")

Then run `jams report year.csv --from 2027-03-01T06:00 --to 2027-03-01T10:00`.

- **Right:** seconds. With no faults (`365 0`), a file of the same size takes 8 s, and README.md
  gives 25 to 45 s for the largest map. Rejecting stuck sensors is the program's ordinary work.
- **Seen:** 156 s. Twice the days take four times as long: 10 s for 91 days, and 37 s for 182.
  Milder faults do it too. With the 12 sensors each counting nothing for a dozen spells of 17 minutes
  a night, that morning took 65 s, and the whole year about 80 s in each of the three commands.

### For the owner to decide

Each follows the rules as they're written, but could mislead or hurt a user. The worst is first.

1. **Should a sensor that sends no rows hide a blockage?** On a busy road, K1.5, K2 and K2.5 count
   nothing for 12 minutes, and that's listed as a blockage. If K2's link went down 25 minutes
   earlier, the report says only "No jams were seen", with 0% hatched, no blockage and no rejection.
   K2 is still "in use", so the other two aren't neighbors. README.md's limits don't list this.
2. **Should 10-minute readings get the warning?** One wave, 15 minutes long, runs at 15 km/h through
   sensors 1 km apart. With 1-minute readings it's one jam of 374 vehicle-hours, with no cause seen.
   With 10-minute readings it's three jams of 59 in all, and two have a false "Bottleneck near".
   Of 54 such waves on uneven roads, 40 got a false bottleneck. None did at 5 minutes or less,
   though 5-minute readings halved that first wave's delay.
3. **Should a change of interval be noticed if the times wobble?** Sensors go from 5-minute to
   1-minute readings for the peak, and each time is 0 or 1 s late at random. A jam of 327
   vehicle-hours comes out as 72, with no warning. With exact times, the change is reported.
4. **Should `sample` overwrite a readings.csv that's already there?** It does so without a word, and
   that's a likely name for the user's own data. NOTES.md says so, but README.md doesn't.
5. **Should a crossing that begins at hatching or the map's edge be "at least"?** A queue that takes
   29 minutes over 7.4 km reads "Worst crossing: 1.7 km in 7 min" once its upstream sensors are lost.
   Only the tail's line warns, with "may have gone farther".
6. **Should `--near` reach across hatching?** This bears on the open question in NOTES.md. Sensors
   are at K0, 0.5, 1, 4 and 4.5, and a jam is at K0+650. With `--near 5000`, an interchange at K2.4
   is passed over as hatched, and the jam is named for one at K4.2, twice as far and beyond it.
7. **Should a day be clear if a second rush hour wasn't watched?** A place jams at 07:00 on one day
   and at 17:00 on the next. Three more days have no readings from 15:00 to 20:00. All three count
   as clear, which gives "2 of 5 watched, occasional".
8. **Should a speed of exactly 0 be believed while vehicles are counted?** One sensor on a free road
   sends 0 km/h with 50 vehicles a minute, for 29 minutes. That's a bottleneck of 37 vehicle-hours.
   Likewise, 14 counts of 255 raise a jam from 341 vehicle-hours to 417.
9. **Should `--from` and `--to` limit the list of rejections?** The bug's report on one morning has
   210,000 lines, since it lists the whole year's faults.
10. **Should a long jam's times have dates?** One of four days says "Tail reached K0+850 at 02:08".

### What else was tried

- 800 random roads of 1 to 5 days, in both directions, with outages, frozen sensors and 3,279 jams.
  A separate model agreed on the places, their names and their sums. It agreed on every jam's name
  but 8, and it knows nothing of hatching, which all 8 maps allowed. `--near` changed nothing else
  in a report, and every picture was valid XML.
- Planted queues, with sensors 0.5 to 2 km apart and 1- or 5-minute readings. Each was one jam. The
  tail's speed was within 10% going upstream, and at worst 23% low in a fast retreat.
- The edges of `--near`, `--reach`, `--slow` and the period, a road down to K0, the years 0 and 9999,
  and odd numbers, times and names, with markup, formulas and control characters.
- Rows repeated and shuffled, a byte-order mark, CRLF, GBK, a file cut short, a pipe, a full disk, and
  `-o` onto an input by a symbolic or a hard link.
- 34 days of 200 sensors on 100 km, with `--near 5000`: 32 to 41 s for each command.
