// The names that jams and places get from the interchanges, with and without --near.
import server/scenarios { CommandResult, run_command }
import ../testing/command { run_on, with_files }
import ../testing/sketched_readings { readings_from }
import ../testing/sketched_weeks { from_monday }

// The figures below are for this traffic, down to how it wavers.
fn morning(sketch: Str, minutes: Int = 2) -> Text {
  readings_from(
    sketch,
    minutes: minutes,
    free_kmh: 84,
    vehicles: 60,
    waver: (line, step) => ((step + line) % 3, (2 * step + line) % 5),
  )
}

const one_queue = """
  A,0   ...............
  B,0.6 ...%%%%%%%%....
  C,1.2 ...%%%%%%%%....
  D,1.8 ...............
  E,2.4 ...............
  """

const two_queues = """
  A,0   ...............
  B,0.6 ...%%%%%%%%....
  C,1.2 ...%%%%%%%%....
  D,1.8 ...............
  E,2.4 ...............
  F,3   ...............
  G,3.6 ....%%%%%%.....
  H,4.2 ...............
  """

test "--near names a jam for the nearest interchange, unless one is in its gap" with scenarios {
  (near, names) =
    each((1000, "石门桥,K0+500\n望海桥,K1+900"), (300, "石门桥,K1+150\n望海桥,K1+800"))
  expected = """
    Traffic jams in spacetime
    K0+000 to K2+500, 2027-01-08 07:00 to 07:30
    5 sensors, with 0% of the map too far from a working one
    1 jam cost 26 vehicle-hours

    1. 望海桥: 26 vehicle-hours
       2027-01-08 07:06 to 07:21, up to 1.0 km long
       Bottleneck near K1+350, between C and D
       Tail reached K0+450 at 07:08
       Worst crossing: 1.0 km in 3 min, joining at 07:15

    """
  expect run_on("report r.csv --interchanges i.csv --near {near}", morning(one_queue), names)
    == CommandResult { stdout: expected }
}

test "an interchange is near at exactly --near meters, and not at one more" with scenarios {
  names = "石门桥,K0+850\n望海桥,K4+251"
  readings = morning("{two_queues}\nI,4.8 ...............")
  expected = """
    Traffic jams in spacetime
    K0+000 to K4+900, 2027-01-08 07:00 to 07:30
    9 sensors, with 0% of the map too far from a working one
    2 jams cost 31 vehicle-hours

    1. 石门桥: 26 vehicle-hours
       2027-01-08 07:06 to 07:21, up to 1.0 km long
       Bottleneck near K1+350, between C and D
       Tail reached K0+450 at 07:08
       Worst crossing: 1.0 km in 3 min, joining at 07:15

    2. K3+750: 5.0 vehicle-hours
       2027-01-08 07:08 to 07:19, up to 0.4 km long
       Bottleneck near K3+750, between G and H
       Tail reached K3+450 at 07:10
       Worst crossing: 0.4 km in 50 s, joining at 07:13

    """
  expect run_on("report r.csv --interchanges i.csv --near 500", readings, names)
    == CommandResult { stdout: expected }
}

test "of two interchanges that are as near, the one that traffic passes first wins" with scenarios {
  names = "石门桥,K10+450\n望海桥,K11+650"
  readings = morning("""
    A,12.4 ...............
    B,11.8 ...%%%%%%%%....
    C,11.2 ...%%%%%%%%....
    D,10.6 ...............
    E,10   ...............
    """)
  expected = """
    Traffic jams in spacetime
    K12+400 to K9+900, 2027-01-08 07:00 to 07:30
    5 sensors, with 0% of the map too far from a working one
    1 jam cost 26 vehicle-hours

    1. 望海桥: 26 vehicle-hours
       2027-01-08 07:06 to 07:21, up to 1.0 km long
       Bottleneck near K11+050, between C and D
       Tail reached K11+950 at 07:08
       Worst crossing: 1.0 km in 3 min, joining at 07:15

    """
  expect run_on(
    "report r.csv --interchanges i.csv --direction decreasing --near 600",
    readings,
    names,
  ) == CommandResult { stdout: expected }
}

test "--near names a wave, but not a cause that wasn't seen" with scenarios {
  names = "石门桥,K2+100\n望海桥,K4+700"
  readings = morning(
    """
      A,0   ...............%%%%...........
      B,0.6 .............%%%%.............
      C,1.2 ..........%%%%................
      D,1.8 ........%%%%..................
      E,2.4 .....%%%%.....................
      F,3   ..............................
      G,3.6 ..............................
      H,4.2 ..............................
      I,4.8 ....................%%%%%%%%..
      """,
    minutes: 1,
  )
  expected = """
    Traffic jams in spacetime
    K0+000 to K4+900, 2027-01-08 07:00 to 07:30
    9 sensors, with 0% of the map too far from a working one
    2 jams cost 18 vehicle-hours

    1. Wave from 石门桥: 15 vehicle-hours
       2027-01-08 07:05 to 07:18, up to 0.9 km long
       Began near K2+550, between E and F
       Tail ran upstream 2.3 km in 10 min, at 14.5 km/h
       Tail reached K0+050 at 07:15, and may have gone farther
       Worst crossing: 0.7 km in 90 s, joining at 07:10

    2. Cause not seen: 3.3 vehicle-hours
       2027-01-08 07:20 to 07:27, up to 0.3 km long
       No working sensor close enough beyond K4+850
       Tail reached K4+650 at 07:21
       Worst crossing: at least 0.3 km and 43 s, joining at 07:22

    """
  expect run_on("report r.csv --interchanges i.csv --near 800", readings, names)
    == CommandResult { stdout: expected }
}

test "two places that get the same name stay two places" with scenarios {
  readings = morning("""
    A,0   ......................
    B,0.6 ..%%%%%%%.............
    C,1.2 ..%%%%%%%.............
    D,1.8 .............%%%%%%...
    E,2.4 ......................
    F,3   ......................
    """)
  expected = """
    Traffic jams in spacetime
    K0+000 to K3+100, 2027-01-08 07:00 to 07:44
    6 sensors, with 0% of the map too far from a working one
    2 jams cost 27 vehicle-hours

    1. 望海桥: 22 vehicle-hours, 81% of the delay
       1 jam between C and D
       Days jammed: 1 of 1 watched, too few to tell
       Typical jam: from 07:04, for 13 min
       Worst day: 2027-01-08, 22 vehicle-hours

    2. 望海桥: 5.0 vehicle-hours, 19% of the delay
       1 jam between D and E
       Days jammed: 1 of 1 watched, too few to tell
       Typical jam: from 07:26, for 11 min
       Worst day: 2027-01-08, 5.0 vehicle-hours

    """
  expect run_on("bottlenecks r.csv --interchanges i.csv --near 700", readings, "望海桥,K2+000")
    == CommandResult { stdout: expected }
}

test "the spreadsheet has a nearby name, but none from beyond the last sensor" with scenarios {
  expected = """
    \u{feff}rank,place,upstream,downstream,kind,jams,vehicle_hours,2027-01-08
    1,石门桥,C,D,too few to tell,1,26.1,26.1
    2,K3+750,G,H,too few to tell,1,5.0,5.0

    """
  command = "bottlenecks r.csv --interchanges i.csv --near 1000 --format csv"
  expect run_on(command, morning(two_queues), "石门桥,K1+900\n望海桥,K4+350")
    == CommandResult { stdout: expected }
}

test "--near is whole meters from 0 to 5000" with scenarios {
  command = each("draw", "report", "bottlenecks")
  near = each("0", "5000", "5001", "-1", "1.5", "1e3", "1km", "")
  names = "石门桥,K0+500\n望海桥,K1+900"
  outcome = run_on("{command} r.csv --interchanges i.csv --near={near}", morning(one_queue), names)
  if near is "0" | "5000" {
    expect outcome.exit_code == 0 and outcome.stderr == ""
  } else {
    expect outcome.exit_code == 2 and outcome.stdout == "" and outcome.stderr.contains("--near")
  }
}

test "--near changes a name in every output, and nothing else" with scenarios {
  (command, label) = each(
    ("report", "1. K1+350:"),
    ("draw", ">K1+350<"),
    ("bottlenecks", "1. K1+350:"),
    ("bottlenecks --format csv", ",K1+350,"),
    ("bottlenecks --format svg", ">K1+350<"),
  )

  with_files(morning(two_queues), "望海桥,1.9", () => {
    named = "{command} r.csv --interchanges i.csv"
    plain = run_command(named).stdout
    expect plain.contains(label)
    expect run_command("{named} --near 0") == CommandResult { stdout: plain }
    expect run_command("{named} --near 550")
      == CommandResult { stdout: plain.replace(label, label.replace("K1+350", "望海桥")) }
    expect run_command("{command} r.csv --near 5000") == run_command("{command} r.csv")
  })
}

test "a place has the name that's near its own jam, and not that of a worse one from a wider gap"
    with scenarios {
  with_files(from_monday(sketched_weeks.outages), "Behind,1.5\nAhead,3", () => {
    arguments = "r.csv --interchanges i.csv --near 400"
    expect run_command("report {arguments}").stdout.contains("1. Ahead: 43 vehicle-hours")
    expect run_command("bottlenecks {arguments}").stdout.contains("1. Behind: 71 vehicle-hours")
  })
}
