// Which road a jam is blamed on, and when its cause isn't seen.
import server/scenarios { CommandResult }
import ../testing/command { run_on }
import ../testing/sketched_readings { header, readings_from }

test "the place that's reported is in the gap that's blamed" with scenarios {
  var readings = header
  for minute in 0..10 {
    for (sensor, speed) in [("A,1", 20), ("B,2", 38), ("C,2.6", 80)] {
      readings.add("{sensor},2027-01-08 07:0{minute},{speed},50\n")
    }
  }

  text =
    run_on("report r.csv --interchanges i.csv", readings, "In the queue,1.95\nMerge,2.4").stdout
  expect text.contains("1. Merge: ") and text.contains("near K2+000, between B and C")
}

test "five lost rows don't turn a passing wave into a bottleneck" with scenarios {
  readings = readings_from(
    """
      S2,2 ????????????????????................................!!!!!!!!
      S4,4 ????????????????????........................!!!!!!!!........
      S6,6 ????????????????????................!!!?????................
      S8,8 ????????????????????........!!!!!!!!........................
      """,
    start: "2027-01-08 06:00",
  )
  expected = """
    Traffic jams in spacetime
    K2+000 to K8+100, 2027-01-08 06:20 to 07:00
    4 sensors, with 3% of the map too far from a working one
    2 jams cost 94 vehicle-hours

    Cause not seen: 94 vehicle-hours, 100% of the delay, in 2 jams

    """
  expect run_on("bottlenecks r.csv", readings) == CommandResult { stdout: expected }
}

test "five lost rows don't hide a lasting bottleneck" with scenarios {
  readings = readings_from(
    """
      S0,0 .............................................
      S2,2 .....!!!!!!!!!!!!!!!!!!!!!!!!!!!!!!!!!!!.....
      S4,4 ....................?????....................
      S6,6 .............................................
      """,
    start: "2027-01-08 06:00",
  )
  expected = """
    Traffic jams in spacetime
    K0+000 to K6+100, 2027-01-08 06:00 to 06:45
    4 sensors, with 3% of the map too far from a working one
    1 jam cost 73 vehicle-hours

    1. K2+750: 73 vehicle-hours
       2027-01-08 06:03 to 06:41, up to 1.8 km long
       Bottleneck near K2+750, between S2 and S4
       Tail ran upstream 1.4 km in 6 min, at 15.3 km/h
       Tail reached K1+250 at 06:09
       Worst crossing: at least 1.8 km and 5 min, joining at 06:18

    """
  expect run_on("report r.csv", readings) == CommandResult { stdout: expected }
}

test "a meter of --reach decides whether a cause is seen, and changes nothing else about its jam"
    with scenarios {
  (reach, hatched, name, cause) = each(
    (1149, 7, "Cause not seen", "No working sensor close enough beyond K11+050"),
    (1150, 0, "金河桥", "Bottleneck near K11+050, between B and C"),
  )
  sketch = """
    A,10   ..............................
    B,10.5 .....@@@@@@@@@@@@@@@@@@@@.....
    C,12.9 ..............................
    """
  expected = """
    Traffic jams in spacetime
    K10+000 to K13+000, 2027-01-08 07:00 to 07:30
    3 sensors, with {hatched}% of the map too far from a working one
    1 jam cost 24 vehicle-hours

    1. {name}: 24 vehicle-hours
       2027-01-08 07:04 to 07:24, up to 0.7 km long
       {cause}
       Tail reached K10+450 at 07:06
       Worst crossing: 0.7 km in 2 min, joining at 07:06

    """
  command = "report r.csv --interchanges i.csv --slow 30 --reach {reach}"
  expect run_on(command, readings_from(sketch, vehicles: 50), "金河桥,11")
    == CommandResult { stdout: expected }
}

test "a wave that comes from beyond the last sensor began out of sight" with scenarios {
  sketch = """
    S0,0 ...................!!!!!......
    S1,1 ...............!!!!!..........
    S2,2 ...........!!!!!..............
    S3,3 .......!!!!!..................
    S4,4 ...!!!!!......................
    """
  expected = """
    Traffic jams in spacetime
    K0+000 to K4+100, 2027-01-08 07:00 to 07:30
    5 sensors, with 0% of the map too far from a working one
    1 jam cost 42 vehicle-hours

    1. Cause not seen: 42 vehicle-hours
       2027-01-08 07:03 to 07:23, up to 1.2 km long
       A moving jam that began out of sight
       Tail ran upstream 4.0 km in 16 min, at 15.0 km/h
       Tail reached K0+050 at 07:19, and may have gone farther
       Worst crossing: 0.7 km in 2 min, joining at 07:16

    """
  expect run_on("report r.csv", readings_from(sketch)) == CommandResult { stdout: expected }
}
