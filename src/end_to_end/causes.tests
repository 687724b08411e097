// Which road a jam is blamed on, and when its cause isn't seen.
import server/scenarios { CommandResult }
import ../testing/command { run_on }
import ../testing/sketched_readings { header, readings_from }

test "the place that's reported is in the gap that's blamed" with scenarios {
  var readings = header
  for minute in 0..10 {
    for (sensor, speed) in [("A,1", 20), ("B,2", 38), ("C,2.6", 80)] {
      readings.add("{sensor},2027-01-08 07:0{minute},{speed},50\n")
    }
  }

  text =
    run_on("report r.csv --interchanges i.csv", readings, "In the queue,1.95\nMerge,2.4").stdout
  expect text.contains("1. Merge: ") and text.contains("near K2+000, between B and C")
}

test "five lost rows don't turn a passing wave into a bottleneck" with scenarios {
  readings = readings_from(
    """
      S2,2 ????????????????????................................!!!!!!!!
      S4,4 ????????????????????........................!!!!!!!!........
      S6,6 ????????????????????................!!!?????................
      S8,8 ????????????????????........!!!!!!!!........................
      """,
    start: "2027-01-08 06:00",
  )
  expected = """
    Traffic jams in spacetime
    K2+000 to K8+100, 2027-01-08 06:20 to 07:00
    4 sensors, with 3% of the map too far from a working one
    2 jams cost 94 vehicle-hours

    Cause not seen: 94 vehicle-hours, 100% of the delay, in 2 jams

    """
  expect run_on("bottlenecks r.csv", readings) == CommandResult { stdout: expected }
}

test "five lost rows don't hide a lasting bottleneck" with scenarios {
  readings = readings_from(
    """
      S0,0 .............................................
      S2,2 .....!!!!!!!!!!!!!!!!!!!!!!!!!!!!!!!!!!!.....
      S4,4 ....................?????....................
      S6,6 .............................................
      """,
    start: "2027-01-08 06:00",
  )
  expected = """
    Traffic jams in spacetime
    K0+000 to K6+100, 2027-01-08 06:00 to 06:45
    4 sensors, with 3% of the map too far from a working one
    1 jam cost 73 vehicle-hours

    1. K2+750: 73 vehicle-hours
       2027-01-08 06:03 to 06:41, up to 1.8 km long
       Bottleneck near K2+750, between S2 and S4
       Tail ran upstream 1.4 km in 6 min, at 15.3 km/h
       Tail reached K1+250 at 06:09
       Worst crossing: at least 1.8 km and 5 min, joining at 06:18

    """
  expect run_on("report r.csv", readings) == CommandResult { stdout: expected }
}
