// What's said of how a jam's tail traveled.
import server/scenarios { CommandResult }
import ../testing/command { run_on }
import ../testing/sketched_readings { readings_from }

const six_oclock = "2027-01-08 06:00"

test "a tail that never moves has no travel, though hatching comes and goes" with scenarios {
  readings = readings_from(
    """
      S0,0 ????????......................??????????
      S1,1 ????????......................??????????
      S2,2 ????????!!!!!!!!!!!!!!!!!!!!!!??????????
      S3,3 ????????!!!!!!!!!!!!!!!!!!!!!!??????????
      S4,4 ????????!!!!!!!!!!!!!!!!!!!!!!??????????
      S5,5 !!!!!!!!!!!!!!!!!!!!!!!!!!!!!!!!!!!!!!!!
      S6,6 !!!!!!!!!!!!!!!!!!!!!!!!!!!!!!!!!!!!!!!!
      S7,7 ........................................
      """,
    start: six_oclock,
  )
  expected = """
    Traffic jams in spacetime
    K0+000 to K7+100, 2027-01-08 06:00 to 06:40
    8 sensors, with 23% of the map too far from a working one
    1 jam cost 449 vehicle-hours

    1. K6+350: 449 vehicle-hours
       2027-01-08 06:00 to 06:40, up to 4.8 km long
       Bottleneck near K6+350, between S6 and S7
       Tail reached K1+650 at 06:07, and may have gone farther
       Worst crossing: 4.8 km in 24 min, joining at 06:11

    """
  expect run_on("report r.csv", readings) == CommandResult { stdout: expected }
}

test "a tail's retreat leaves out the distance and time that hatching hid" with scenarios {
  readings = readings_from(
    """
      S0,0 .............................................????????????.......................
      S1,1 ........................!!!!!!!!!!...........????????????.......................
      S2,2 ....................!!!!!!!!!!!!!!!!!!!!!!...????????????.......................
      S3,3 ................!!!!!!!!!!!!!!!!!!!!!!!!!!!!!????????????.......................
      S4,4 ............!!!!!!!!!!!!!!!!!!!!!!!!!!!!!!!!!!!!!!!!!!!!!!......................
      S5,5 ........!!!!!!!!!!!!!!!!!!!!!!!!!!!!!!!!!!!!!!!!!!!!!!!!!!!!!!!!!!..............
      S6,6 ....!!!!!!!!!!!!!!!!!!!!!!!!!!!!!!!!!!!!!!!!!!!!!!!!!!!!!!!!!!!!!!!!!!!!!!......
      S7,7 ................................................................................
      """,
    start: six_oclock,
  )
  expected = """
    Traffic jams in spacetime
    K0+000 to K7+100, 2027-01-08 06:00 to 07:20
    8 sensors, with 6% of the map too far from a working one
    1 jam cost 621 vehicle-hours

    1. K6+350: 621 vehicle-hours
       2027-01-08 06:04 to 07:14, up to 5.8 km long
       Bottleneck near K6+350, between S6 and S7
       Tail ran upstream 5.4 km in 23 min, at 14.4 km/h
       Tail reached K0+650 at 06:26, and may have gone farther
       Tail drew back 4.0 km in 30 min, at 8.1 km/h
       Worst crossing: 5.7 km in 29 min, joining at 06:25

    """
  expect run_on("report r.csv", readings) == CommandResult { stdout: expected }
}

// Its tail runs upstream from K6 at 15 km/h, and then it clears everywhere at once.
const vanishing_queue = """
  S0,0 ..........................................
  S1,1 ........................!!!!!!!!!!........
  S2,2 ....................!!!!!!!!!!!!!!........
  S3,3 ................!!!!!!!!!!!!!!!!!!........
  S4,4 ............!!!!!!!!!!!!!!!!!!!!!!........
  S5,5 ........!!!!!!!!!!!!!!!!!!!!!!!!!!........
  S6,6 ....!!!!!!!!!!!!!!!!!!!!!!!!!!!!!!!.......
  S7,7 ..........................................
  """

test "a queue that clears everywhere at once isn't given a retreat" with scenarios {
  readings = readings_from(vanishing_queue, start: six_oclock)
  expected = """
    Traffic jams in spacetime
    K0+000 to K7+100, 2027-01-08 06:00 to 06:42
    8 sensors, with 0% of the map too far from a working one
    1 jam cost 299 vehicle-hours

    1. K6+350: 299 vehicle-hours
       2027-01-08 06:04 to 06:35, up to 5.8 km long
       Bottleneck near K6+350, between S6 and S7
       Tail ran upstream 5.4 km in 23 min, at 14.4 km/h
       Tail reached K0+650 at 06:26
       Worst crossing: 3.6 km in 17 min, joining at 06:17

    """
  expect run_on("report r.csv", readings) == CommandResult { stdout: expected }
}

// Its tail draws back 6 km in 6 minutes.
const racing_queue = """
  S0,0 ..................................................
  S1,1 ............................!!!!!!!!..............
  S2,2 ........................!!!!!!!!!!!!!.............
  S3,3 ....................!!!!!!!!!!!!!!!!!!............
  S4,4 ................!!!!!!!!!!!!!!!!!!!!!!!...........
  S5,5 ............!!!!!!!!!!!!!!!!!!!!!!!!!!!!..........
  S6,6 ........!!!!!!!!!!!!!!!!!!!!!!!!!!!!!!!!!.........
  S7,7 ....!!!!!!!!!!!!!!!!!!!!!!!!!!!!!!!!!!!!!!........
  S8,8 ..................................................
  """

test "a tail isn't given a speed over --free" with scenarios {
  readings = readings_from(racing_queue, start: six_oclock)
  expected = """
    Traffic jams in spacetime
    K0+000 to K8+100, 2027-01-08 06:00 to 06:50
    9 sensors, with 0% of the map too far from a working one
    1 jam cost 348 vehicle-hours

    1. K7+350: 348 vehicle-hours
       2027-01-08 06:04 to 06:42, up to 6.8 km long
       Bottleneck near K7+350, between S7 and S8
       Tail ran upstream 6.4 km in 27 min, at 14.5 km/h
       Tail reached K0+650 at 06:30
       Worst crossing: 4.2 km in 20 min, joining at 06:19

    """
  expect run_on("report r.csv --free 45", readings) == CommandResult { stdout: expected }
}

test "the picture's text has the report's lines on a tail" with scenarios {
  (sketch, free, has_retreat) =
    each((vanishing_queue, 250, false), (racing_queue, 59, false), (racing_queue, 60, true))
  arguments = "{each("report", "draw")} r.csv --interchanges i.csv --free {free}"
  output = run_on(arguments, readings_from(sketch, start: six_oclock)).stdout
  expect output.contains("Tail ran upstream") and output.contains("Tail drew back") == has_retreat
}
