// What's said of readings that can't be trusted.
import server/scenarios { CommandResult }
import ../testing/command { run_on }
import ../testing/sketched_readings { readings_from }

test "rejected readings are reported" with scenarios {
  sketch = """
    A,1 ..
    B,2 ..
    C,3 ??????????FFFFFFFFFFFFFFFFFFFF
    """
  readings = readings_from(sketch) + "D,4,2027-01-08 07:00,255,9"
  expect run_on("report r.csv", readings).stdout.ends_with("""
    Rejected readings
       C at K3+000: frozen 2027-01-08 07:10 to 07:30
       D at K4+000: too few readings
       D at K4+000: 1 impossible reading

    """)
}

test "each way of being stuck is reported, once it has lasted long enough" with scenarios {
  sketch = """
    A,1   ........................................
    B,1.4 .....FFFFFFFFFFFFFFF....................
    C,1.8 .....SSSSSSSSSSSSSSSSSSSSSSSSSSSSSS.....
    D,2.2 .....CCCCCCCCCCCCCCCCCCCCCCCCCCCCCC.....
    E,2.6 ...................._______________.....
    F,3   .....ffffffffffffff.....................
    """
  expected = """
    G4 northbound
    K1+000 to K3+100, 2027-01-08 07:00 to 07:40
    6 sensors, with 0% of the map too far from a working one
    No jams were seen

    Rejected readings
       B at K1+400: frozen 2027-01-08 07:05 to 07:20
       C at K1+800: speed stuck 2027-01-08 07:05 to 07:35
       D at K2+200: count stuck 2027-01-08 07:05 to 07:35
       E at K2+600: gave no speed 2027-01-08 07:20 to 07:35

    """
  expect run_on("report r.csv --title 'G4 northbound'", readings_from(sketch))
    == CommandResult { stdout: expected }
}

test "ten shorter gaps are a changed interval, and five aren't" with scenarios {
  readings = readings_from("""
    A,1   .----.----.----.----.----.----...........----.----.----.----.----.----.----.----.----.----
    B,1.6 .----.----.----.----.----.----......----.----.----.----.----.----.----.----.----.----.----
    """)
  expected = """
    Traffic jams in spacetime
    K1+000 to K1+700, 2027-01-08 07:00 to 08:30
    2 sensors, with 0% of the map too far from a working one
    No jams were seen

    Rejected readings
       A at K1+000: changed interval 2027-01-08 07:30 to 07:45

    """
  expect run_on("report r.csv", readings) == CommandResult { stdout: expected }
}

test "ten longer gaps are a changed interval, and nine aren't" with scenarios {
  readings = readings_from("""
    A,1   ...........-.-.-.-.-.-.-.-.-.-...............
    B,2.5 ...........-.-.-.-.-.-.-.-.-.................
    """)
  expected = """
    Traffic jams in spacetime
    K1+000 to K2+600, 2027-01-08 07:00 to 07:45
    2 sensors, with 14% of the map too far from a working one
    No jams were seen

    Rejected readings
       A at K1+000: changed interval 2027-01-08 07:10 to 07:31

    """
  expect run_on("report r.csv", readings) == CommandResult { stdout: expected }
}

test "a count of over 500 a minute is left out, and adds no delay" with scenarios {
  sketch = """
    A,1   %%%%%%%%%%?%%%%%%%%%
    B,1.6 %%%%%%%%%%%%%%%%%%%%
    C,2.2 ....?...............
    D,2.8 ....?...............
    """
  readings = readings_from(sketch, vehicles: 50, waver: (_, step) => (step % 5, step % 3)) + """
    A,1,2027-01-08 07:10,18,9999
    C,2.2,2027-01-08 07:04,84,501
    D,2.8,2027-01-08 07:04,84,500
    """
  expected = """
    Traffic jams in spacetime
    K1+000 to K2+900, 2027-01-08 07:00 to 07:20
    4 sensors, with 0% of the map too far from a working one
    1 jam cost 27 vehicle-hours

    1. K1+750: 27 vehicle-hours
       2027-01-08 07:00 to 07:20, up to 0.8 km long
       Bottleneck near K1+750, between B and C
       Tail reached K1+050 at 07:00, and may have gone farther
       Worst crossing: 0.8 km in 2 min, joining at 07:00

    Rejected readings
       A at K1+000: 1 impossible reading
       C at K2+200: 1 impossible reading

    """
  expect run_on("report r.csv", readings) == CommandResult { stdout: expected }
}

test "a file whose every count is left out is refused for that reason" with scenarios {
  expect run_on("report r.csv", readings_from("A,1 ..\nB,2 ..", vehicles: 2000)) == CommandResult {
    exit_code: 1,
    stderr: "jams: r.csv: every usable sensor counts over 500 vehicles a minute\n",
  }
}

test "readings of 15 minutes get a warning, and readings of 10 don't" with scenarios {
  (steps, warning) = each(
    (".--.--.--.--", "\nReadings over 10 minutes long can hide delay and show false bottlenecks"),
    (".-.-.-.-.-.-", ""),
  )
  readings = readings_from("A,1 .-.-.-.-.-.-\nB,1.6 {steps}", minutes: 5)
  expected = """
    Traffic jams in spacetime
    K1+000 to K1+700, 2027-01-08 07:00 to 08:00
    2 sensors, with 0% of the map too far from a working one{warning}
    No jams were seen

    """
  expect run_on("report r.csv", readings) == CommandResult { stdout: expected }
}
