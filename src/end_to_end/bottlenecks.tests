// The places that `bottlenecks` ranks, and the days that it gives them.
import server/scenarios { CommandResult, run_command, write_file }
import ../testing/command { run_on, with_files }
import ../testing/sketched_readings { readings_from }
import ../testing/sketched_roads { faulty_road, quiet_road }
import ../testing/sketched_weeks { from_monday }

test "a daily queue is ranked above a crash" with scenarios {
  expected = """
    Traffic jams in spacetime
    K0+000 to K3+300, 2027-01-04 07:00 to 2027-01-08 07:50
    5 sensors, with 96% of the map too far from a working one
    6 jams cost 215 vehicle-hours

    1. 望海桥: 140 vehicle-hours, 65% of the delay
       5 jams between D and E
       Days jammed: 4 of 5 watched, recurring
       Typical jam: from 07:11, for 17 min
       Worst day: 2027-01-08, 38 vehicle-hours

    2. K1+050: 75 vehicle-hours, 35% of the delay
       1 jam between B and C
       Days jammed: 1 of 5 watched, one-off
       Typical jam: from 07:11, for 28 min
       Worst day: 2027-01-06, 75 vehicle-hours

    """
  readings = from_monday(sketched_weeks.queue_and_crash)
  expect run_on("bottlenecks r.csv --interchanges i.csv", readings, "望海桥,2.9")
    == CommandResult { stdout: expected }
}

test "an outage widens a gap or hides a cause, and its days aren't watched" with scenarios {
  expected = """
    Traffic jams in spacetime
    K0+000 to K4+100, 2027-01-04 07:00 to 2027-01-09 07:40
    6 sensors, with 98% of the map too far from a working one
    4 jams cost 109 vehicle-hours

    1. Jinhe, north: 71 vehicle-hours, 65% of the delay
       2 jams between C and D, including 1 from a wider gap
       Days jammed: 2 of 4 watched, recurring
       Typical jam: from 07:11, for 17 min
       Worst day: 2027-01-05, 43 vehicle-hours

    2. K2+550: 1.7 vehicle-hours, 2% of the delay
       1 jam between D and E
       Days jammed: 1 of 3 watched, one-off
       Typical jam: from 07:17, for 6 min
       Worst day: 2027-01-06, 1.7 vehicle-hours

    Cause not seen: 36 vehicle-hours, 33% of the delay, in 1 jam

    """
  readings = from_monday(sketched_weeks.outages)
  expect run_on("bottlenecks r.csv --interchanges i.csv", readings, `"Jinhe, north",2`)
    == CommandResult { stdout: expected }
}

test "places that tie are ranked as traffic passes them" with scenarios {
  expected = """
    Traffic jams in spacetime
    K3+200 to K0+000, 2027-01-04 07:00 to 2027-01-08 07:35
    5 sensors, with 97% of the map too far from a working one
    4 jams cost 19 vehicle-hours

    1. K2+250: 9.6 vehicle-hours, 50% of the delay
       2 jams between B and C
       Days jammed: 2 of 5 watched, occasional
       Typical jam: from 07:11, for 12 min
       Worst day: 2027-01-05, 4.8 vehicle-hours

    2. K0+650: 9.6 vehicle-hours, 50% of the delay
       2 jams between D and E
       Days jammed: 2 of 4 watched, recurring
       Typical jam: from 07:11, for 12 min
       Worst day: 2027-01-04, 4.8 vehicle-hours

    """
  readings = from_monday(sketched_weeks.twins)
  expect run_on("bottlenecks r.csv --direction decreasing", readings)
    == CommandResult { stdout: expected }
}

test "a wave counts at its place, and a jam on the date when it began" with scenarios {
  expected = """
    Traffic jams in spacetime
    K0+000 to K3+300, 2027-01-04 23:30 to 2027-01-05 00:12
    5 sensors, with 0% of the map too far from a working one
    2 jams cost 43 vehicle-hours

    1. K2+550: 43 vehicle-hours, 100% of the delay
       2 jams between D and E
       Days jammed: 1 of 1 watched, too few to tell
       Typical jam: from 23:54, for 13 min
       Worst day: 2027-01-04, 43 vehicle-hours

    """
  readings = from_monday(sketched_weeks.wave_and_midnight, minutes: 1, start: "23:30")
  expect run_on("bottlenecks r.csv", readings) == CommandResult { stdout: expected }
}

test "a day isn't watched if its road was blocked, or the map ends too soon" with scenarios {
  expected = """
    Traffic jams in spacetime
    K0+000 to K1+700, 2027-01-04 07:00 to 2027-01-08 07:10
    3 sensors, with 97% of the map too far from a working one
    1 jam cost 7.0 vehicle-hours

    Road blocked or sensors down, so delay may be missing
       B at K0+800 to C at K1+600: 2027-01-05 07:35 to 07:45

    1. K0+950: 7.0 vehicle-hours, 100% of the delay
       1 jam between B and C
       Days jammed: 1 of 3 watched, one-off
       Typical jam: from 07:06, for 17 min
       Worst day: 2027-01-04, 7.0 vehicle-hours

    """
  readings = from_monday(sketched_weeks.closure)
  expect run_on("bottlenecks r.csv --to 2027-01-08T07:10", readings)
    == CommandResult { stdout: expected }
}

test "bottlenecks fails as report does, and has its words around the ranking" with scenarios {
  with_files(readings_from(quiet_road), () => {
    write_file("faults.csv", readings_from(faulty_road))
    write_file("bad.csv", readings_from(quiet_road) + "C,3,noon,80,20")
    for arguments in [
      "r.csv",
      "faults.csv --title Faults --reach 100",
      "bad.csv",
      "missing.csv",
      "r.csv -o r.csv",
      "r.csv -o missing/out",
      "r.csv --from 2027-01-08T07:02",
    ] {
      expect run_command("bottlenecks {arguments}") == run_command("report {arguments}")
    }

    expect run_command("bottlenecks r.csv --slow 90").exit_code == 2
  })
}

test "only bottlenecks takes a format, and only one that it knows" with scenarios {
  with_files(from_monday(sketched_weeks.quiet), () => {
    expect run_command("bottlenecks r.csv --format text") == run_command("bottlenecks r.csv")
    outcome = run_command(
      each(
        "bottlenecks r.csv --format xlsx",
        "report r.csv --format text",
        "draw r.csv --format svg",
      )
    )
    expect outcome.exit_code == 2 and outcome.stdout == "" and outcome.stderr.contains("--format")
  })
}

test "the calendar is printed with its title" with scenarios {
  readings = from_monday(sketched_weeks.closure)
  outcome = run_on("bottlenecks r.csv --format svg --title Q&A", readings)
  expect outcome.exit_code == 0 and outcome.stderr == "" and outcome.stdout.starts_with("<svg ")
  expect outcome.stdout.contains(">Q&amp;A</text>") and outcome.stdout.contains(">one-off</text>")
}
