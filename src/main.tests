// The command's files, exit codes and thresholds. end_to_end/ tests its other subjects, and
// testing/ has the helpers that make inputs and run it.
import server/scenarios { CommandResult, read_file, run_command }
import ./testing/command { run_on, with_files }
import ./testing/sketched_readings { header, readings_from }
import ./testing/sketched_roads { quiet_road }

test "a quiet road is reported" with scenarios {
  expect run_on("report r.csv", readings_from(quiet_road)) == CommandResult {
    stdout: """
      Traffic jams in spacetime
      K1+000 to K2+100, 2027-01-08 07:00 to 07:02
      2 sensors, with 0% of the map too far from a working one
      No jams were seen

      """,
  }
}

test "rows may be shuffled or repeated, and spell their posts and times in several ways"
    with scenarios {
  readings = header + """
    B,K13+100,2027-01-07T23:32:00Z,79,23
    A,12.35,2027-01-08 07:31,81,22
    B,13.1,2027-01-08T07:30:00+08:00,78,21
    A,K12+350,2027-01-08T07:30,80,20
    A,12.35,2027-01-07T23:31Z,81,22
    B,13.1,2027-01-08 07:31:00,77,24
    A,12.35,2027-01-08 07:32,255,20
    """
  expected = """
    Traffic jams in spacetime
    K12+300 to K13+200, 2027-01-08 07:30 to 07:33
    2 sensors, with 0% of the map too far from a working one
    No jams were seen

    Rejected readings
       A at K12+350: 1 impossible reading

    """
  expect run_on("report r.csv", readings) == CommandResult { stdout: expected }
}

test "two different readings for one sensor and time are refused" with scenarios {
  outcome = run_on("draw r.csv", readings_from(quiet_road) + "B,2,2027-01-08 07:01,60,23")
  expect outcome == CommandResult {
    exit_code: 1,
    stderr: "jams: r.csv: B has two different readings for 2027-01-08 07:01\n",
  }
}

test "bad data exits with 1, and a file that can't be read with 2" with scenarios {
  with_files(readings_from(quiet_road) + "C,3,noon,80,20", () => {
    expect run_command("report r.csv") == CommandResult {
      exit_code: 1,
      stderr: "jams: r.csv: line 6: time should look like 2027-01-08 07:30\n",
    }

    expect run_command("report x")
      == CommandResult { exit_code: 2, stderr: "jams: \"x\": no such file or folder\n" }
  })
}

test "the output never replaces an input" with scenarios {
  expect run_on("report r.csv -o ./r.csv", readings_from(quiet_road))
    == CommandResult { exit_code: 3, stderr: "jams: --out would overwrite r.csv\n" }
}

test "the output never replaces the interchanges" with scenarios {
  with_files(readings_from(quiet_road), "金河桥,11", () => {
    expect run_command("draw r.csv --interchanges i.csv -o i.csv")
      == CommandResult { exit_code: 3, stderr: "jams: --out would overwrite i.csv\n" }
    expect read_file("i.csv") == "name,km\n金河桥,11\n"
  })
}

test "a picture is printed or saved, with its names escaped" with scenarios {
  with_files(readings_from(quiet_road), "四惠桥 <A&B>,1.5\nElsewhere,9", () => {
    svg = run_command("draw r.csv --interchanges i.csv").stdout
    expect svg.starts_with("<svg ") and svg.contains(">四惠桥 &lt;A&amp;B&gt;<")
    expect not svg.contains("Elsewhere")
    expect run_command("draw r.csv --interchanges i.csv -o map.svg") == CommandResult {}
    expect read_file("map.svg") == svg
    expect run_command("draw r.csv -o missing/map.svg").exit_code == 3
  })
}

test "the thresholds decide what's a jam, and what it costs" with scenarios {
  // In an hour, 3,600 vehicles cover 1 km at 20 km/h, which takes each of them 3 minutes.
  var readings = header
  for minute in 0..60 {
    rest =
      "2027-01-08 07:{minute.zero_pad(2)},{if minute % 2 == 0 { "19.9,59" } else { "20.1,61" }}"
    readings.add("A,1,{rest}\nB,1.95,{rest}\n")
  }

  with_files(readings, () => {
    expect run_command("report r.csv").stdout.contains("1 jam cost 135 vehicle-hours")
    expect run_command("report r.csv --free 60").stdout.contains("1 jam cost 120 vehicle-hours")
    expect run_command("report r.csv --slow 15").stdout.contains("No jams were seen")
    expect run_command("report r.csv --slow 90").exit_code == 2
  })
}
