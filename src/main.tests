// These tests run the real main on a simulated machine.
import server/scenarios { CommandResult, read_file, run_command, write_file }

const quiet_road = """
  sensor,km,time,speed,count
  A,1,2027-01-08 07:00,80,20
  A,1,2027-01-08 07:01,81,22
  B,2,2027-01-08 07:00,78,21
  B,2,2027-01-08 07:01,79,23
  """

fn with_tool(scene: fn()) {
  scenarios.run(main, autostart: false, files: [("quiet.csv", quiet_road)], scene)
}

test "a quiet road is reported" with scenarios {
  with_tool(() => {
    expect run_command("report quiet.csv") == CommandResult {
      stdout: """
        Traffic jams in spacetime
        K1+000 to K2+100, 2027-01-08 07:00 to 07:02
        2 sensors, with 0% of the map too far from a working one
        No jams were seen

        """,
    }
  })
}

test "bad data exits with 1, and a file that can't be read with 2" with scenarios {
  with_tool(() => {
    write_file("bad.csv", quiet_road + "\nC,3,noon,80,20")
    expect run_command("report bad.csv") == CommandResult {
      exit_code: 1,
      stderr: "jams: bad.csv: line 6: time should look like 2027-01-08 07:30\n",
    }

    expect run_command("report x")
      == CommandResult { exit_code: 2, stderr: "jams: \"x\": no such file or folder\n" }
  })
}

test "the output never replaces an input" with scenarios {
  with_tool(() => {
    expect run_command("report quiet.csv -o ./quiet.csv")
      == CommandResult { exit_code: 3, stderr: "jams: --out would overwrite quiet.csv\n" }
  })
}

test "rejected readings are reported" with scenarios {
  var readings = quiet_road + "\nD,4,2027-01-08 07:00,255,9"
  for minute in 10..30 { readings.add("\nC,3,2027-01-08 07:{minute},12,9") }
  with_tool(() => {
    write_file("stuck.csv", readings)
    expect run_command("report stuck.csv").stdout.ends_with("""
      Rejected readings
         C at K3+000: frozen 2027-01-08 07:10 to 07:30
         D at K4+000: too few readings
         D at K4+000: 1 impossible reading

      """)
  })
}

test "a mistyped year is refused, until a period is chosen" with scenarios {
  with_tool(() => {
    write_file("typo.csv", quiet_road + "\nB,2,2072-01-08 07:02,80,20")
    expect run_command("report typo.csv") == CommandResult {
      exit_code: 1,
      stderr: "jams: typo.csv: K1+000 to K2+000, 2027-01-08 07:00 to 2072-01-08 07:03, "
        + "is too much for one map: choose a part with --from and --to\n",
    }

    expect run_command("report typo.csv --to 2027-01-08T07:02") == run_command("report quiet.csv")
  })
}

test "a period has to be well formed, and have readings in it" with scenarios {
  with_tool(() => {
    expect run_command("report quiet.csv --from noon").exit_code == 2
    expect run_command("report quiet.csv --from 2027-01-08T07:02") == CommandResult {
      exit_code: 1,
      stderr: "jams: quiet.csv: the readings only cover 2027-01-08 07:00 to 07:02\n",
    }
  })
}

test "the thresholds decide what's a jam, and what it costs" with scenarios {
  // In an hour, 3,600 vehicles cover 1 km at 20 km/h, which takes each of them 3 minutes.
  var readings = "sensor,km,time,speed,count\n"
  for minute in 0..60 {
    rest =
      "2027-01-08 07:{minute.zero_pad(2)},{if minute % 2 == 0 { "19.9,59" } else { "20.1,61" }}"
    readings.add("A,1,{rest}\nB,1.95,{rest}\n")
  }

  with_tool(() => {
    write_file("slow.csv", readings)
    expect run_command("report slow.csv").stdout.contains("1 jam cost 135 vehicle-hours")
    expect run_command("report slow.csv --free 60").stdout.contains("1 jam cost 120 vehicle-hours")
    expect run_command("report slow.csv --slow 15").stdout.contains("No jams were seen")
    expect run_command("report slow.csv --slow 90").exit_code == 2
  })
}

test "a picture is printed or saved, with its names escaped" with scenarios {
  with_tool(() => {
    write_file("names.csv", "name,km\n四惠桥 <A&B>,1.5\nElsewhere,9\n")
    svg = run_command("draw quiet.csv --interchanges names.csv").stdout
    expect svg.starts_with("<svg ") and svg.contains(">四惠桥 &lt;A&amp;B&gt;<")
    expect not svg.contains("Elsewhere")
    expect run_command("draw quiet.csv --interchanges names.csv -o map.svg") == CommandResult {}
    expect read_file("map.svg") == svg
    expect run_command("draw quiet.csv -o missing/map.svg").exit_code == 3
  })
}
