// These tests run the real main on a simulated machine.
import server/scenarios { CommandResult, read_file, read_file_bytes, run_command, write_file }

const quiet_road = """
  sensor,km,time,speed,count
  A,1,2027-01-08 07:00,80,20
  A,1,2027-01-08 07:01,81,22
  B,2,2027-01-08 07:00,78,21
  B,2,2027-01-08 07:01,79,23
  """

fn with_tool(scene: fn()) {
  scenarios.run(main, autostart: false, files: [("quiet.csv", quiet_road)], scene)
}

test "a quiet road is reported" with scenarios {
  with_tool(() => {
    expect run_command("report quiet.csv") == CommandResult {
      stdout: """
        Traffic jams in spacetime
        K1+000 to K2+100, 2027-01-08 07:00 to 07:02
        2 sensors, with 0% of the map too far from a working one
        No jams were seen

        """,
    }
  })
}

test "bad data exits with 1, and a file that can't be read with 2" with scenarios {
  with_tool(() => {
    write_file("bad.csv", quiet_road + "\nC,3,noon,80,20")
    expect run_command("report bad.csv") == CommandResult {
      exit_code: 1,
      stderr: "jams: bad.csv: line 6: time should look like 2027-01-08 07:30\n",
    }

    expect run_command("report x")
      == CommandResult { exit_code: 2, stderr: "jams: \"x\": no such file or folder\n" }
  })
}

test "the output never replaces an input" with scenarios {
  with_tool(() => {
    expect run_command("report quiet.csv -o ./quiet.csv")
      == CommandResult { exit_code: 3, stderr: "jams: --out would overwrite quiet.csv\n" }
  })
}

test "the thresholds decide what's a jam, and what it costs" with scenarios {
  // In an hour, 3,600 vehicles cover 1 km at 20 km/h, which takes each of them 3 minutes.
  var readings = "sensor,km,time,speed,count\n"
  for minute in 0..60 {
    rest =
      "2027-01-08 07:{minute.zero_pad(2)},{if minute % 2 == 0 { "19.9,59" } else { "20.1,61" }}"
    readings.add("A,1,{rest}\nB,1.95,{rest}\n")
  }

  with_tool(() => {
    write_file("slow.csv", readings)
    expect run_command("report slow.csv").stdout.contains("1 jam cost 135 vehicle-hours")
    expect run_command("report slow.csv --free 60").stdout.contains("1 jam cost 120 vehicle-hours")
    expect run_command("report slow.csv --slow 15").stdout.contains("No jams were seen")
    expect run_command("report slow.csv --slow 90").exit_code == 2
  })
}

test "a picture is printed or saved, with its names escaped" with scenarios {
  with_tool(() => {
    write_file("names.csv", "name,km\n四惠桥 <A&B>,1.5\nElsewhere,9\n")
    svg = run_command("draw quiet.csv --interchanges names.csv").stdout
    expect svg.starts_with("<svg ") and svg.contains(">四惠桥 &lt;A&amp;B&gt;<")
    expect not svg.contains("Elsewhere")
    expect run_command("draw quiet.csv --interchanges names.csv -o map.svg") == CommandResult {}
    expect read_file("map.svg") == svg
    expect run_command("draw quiet.csv -o missing/map.svg").exit_code == 3
  })
}

const own_readings = """
  sensor,km,time,speed,count
  S0,0,2027-01-08 06:00,80,40
  S1,1,2027-01-08 06:00,80,40
  S0,0,2027-01-08 06:01,81,41
  S1,1,2027-01-08 06:01,81,41
  S0,0,2027-01-08 06:02,82,42
  S1,1,2027-01-08 06:02,82,42
  S0,0,2027-01-08 06:03,80,43
  S1,1,2027-01-08 06:03,80,43

  """

test "sample leaves the user's own readings alone" with scenarios {
  with_tool(() => {
    write_file("data/readings.csv", own_readings)
    outcome = run_command("sample data")
    expect outcome.exit_code == 3 and outcome.stdout == ""
    expect outcome.stderr.contains("readings.csv")
    expect run_command("report data/readings.csv") == CommandResult {
      stdout: """
        Traffic jams in spacetime
        K0+000 to K1+100, 2027-01-08 06:00 to 06:04
        2 sensors, with 0% of the map too far from a working one
        No jams were seen

        """,
    }
  })
}

type Found = nothing | same | empty | longer | one_byte_off | not_utf8

fn Found.contents(self, own: [u8]) -> List<u8>? {
  match self {
    :nothing => none
    :same => copy own
    :empty => []
    :longer => concat([own, "\n"])
    :one_byte_off => concat([own[..own.size - 1], "0"])
    :not_utf8 => [0xcd, 0xfb]
  }
}

test "sample changes no file, and writes none if one is in its way" with scenarios {
  files: List<(Text, Text, Found)> = [
    ("data/readings.csv", sample.readings_csv(), each(Found.all)),
    ("data/interchanges.csv", sample.interchanges_csv(), each(Found.all)),
  ]
  is_refused = files.any(((_, _, found)) => found is not :nothing | :same)
  with_tool(() => {
    for (name, own, found) in files {
      if found.contents(own) is some(contents) { write_file(name, contents) }
    }

    outcome = run_command("sample data")
    expect outcome.exit_code == if is_refused { 3 } else { 0 }
    expect outcome.stdout == ""
    for (name, own, found) in files {
      expect outcome.stderr.contains(name) == (found is not :nothing | :same)
      expect read_file_bytes(name) == (if is_refused { found } else { Found.same }).contents(own)
    }
  })
}

test "two runs of sample in one folder can overlap" with scenarios {
  with_tool(() => scenarios.check_concurrent("sample data", "sample data"))
}
