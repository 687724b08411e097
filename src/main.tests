// These tests run the real main on a simulated machine.
import server/scenarios { CommandResult, read_file, read_file_bytes, run_command, write_file }
import ./grid { Cell }
import ./testing/random_roads { Station }
import ./testing/svg_reader

const quiet_road = """
  sensor,km,time,speed,count
  A,1,2027-01-08 07:00,80,20
  A,1,2027-01-08 07:01,81,22
  B,2,2027-01-08 07:00,78,21
  B,2,2027-01-08 07:01,79,23
  """

fn with_tool(scene: fn()) {
  scenarios.run(main, autostart: false, files: [("quiet.csv", quiet_road)], scene)
}

test "a quiet road is reported" with scenarios {
  with_tool(() => {
    expect run_command("report quiet.csv") == CommandResult {
      stdout: """
        Traffic jams in spacetime
        K1+000 to K2+100, 2027-01-08 07:00 to 07:02
        2 sensors, with 0% of the map too far from a working one
        No jams were seen

        """,
    }
  })
}

test "bad data exits with 1, and a file that can't be read with 2" with scenarios {
  with_tool(() => {
    write_file("bad.csv", quiet_road + "\nC,3,noon,80,20")
    expect run_command("report bad.csv") == CommandResult {
      exit_code: 1,
      stderr: "jams: bad.csv: line 6: time should look like 2027-01-08 07:30\n",
    }

    expect run_command("report x")
      == CommandResult { exit_code: 2, stderr: "jams: \"x\": no such file or folder\n" }
  })
}

test "the output never replaces an input" with scenarios {
  with_tool(() => {
    expect run_command("report quiet.csv -o ./quiet.csv")
      == CommandResult { exit_code: 3, stderr: "jams: --out would overwrite quiet.csv\n" }
  })
}

test "a mistyped year is refused, until a period is chosen" with scenarios {
  with_tool(() => {
    write_file("typo.csv", quiet_road + "\nB,2,2072-01-08 07:02,80,20")
    expect run_command("report typo.csv") == CommandResult {
      exit_code: 1,
      stderr: "jams: typo.csv: K1+000 to K2+000, 2027-01-08 07:00 to 2072-01-08 07:03, "
        + "is too much for one map: choose a part with --from and --to\n",
    }

    expect run_command("report typo.csv --to 2027-01-08T07:02") == run_command("report quiet.csv")
  })
}

test "a period has to be well formed, and have readings in it" with scenarios {
  with_tool(() => {
    expect run_command("report quiet.csv --from noon").exit_code == 2
    expect run_command("report quiet.csv --from 2027-01-08T07:02") == CommandResult {
      exit_code: 1,
      stderr: "jams: quiet.csv: the readings only cover 2027-01-08 07:00 to 07:02\n",
    }
  })
}

test "the thresholds decide what's a jam, and what it costs" with scenarios {
  // In an hour, 3,600 vehicles cover 1 km at 20 km/h, which takes each of them 3 minutes.
  var readings = "sensor,km,time,speed,count\n"
  for minute in 0..60 {
    rest =
      "2027-01-08 07:{minute.zero_pad(2)},{if minute % 2 == 0 { "19.9,59" } else { "20.1,61" }}"
    readings.add("A,1,{rest}\nB,1.95,{rest}\n")
  }

  with_tool(() => {
    write_file("slow.csv", readings)
    expect run_command("report slow.csv").stdout.contains("1 jam cost 135 vehicle-hours")
    expect run_command("report slow.csv --free 60").stdout.contains("1 jam cost 120 vehicle-hours")
    expect run_command("report slow.csv --slow 15").stdout.contains("No jams were seen")
    expect run_command("report slow.csv --slow 90").exit_code == 2
  })
}

test "a picture is printed or saved, with its names escaped" with scenarios {
  with_tool(() => {
    write_file("names.csv", "name,km\n四惠桥 <A&B>,1.5\nElsewhere,9\n")
    svg = run_command("draw quiet.csv --interchanges names.csv").stdout
    expect svg.starts_with("<svg ") and svg.contains(">四惠桥 &lt;A&amp;B&gt;<")
    expect not svg.contains("Elsewhere")
    expect run_command("draw quiet.csv --interchanges names.csv -o map.svg") == CommandResult {}
    expect read_file("map.svg") == svg
    expect run_command("draw quiet.csv -o missing/map.svg").exit_code == 3
  })
}

// Traffic enters the road at K10, whichever way the posts run.
fn csv_of(stations: [Station], direction: Direction) -> Text {
  var text = "sensor,km,time,speed,count\n"
  for station in stations {
    post = 10_000 + if direction is :increasing { station.position } else { -station.position }
    sensor = station.sensor()
    for reading in sensor.readings {
      time = "2027-01-08 07:{(reading.time / 60).zero_pad(2)}"
      speed = reading.speed.map(tenths => "{tenths / 10}.{tenths % 10}") else ""
      text.add("{sensor.name},{F64(post) / 1000.0},{time},{speed},{reading.count}\n")
    }
  }

  text
}

// Works out the hatching from the outages that were planted, and not from the readings.
fn cells_beyond(reach: Int, stations: [Station]) -> Set<Cell> {
  var cells = Set<Cell>()
  for column in 0..2 * random_roads.minutes {
    recent =
      [column / 2 - 1, column / 2, column / 2 + 1].filter(at => 0 <= at < random_roads.minutes)
    working = stations.filter(station => recent.any(minute => not station.is_out(minute)))
    for row in 0..=stations[stations.size - 1].position / 100 {
      if working.all(station => (station.position - (100 * row + 50)).abs() > reach) {
        cells.add(Cell { column, row })
      }
    }
  }

  cells
}

test "--reach decides what's hatched, in either direction" (seed: u64, direction: Direction)
    with scenarios {
  stations = random_roads.draw(seed)
  with_tool(() => {
    write_file("road.csv", csv_of(stations, direction))
    for (option, reach) in [
      ("", 1000),
      (" --reach 100", 100),
      (" --reach 449", 449),
      (" --reach 1500", 1500),
    ] {
      picture = run_command("draw road.csv --direction {direction.name}{option}").stdout
      expect svg_reader.hatching_in(picture).cells == cells_beyond(reach, stations)
      expect picture.contains("No working sensor in {reach} m")
    }
  })
}

// The queue's head is in a gap of 2.4 km, whose middle is beyond the usual reach.
fn wide_gap() -> List<Station> {
  [0, 500, 2900].map(position => Station {
    position,
    outage: :lost,
    out: (0, 0),
    queued: if position == 500 { (5, 35) } else { (0, 0) },
  })
}

test "a bottleneck in a wide gap is only blamed once --reach covers all of it" with scenarios {
  with_tool(() => {
    write_file("road.csv", csv_of(wide_gap(), :increasing))
    write_file("names.csv", "name,km\nMerge,11\n")
    command = "report road.csv --interchanges names.csv"
    expect run_command(command).stdout.contains("1. Cause not seen: ")
    expect run_command("{command} --reach 1149").stdout.contains("1. Cause not seen: ")
    expect run_command("{command} --reach 1150").stdout.contains("1. Merge: ")
    expect run_command("{command} --reach 99").exit_code == 2
  })
}

test "--direction decides which end of a queue is its head" with scenarios {
  with_tool(() => {
    write_file("road.csv", csv_of(wide_gap(), :decreasing))
    write_file("names.csv", "name,km\nLower,9\nHigher,9.8\n")
    command = "report road.csv --interchanges names.csv --reach 1200"
    downward = run_command("{command} --direction decreasing").stdout
    expect downward.contains("K10+000 to K7+000") and downward.contains("1. Lower: ")
    expect downward.contains("between S500 and S2900")

    upward = run_command("{command} --direction increasing").stdout
    expect upward.contains("K7+100 to K10+100") and upward.contains("1. Higher: ")
    expect upward.contains("between S500 and S0")
    expect run_command(command).stdout == upward
    expect run_command("{command} --direction north").exit_code == 2
  })
}

test "what the map's edge cuts short isn't reported as complete" with scenarios {
  // The queue is longest before 07:20, and takes over 10 minutes to cross.
  stations = [(0, 0), (1000, 15), (2000, 35), (3000, 35), (4000, 35), (5000, 0)].map(
    ((position, until)) => Station { position, outage: :lost, out: (0, 0), queued: (5, until) }
  )

  with_tool(() => {
    write_file("road.csv", csv_of(stations, :increasing))
    (option, caveat) = each(
      ("--from 2027-01-08T07:20", "may have gone farther"),
      ("--to 2027-01-08T07:13", "Worst crossing: at least"),
    )
    expect not run_command("report road.csv").stdout.contains(caveat)
    expect run_command("report road.csv {option}").stdout.contains(caveat)
  })
}

test "a period that ends before it starts is a bad option" with scenarios {
  with_tool(() => {
    outcome = run_command("report quiet.csv --from 2027-01-08T07:01 --to 2027-01-08T07:00")
    expect outcome.exit_code == 2 and outcome.stderr.contains("--from isn't before --to")
  })
}

test "a period is mapped if it meets the readings, or else refused for its reason" with scenarios {
  times = ["06:58", "06:59", "07:00", "07:01", "07:02", "07:03"]
  (start, end) = (each(0..times.size), each(0..times.size))
  (first, last) = (max(start, 2), min(end, 4))
  with_tool(() => {
    outcome =
      run_command("report quiet.csv --from 2027-01-08T{times[start]} --to 2027-01-08T{times[end]}")
    expect outcome.exit_code == if start >= end { 2 } else if first >= last { 1 } else { 0 }
    if first < last {
      expect outcome.stdout.contains("2027-01-08 {times[first]} to {times[last]}")
    }
  })
}

test "a road that runs down to K0 ends there" with scenarios {
  with_tool(() => {
    write_file("road.csv", quiet_road.replace("A,1,", "A,0,"))
    expect run_command("report road.csv --direction decreasing").stdout.contains("K2+000 to K0+000")
  })
}

test "the posts run one way, and take in every sensor" (direction: Direction) with scenarios {
  low = each(0, 1, 100)
  high = low + each(1, 100, 950)
  with_tool(() => {
    write_file(
      "road.csv",
      quiet_road.replace("A,1,", "A,{road.post(low)},").replace("B,2,", "B,{road.post(high)},"),
    )
    picture = run_command("draw road.csv --direction {direction.name}").stdout
    [start, end] = svg_reader.between(picture, "y='76'>", ",")
        .words()
        .filter_map(word => road.parse_post(word, direction))
      else panic("the heading has two posts")
    expect [low, high].all(post => start <= post * direction.sign <= end)

    axis = svg_reader.between(picture, "id='posts'", "</g>")
      .split_in(ascii_set("<>"))
      .filter_map(label => road.parse_post(label, direction))
    expect axis.size >= 2 and axis.is_sorted()
  })
}

const own_readings = """
  sensor,km,time,speed,count
  S0,0,2027-01-08 06:00,80,40
  S1,1,2027-01-08 06:00,80,40
  S0,0,2027-01-08 06:01,81,41
  S1,1,2027-01-08 06:01,81,41
  S0,0,2027-01-08 06:02,82,42
  S1,1,2027-01-08 06:02,82,42
  S0,0,2027-01-08 06:03,80,43
  S1,1,2027-01-08 06:03,80,43

  """

test "sample leaves the user's own readings alone" with scenarios {
  with_tool(() => {
    write_file("data/readings.csv", own_readings)
    outcome = run_command("sample data")
    expect outcome.exit_code == 3 and outcome.stdout == ""
    expect outcome.stderr.contains("readings.csv")
    expect run_command("report data/readings.csv") == CommandResult {
      stdout: """
        Traffic jams in spacetime
        K0+000 to K1+100, 2027-01-08 06:00 to 06:04
        2 sensors, with 0% of the map too far from a working one
        No jams were seen

        """,
    }
  })
}

type Found = nothing | same | empty | longer | one_byte_off | not_utf8

fn Found.contents(self, own: [u8]) -> List<u8>? {
  match self {
    :nothing => none
    :same => copy own
    :empty => []
    :longer => concat([own, "\n"])
    :one_byte_off => concat([own[..own.size - 1], "0"])
    :not_utf8 => [0xcd, 0xfb]
  }
}

test "sample changes no file, and writes none if one is in its way" with scenarios {
  files: List<(Text, Text, Found)> = [
    ("data/readings.csv", sample.readings_csv(), each(Found.all)),
    ("data/interchanges.csv", sample.interchanges_csv(), each(Found.all)),
  ]
  is_refused = files.any(((_, _, found)) => found is not :nothing | :same)
  with_tool(() => {
    for (name, own, found) in files {
      if found.contents(own) is some(contents) { write_file(name, contents) }
    }

    outcome = run_command("sample data")
    expect outcome.exit_code == if is_refused { 3 } else { 0 }
    expect outcome.stdout == ""
    for (name, own, found) in files {
      expect outcome.stderr.contains(name) == (found is not :nothing | :same)
      expect read_file_bytes(name) == (if is_refused { found } else { Found.same }).contents(own)
    }
  })
}

test "two runs of sample in one folder can overlap" with scenarios {
  with_tool(() => scenarios.check_concurrent("sample data", "sample data"))
}
