// These tests run the real main on a simulated machine.
import server/scenarios { CommandResult, read_file, read_file_bytes, run_command, write_file }
import ./grid { Cell }
import ./testing/random_roads { Station }
import ./testing/svg_reader

const quiet_road = """
  sensor,km,time,speed,count
  A,1,2027-01-08 07:00,80,20
  A,1,2027-01-08 07:01,81,22
  B,2,2027-01-08 07:00,78,21
  B,2,2027-01-08 07:01,79,23
  """

fn with_tool(scene: fn()) {
  scenarios.run(main, autostart: false, files: [("quiet.csv", quiet_road)], scene)
}

test "a quiet road is reported" with scenarios {
  with_tool(() => {
    expect run_command("report quiet.csv") == CommandResult {
      stdout: """
        Traffic jams in spacetime
        K1+000 to K2+100, 2027-01-08 07:00 to 07:02
        2 sensors, with 0% of the map too far from a working one
        No jams were seen

        """,
    }
  })
}

test "bad data exits with 1, and a file that can't be read with 2" with scenarios {
  with_tool(() => {
    write_file("bad.csv", quiet_road + "\nC,3,noon,80,20")
    expect run_command("report bad.csv") == CommandResult {
      exit_code: 1,
      stderr: "jams: bad.csv: line 6: time should look like 2027-01-08 07:30\n",
    }

    expect run_command("report x")
      == CommandResult { exit_code: 2, stderr: "jams: \"x\": no such file or folder\n" }
  })
}

test "the output never replaces an input" with scenarios {
  with_tool(() => {
    expect run_command("report quiet.csv -o ./quiet.csv")
      == CommandResult { exit_code: 3, stderr: "jams: --out would overwrite quiet.csv\n" }
  })
}

test "a mistyped year is refused, until a period is chosen" with scenarios {
  with_tool(() => {
    write_file("typo.csv", quiet_road + "\nB,2,2072-01-08 07:02,80,20")
    expect run_command("report typo.csv") == CommandResult {
      exit_code: 1,
      stderr: "jams: typo.csv: K1+000 to K2+000, 2027-01-08 07:00 to 2072-01-08 07:03, "
        + "is too much for one map: choose a part with --from and --to\n",
    }

    expect run_command("report typo.csv --to 2027-01-08T07:02") == run_command("report quiet.csv")
  })
}

test "a period has to be well formed, and have readings in it" with scenarios {
  with_tool(() => {
    expect run_command("report quiet.csv --from noon").exit_code == 2
    expect run_command("report quiet.csv --from 2027-01-08T07:02") == CommandResult {
      exit_code: 1,
      stderr: "jams: quiet.csv: the readings only cover 2027-01-08 07:00 to 07:02\n",
    }
  })
}

test "the thresholds decide what's a jam, and what it costs" with scenarios {
  // In an hour, 3,600 vehicles cover 1 km at 20 km/h, which takes each of them 3 minutes.
  var readings = "sensor,km,time,speed,count\n"
  for minute in 0..60 {
    rest =
      "2027-01-08 07:{minute.zero_pad(2)},{if minute % 2 == 0 { "19.9,59" } else { "20.1,61" }}"
    readings.add("A,1,{rest}\nB,1.95,{rest}\n")
  }

  with_tool(() => {
    write_file("slow.csv", readings)
    expect run_command("report slow.csv").stdout.contains("1 jam cost 135 vehicle-hours")
    expect run_command("report slow.csv --free 60").stdout.contains("1 jam cost 120 vehicle-hours")
    expect run_command("report slow.csv --slow 15").stdout.contains("No jams were seen")
    expect run_command("report slow.csv --slow 90").exit_code == 2
  })
}

test "a picture is printed or saved, with its names escaped" with scenarios {
  with_tool(() => {
    write_file("names.csv", "name,km\n四惠桥 <A&B>,1.5\nElsewhere,9\n")
    svg = run_command("draw quiet.csv --interchanges names.csv").stdout
    expect svg.starts_with("<svg ") and svg.contains(">四惠桥 &lt;A&amp;B&gt;<")
    expect not svg.contains("Elsewhere")
    expect run_command("draw quiet.csv --interchanges names.csv -o map.svg") == CommandResult {}
    expect read_file("map.svg") == svg
    expect run_command("draw quiet.csv -o missing/map.svg").exit_code == 3
  })
}

// Traffic enters the road at K10, whichever way the posts run.
fn csv_of(stations: [Station], direction: Direction) -> Text {
  var text = "sensor,km,time,speed,count\n"
  for station in stations {
    post = 10_000 + if direction is :increasing { station.position } else { -station.position }
    sensor = station.sensor()
    for reading in sensor.readings {
      time = "2027-01-08 07:{(reading.time / 60).zero_pad(2)}"
      speed = reading.speed.map(tenths => "{tenths / 10}.{tenths % 10}") else ""
      text.add("{sensor.name},{F64(post) / 1000.0},{time},{speed},{reading.count}\n")
    }
  }

  text
}

// Works out the hatching from the outages that were planted, and not from the readings.
fn cells_beyond(reach: Int, stations: [Station]) -> Set<Cell> {
  var cells = Set<Cell>()
  for column in 0..2 * random_roads.minutes {
    recent =
      [column / 2 - 1, column / 2, column / 2 + 1].filter(at => 0 <= at < random_roads.minutes)
    working = stations.filter(station => recent.any(minute => not station.is_out(minute)))
    for row in 0..=stations[stations.size - 1].position / 100 {
      if working.all(station => (station.position - (100 * row + 50)).abs() > reach) {
        cells.add(Cell { column, row })
      }
    }
  }

  cells
}

test "--reach decides what's hatched, in either direction" (seed: u64, direction: Direction)
    with scenarios {
  stations = random_roads.draw(seed)
  with_tool(() => {
    write_file("road.csv", csv_of(stations, direction))
    for (option, reach) in [
      ("", 1000),
      (" --reach 100", 100),
      (" --reach 449", 449),
      (" --reach 1500", 1500),
    ] {
      picture = run_command("draw road.csv --direction {direction.name}{option}").stdout
      expect svg_reader.hatching_in(picture).cells == cells_beyond(reach, stations)
      expect picture.contains("No working sensor in {reach} m")
    }
  })
}

// The queue's head is in a gap of 2.4 km, whose middle is beyond the usual reach.
fn wide_gap() -> List<Station> {
  [0, 500, 2900].map(position => Station {
    position,
    outage: :lost,
    out: (0, 0),
    queued: if position == 500 { (5, 35) } else { (0, 0) },
  })
}

test "a bottleneck in a wide gap is only blamed once --reach covers all of it" with scenarios {
  with_tool(() => {
    write_file("road.csv", csv_of(wide_gap(), :increasing))
    write_file("names.csv", "name,km\nMerge,11\n")
    command = "report road.csv --interchanges names.csv"
    expect run_command(command).stdout.contains("1. Cause not seen: ")
    expect run_command("{command} --reach 1149").stdout.contains("1. Cause not seen: ")
    expect run_command("{command} --reach 1150").stdout.contains("1. Merge: ")
    expect run_command("{command} --reach 99").exit_code == 2
  })
}

test "--direction decides which end of a queue is its head" with scenarios {
  with_tool(() => {
    write_file("road.csv", csv_of(wide_gap(), :decreasing))
    write_file("names.csv", "name,km\nLower,9\nHigher,9.8\n")
    command = "report road.csv --interchanges names.csv --reach 1200"
    downward = run_command("{command} --direction decreasing").stdout
    expect downward.contains("K10+000 to K7+000") and downward.contains("1. Lower: ")
    expect downward.contains("between S500 and S2900")

    upward = run_command("{command} --direction increasing").stdout
    expect upward.contains("K7+100 to K10+100") and upward.contains("1. Higher: ")
    expect upward.contains("between S500 and S0")
    expect run_command(command).stdout == upward
    expect run_command("{command} --direction north").exit_code == 2
  })
}

test "the place that's reported is in the gap that's blamed" with scenarios {
  var readings = "sensor,km,time,speed,count\n"
  for minute in 0..10 {
    for (sensor, speed) in [("A,1", 20), ("B,2", 38), ("C,2.6", 80)] {
      readings.add("{sensor},2027-01-08 07:0{minute},{speed},50\n")
    }
  }

  with_tool(() => {
    write_file("road.csv", readings)
    write_file("names.csv", "name,km\nIn the queue,1.95\nMerge,2.4\n")
    text = run_command("report road.csv --interchanges names.csv").stdout
    expect text.contains("1. Merge: ") and text.contains("near K2+000, between B and C")
  })
}

test "what the map's edge cuts short isn't reported as complete" with scenarios {
  // The queue is longest before 07:20, and takes over 10 minutes to cross.
  stations = [(0, 0), (1000, 15), (2000, 35), (3000, 35), (4000, 35), (5000, 0)].map(
    ((position, until)) => Station { position, outage: :lost, out: (0, 0), queued: (5, until) }
  )

  with_tool(() => {
    write_file("road.csv", csv_of(stations, :increasing))
    (option, caveat) = each(
      ("--from 2027-01-08T07:20", "may have gone farther"),
      ("--to 2027-01-08T07:13", "Worst crossing: at least"),
    )
    expect not run_command("report road.csv").stdout.contains(caveat)
    expect run_command("report road.csv {option}").stdout.contains(caveat)
  })
}

test "a period that ends before it starts is a bad option" with scenarios {
  with_tool(() => {
    outcome = run_command("report quiet.csv --from 2027-01-08T07:01 --to 2027-01-08T07:00")
    expect outcome.exit_code == 2 and outcome.stderr.contains("--from isn't before --to")
  })
}

test "a period is mapped if it meets the readings, or else refused for its reason" with scenarios {
  times = ["06:58", "06:59", "07:00", "07:01", "07:02", "07:03"]
  (start, end) = (each(0..times.size), each(0..times.size))
  (first, last) = (max(start, 2), min(end, 4))
  with_tool(() => {
    outcome =
      run_command("report quiet.csv --from 2027-01-08T{times[start]} --to 2027-01-08T{times[end]}")
    expect outcome.exit_code == if start >= end { 2 } else if first >= last { 1 } else { 0 }
    if first < last {
      expect outcome.stdout.contains("2027-01-08 {times[first]} to {times[last]}")
    }
  })
}

test "a road that runs down to K0 ends there" with scenarios {
  with_tool(() => {
    write_file("road.csv", quiet_road.replace("A,1,", "A,0,"))
    expect run_command("report road.csv --direction decreasing").stdout.contains("K2+000 to K0+000")
  })
}

test "the posts run one way, and take in every sensor" (direction: Direction) with scenarios {
  low = each(0, 1, 100)
  high = low + each(1, 100, 950)
  with_tool(() => {
    write_file(
      "road.csv",
      quiet_road.replace("A,1,", "A,{road.post(low)},").replace("B,2,", "B,{road.post(high)},"),
    )
    picture = run_command("draw road.csv --direction {direction.name}").stdout
    [start, end] = svg_reader.between(picture, "y='76'>", ",")
        .words()
        .filter_map(word => road.parse_post(word, direction))
      else panic("the heading has two posts")
    expect [low, high].all(post => start <= post * direction.sign <= end)

    axis = svg_reader.between(picture, "id='posts'", "</g>")
      .split_in(ascii_set("<>"))
      .filter_map(label => road.parse_post(label, direction))
    expect axis.size >= 2 and axis.is_sorted()
  })
}

// Checks the whole report, after its title.
fn expect_report(rows: [Text], expected: Str, options: Str = "") {
  with_tool(() => {
    write_file("r.csv", "sensor,km,time,speed,count\n" + rows.join(""))
    expect run_command("report r.csv{options}")
      == CommandResult { stdout: "Traffic jams in spacetime\n{expected}\n" }
  })
}

// Runs a command on the readings, with these rows of interchanges in names.csv.
fn run_on(command: Str, readings: Str, names: Str) -> CommandResult {
  var outcome = CommandResult {}
  with_tool(() => {
    write_file("r.csv", readings)
    write_file("names.csv", "name,km\n{names}\n")
    outcome = run_command("{command} r.csv --interchanges names.csv")
  })

  outcome
}

fn bottlenecks_of(readings: Str, options: Str = "", interchange: Str = "") -> CommandResult {
  run_on("bottlenecks{options}", readings, interchange)
}

const own_readings = """
  sensor,km,time,speed,count
  S0,0,2027-01-08 06:00,80,40
  S1,1,2027-01-08 06:00,80,40
  S0,0,2027-01-08 06:01,81,41
  S1,1,2027-01-08 06:01,81,41
  S0,0,2027-01-08 06:02,82,42
  S1,1,2027-01-08 06:02,82,42
  S0,0,2027-01-08 06:03,80,43
  S1,1,2027-01-08 06:03,80,43

  """

test "sample leaves the user's own readings alone" with scenarios {
  with_tool(() => {
    write_file("data/readings.csv", own_readings)
    outcome = run_command("sample data")
    expect outcome.exit_code == 3 and outcome.stdout == ""
    expect outcome.stderr.contains("readings.csv")
    expect run_command("report data/readings.csv") == CommandResult {
      stdout: """
        Traffic jams in spacetime
        K0+000 to K1+100, 2027-01-08 06:00 to 06:04
        2 sensors, with 0% of the map too far from a working one
        No jams were seen

        """,
    }
  })
}

type Found = nothing | same | empty | longer | one_byte_off | not_utf8

fn Found.contents(self, own: [u8]) -> List<u8>? {
  match self {
    :nothing => none
    :same => copy own
    :empty => []
    :longer => concat([own, "\n"])
    :one_byte_off => concat([own[..own.size - 1], "0"])
    :not_utf8 => [0xcd, 0xfb]
  }
}

test "sample changes no file, and writes none if one is in its way" with scenarios {
  files: List<(Text, Text, Found)> = [
    ("data/readings.csv", sample.readings_csv(), each(Found.all)),
    ("data/interchanges.csv", sample.interchanges_csv(), each(Found.all)),
  ]
  is_refused = files.any(((_, _, found)) => found is not :nothing | :same)
  with_tool(() => {
    for (name, own, found) in files {
      if found.contents(own) is some(contents) { write_file(name, contents) }
    }

    outcome = run_command("sample data")
    expect outcome.exit_code == if is_refused { 3 } else { 0 }
    expect outcome.stdout == ""
    for (name, own, found) in files {
      expect outcome.stderr.contains(name) == (found is not :nothing | :same)
      expect read_file_bytes(name) == (if is_refused { found } else { Found.same }).contents(own)
    }
  })
}

test "two runs of sample in one folder can overlap" with scenarios {
  with_tool(() => scenarios.check_concurrent("sample data", "sample data"))
}

// A sensor that's in a queue during the minutes `queued`, and sends no rows during those `lost`.
data Post { km: Int, queued: (Int, Int) = (0, 0), lost: List<(Int, Int)> = [] }

// Their rows for the minutes `since..until`, counted from 06:00.
fn rows_of(posts: [Post], until: Int, since: Int = 0) -> List<Text> {
  var rows = List<Text>()
  for Post { km, queued, lost } in posts {
    for minute in since..until {
      if lost.any(((start, end)) => start <= minute < end) { continue }
      speed = minute % 3 + if queued.0 <= minute < queued.1 { 10 } else { 80 }
      time = "2027-01-08 {clock.hours_and_minutes(60 * (6 * 60 + minute))}"
      rows.push("S{km},{km},{time},{speed},{40 + minute % 4}\n")
    }
  }

  rows
}

test "a tail that never moves has no travel, though hatching comes and goes" with scenarios {
  posts = List.filled_by(8, km => Post {
    km,
    queued: if 2 <= km <= 6 { (0, 40) } else { (0, 0) },
    lost: if km <= 4 { [(0, 8), (30, 40)] } else { [] },
  })

  expect_report(rows_of(posts, 40), """
    K0+000 to K7+100, 2027-01-08 06:00 to 06:40
    8 sensors, with 23% of the map too far from a working one
    1 jam cost 449 vehicle-hours

    1. K6+350: 449 vehicle-hours
       2027-01-08 06:00 to 06:40, up to 4.8 km long
       Bottleneck near K6+350, between S6 and S7
       Tail reached K1+650 at 06:07, and may have gone farther
       Worst crossing: 4.8 km in 24 min, joining at 06:11
    """)
}

test "a tail's retreat leaves out the distance and time that hatching hid" with scenarios {
  posts = List.filled_by(8, km => Post {
    km,
    queued: if 1 <= km <= 6 { (28 - 4 * km, 26 + 8 * km) } else { (0, 0) },
    lost: if km <= 3 { [(45, 57)] } else { [] },
  })

  expect_report(rows_of(posts, 80), """
    K0+000 to K7+100, 2027-01-08 06:00 to 07:20
    8 sensors, with 6% of the map too far from a working one
    1 jam cost 621 vehicle-hours

    1. K6+350: 621 vehicle-hours
       2027-01-08 06:04 to 07:14, up to 5.8 km long
       Bottleneck near K6+350, between S6 and S7
       Tail ran upstream 5.4 km in 23 min, at 14.4 km/h
       Tail reached K0+650 at 06:26, and may have gone farther
       Tail drew back 4.0 km in 30 min, at 8.1 km/h
       Worst crossing: 5.7 km in 29 min, joining at 06:25
    """)
}

test "five lost rows don't turn a passing wave into a bottleneck" with scenarios {
  posts = [2, 4, 6, 8].map(km => Post {
    km,
    queued: (60 - 4 * km, 68 - 4 * km),
    lost: if km == 6 { [(39, 44)] } else { [] },
  })

  expected = """
    Traffic jams in spacetime
    K2+000 to K8+100, 2027-01-08 06:20 to 07:00
    4 sensors, with 3% of the map too far from a working one
    2 jams cost 94 vehicle-hours

    Cause not seen: 94 vehicle-hours, 100% of the delay, in 2 jams

    """
  expect bottlenecks_of("sensor,km,time,speed,count\n" + rows_of(posts, 60, since: 20).join(""))
    == CommandResult { stdout: expected }
}

test "five lost rows don't hide a lasting bottleneck" with scenarios {
  posts = [
    Post { km: 0 },
    Post { km: 2, queued: (5, 40) },
    Post { km: 4, lost: [(20, 25)] },
    Post { km: 6 },
  ]
  expect_report(rows_of(posts, 45), """
    K0+000 to K6+100, 2027-01-08 06:00 to 06:45
    4 sensors, with 3% of the map too far from a working one
    1 jam cost 73 vehicle-hours

    1. K2+750: 73 vehicle-hours
       2027-01-08 06:03 to 06:41, up to 1.8 km long
       Bottleneck near K2+750, between S2 and S4
       Tail ran upstream 1.4 km in 6 min, at 15.3 km/h
       Tail reached K1+250 at 06:09
       Worst crossing: at least 1.8 km and 5 min, joining at 06:18
    """)
}

// Its tail runs upstream from K6 at 15 km/h, and then it clears everywhere at once.
fn vanishing_queue() -> List<Text> {
  posts = List.filled_by(8, km => Post {
    km,
    queued: if 1 <= km <= 6 {
      (28 - 4 * km, if km == 6 { 35 } else { 34 })
    } else {
      (0, 0)
    },
  })

  rows_of(posts, 42)
}

test "a queue that clears everywhere at once isn't given a retreat" with scenarios {
  expect_report(vanishing_queue(), """
    K0+000 to K7+100, 2027-01-08 06:00 to 06:42
    8 sensors, with 0% of the map too far from a working one
    1 jam cost 299 vehicle-hours

    1. K6+350: 299 vehicle-hours
       2027-01-08 06:04 to 06:35, up to 5.8 km long
       Bottleneck near K6+350, between S6 and S7
       Tail ran upstream 5.4 km in 23 min, at 14.4 km/h
       Tail reached K0+650 at 06:26
       Worst crossing: 3.6 km in 17 min, joining at 06:17
    """)
}

// Its tail draws back 6 km in 6 minutes.
fn racing_queue() -> List<Text> {
  posts = List.filled_by(9, km => Post {
    km,
    queued: if 1 <= km <= 7 { (32 - 4 * km, 35 + km) } else { (0, 0) },
  })

  rows_of(posts, 50)
}

test "a tail isn't given a speed over --free" with scenarios {
  expected = """
    K0+000 to K8+100, 2027-01-08 06:00 to 06:50
    9 sensors, with 0% of the map too far from a working one
    1 jam cost 348 vehicle-hours

    1. K7+350: 348 vehicle-hours
       2027-01-08 06:04 to 06:42, up to 6.8 km long
       Bottleneck near K7+350, between S7 and S8
       Tail ran upstream 6.4 km in 27 min, at 14.5 km/h
       Tail reached K0+650 at 06:30
       Worst crossing: 4.2 km in 20 min, joining at 06:19
    """
  expect_report(racing_queue(), expected, " --free 45")
}

test "the picture's text has the report's lines on a tail" with scenarios {
  (rows, free, has_retreat) =
    each((vanishing_queue(), 250, false), (racing_queue(), 59, false), (racing_queue(), 60, true))
  command = each("report", "draw")
  readings = "sensor,km,time,speed,count\n" + rows.join("")
  output = run_on("{command} --free {free}", readings, "").stdout
  expect output.contains("Tail ran upstream") and output.contains("Tail drew back") == has_retreat
}
