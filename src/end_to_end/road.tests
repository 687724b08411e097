// The road that's mapped: which way it runs, its posts, and what --reach hatches.
import server/scenarios { run_command }
import ../grid { Cell }
import ../road { Direction }
import ../testing/command { run_on, with_files }
import ../testing/random_roads { Station }
import ../testing/sketched_readings { readings_from }
import ../testing/svg_reader

// Works out the hatching from the outages that were planted, and not from the readings.
fn cells_beyond(reach: Int, stations: [Station]) -> Set<Cell> {
  var cells = Set<Cell>()
  for column in 0..2 * random_roads.minutes {
    recent =
      [column / 2 - 1, column / 2, column / 2 + 1].filter(at => 0 <= at < random_roads.minutes)
    working = stations.filter(station => recent.any(minute => not station.is_out(minute)))
    for row in 0..=stations[stations.size - 1].position / 100 {
      if working.all(station => (station.position - (100 * row + 50)).abs() > reach) {
        cells.add(Cell { column, row })
      }
    }
  }

  cells
}

test "--reach decides what's hatched, in either direction" (seed: u64, direction: Direction)
    with scenarios {
  stations = random_roads.draw(seed)
  with_files(readings_from(random_roads.sketch_of(stations, direction)), () => {
    for (option, reach) in [
      ("", 1000),
      (" --reach 100", 100),
      (" --reach 449", 449),
      (" --reach 1500", 1500),
    ] {
      picture = run_command("draw r.csv --direction {direction.name}{option}").stdout
      expect svg_reader.hatching_in(picture).cells == cells_beyond(reach, stations)
      expect picture.contains("No working sensor in {reach} m")
    }
  })
}

// The queue's head is in a gap of 2.4 km, whose middle is beyond the usual reach.
fn wide_gap(direction: Direction) -> Text {
  stations = [0, 500, 2900].map(position => Station {
    position,
    outage: :lost,
    out: (0, 0),
    queued: if position == 500 { (5, 35) } else { (0, 0) },
  })

  readings_from(random_roads.sketch_of(stations, direction))
}

test "a bottleneck in a wide gap is only blamed once --reach covers all of it" with scenarios {
  with_files(wide_gap(:increasing), "Merge,11", () => {
    command = "report r.csv --interchanges i.csv"
    expect run_command(command).stdout.contains("1. Cause not seen: ")
    expect run_command("{command} --reach 1149").stdout.contains("1. Cause not seen: ")
    expect run_command("{command} --reach 1150").stdout.contains("1. Merge: ")
    expect run_command("{command} --reach 99").exit_code == 2
  })
}

test "--direction decides which end of a queue is its head" with scenarios {
  with_files(wide_gap(:decreasing), "Lower,9\nHigher,9.8", () => {
    command = "report r.csv --interchanges i.csv --reach 1200"
    downward = run_command("{command} --direction decreasing").stdout
    expect downward.contains("K10+000 to K7+000") and downward.contains("1. Lower: ")
    expect downward.contains("between S500 and S2900")

    upward = run_command("{command} --direction increasing").stdout
    expect upward.contains("K7+100 to K10+100") and upward.contains("1. Higher: ")
    expect upward.contains("between S500 and S0")
    expect run_command(command).stdout == upward
    expect run_command("{command} --direction north").exit_code == 2
  })
}

test "a road that runs down to K0 ends there" with scenarios {
  expect run_on("report r.csv --direction decreasing", readings_from("A,0 ..\nB,2 ..")).stdout
    .contains("K2+000 to K0+000")
}

test "the posts run one way, and take in every sensor" (direction: Direction) with scenarios {
  low = each(0, 1, 100)
  high = low + each(1, 100, 950)
  readings = readings_from("A,{road.post(low)} ..\nB,{road.post(high)} ..")
  picture = run_on("draw r.csv --direction {direction.name}", readings).stdout
  [start, end] = svg_reader.between(picture, "y='76'>", ",")
      .words()
      .filter_map(word => road.parse_post(word, direction))
    else panic("the heading has two posts")
  expect [low, high].all(post => start <= post * direction.sign <= end)

  axis = svg_reader.between(picture, "id='posts'", "</g>")
    .split_in(ascii_set("<>"))
    .filter_map(label => road.parse_post(label, direction))
  expect axis.size >= 2 and axis.is_sorted()
}
