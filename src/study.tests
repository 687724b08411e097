import random
import ./naming
import ./road { Direction }
import ./sample
import ./testing/default_thresholds { usual }
import ./testing/random_roads
import ./wording/jam_details
import ./wording/sensor_labels

fn sample_study(readings: Str, names: Str, direction: Direction) -> Study {
  analyze(sensors.parse(readings, direction), interchanges.parse(names, direction), Settings {
    thresholds: usual,
    reach: 1000,
  })
}

test "the causes that the simulation planted are found" {
  study = sample_study(sample.readings_csv(), sample.interchanges_csv(), :increasing)
  sites = study.jams.filter_map(jam => jam.cause.site())
  expect study.jams.all(jam => jam.cause is :bottleneck(_))

  // Shimen's queue eases briefly before its last surge, so it has two jams.
  expect sites.map(site => naming.interchange_at(study, site)?.name else "the crash")
    == ["望海桥 Wanghai", "the crash", "石门桥 Shimen", "石门桥 Shimen"]
  for rank, planted in [17_600, 23_400, 6200, 6200] {
    expect sites[rank].gap.upstream < planted < sites[rank].gap.downstream
    expect (study.field.grid.middle_position(sites[rank].cell.row) - planted).abs() <= 200
  }
}

test "a bottleneck isn't blamed when the sensors after it are stuck" {
  var readings = sensors.parse(sample.readings_csv(), :increasing)
  for edit sensor in readings {
    if sensor.name is not "S21" | "S22" { continue }
    for edit reading in sensor.readings { reading.speed = 770 }
  }

  study = analyze(readings, [], Settings { thresholds: usual, reach: 1000 })
  expect study.jams[0].cause is :hidden(_)
  expect study.jams.filter_map(jam => jam.cause.site()?.gap.upstream) == [23_100, 5900, 5900]
}

// Counts the posts in a file's second column from the other end of the road.
fn mirrored(file: Str) -> Text {
  file.lines()
    .map(line => {
      var cells = line.split(',').map(cell => Text(cell))
      if cells[1].to_float() is some(km) { cells[1] = (30.0 - km).to_fixed(3) }
      cells.join(",")
    })
    .join("\n")
}

test "the jams are the same whichever way the posts are numbered" {
  (readings, names) = (sample.readings_csv(), sample.interchanges_csv())
  forward = sample_study(readings, names, :increasing)
  backward = sample_study(mirrored(readings), mirrored(names), :decreasing)
  expect backward.jams.map(jam => jam.region) == forward.jams.map(jam => jam.region)
  expect backward.jams.map(jam => jam.cause.site()?.cell)
    == forward.jams.map(jam => jam.cause.site()?.cell)
}

type Minutes = Int where 0 <= it <= 20

test "a part of the map says so wherever the whole one shows more" (
  seed: u64,
  skipped: Minutes,
  length: Minutes,
) {
  readings = random_roads.draw(seed).map(station => station.sensor())
  settings = Settings { thresholds: usual, reach: 600 }
  whole = analyze(readings, [], settings)
  cropped = analyze(readings, [], Settings {
    ..settings,
    since: 60 * skipped,
    until: 60 * (skipped + 5 + length),
  })

  for jam in cropped.jams {
    all_of_it = whole.jams.first_where(
      each => each.region.has(jam.region.cells[0].moved(2 * skipped, 0))
    ) else panic("a part of the map has no new jams")
    words = jam_details.describe(cropped, jam).join("\n")
    if all_of_it.tail.farthest.row < jam.tail.farthest.row {
      expect words.contains("may have gone farther")
    }

    beyond = whole.field.at(jam.worst_crossing.end().cell().moved(2 * skipped, 0))
    got_clear = beyond is some(traffic) and traffic.speed >= usual.slow
    expect got_clear or words.contains("Worst crossing: at least")
  }
}

type Code = Int where 501 <= it <= 30_000

test "an error code in a count is reported, and gives the map of a lost row" (
  seed: u64,
  code: Code,
  has_speed: Bool,
) {
  var rng = random.new(seed), stations = random_roads.draw(seed)
  (victim, time) = (rng.below(stations.size), 60 * rng.below(random_roads.minutes))
  stations[victim].out = (0, 0)  // A code that's part of a fault is reported as that.

  var coded = stations.map(station => station.sensor()), lost = copy coded
  lost[victim].readings.retain(reading => reading.time != time)
  for edit reading in coded[victim].readings {
    if reading.time != time { continue }
    reading = sensors.Reading { time, speed: if has_speed { 333 } else { none }, count: code }
  }

  settings = Settings { thresholds: usual, reach: 600 }
  (found, expected) = (analyze(coded, [], settings), analyze(lost, [], settings))
  expect found.field == expected.field
  expect sensor_labels.rejections(found.sensors[victim])
    .any(line => line.ends_with("1 impossible reading"))
}
