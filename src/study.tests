import random
import ./report
import ./road { Direction }
import ./sample
import ./testing/default_thresholds { usual }
import ./testing/random_roads

fn sample_study(readings: Str, names: Str, direction: Direction) -> Study {
  analyze(sensors.parse(readings, direction), interchanges.parse(names, direction), Settings {
    thresholds: usual,
    reach: 1000,
  })
}

test "the causes that the simulation planted are found" {
  study = sample_study(sample.readings_csv(), sample.interchanges_csv(), :increasing)
  sites = study.jams.filter_map(jam => jam.cause.site())
  expect study.jams.all(jam => jam.cause is :bottleneck(_))

  // Shimen's queue eases briefly before its last surge, so it has two jams.
  expect sites.map(site => study.interchange_at(site)?.name else "the crash")
    == ["望海桥 Wanghai", "the crash", "石门桥 Shimen", "石门桥 Shimen"]
  for rank, planted in [17_600, 23_400, 6200, 6200] {
    expect sites[rank].gap.upstream < planted < sites[rank].gap.downstream
    expect (study.field.grid.middle_position(sites[rank].cell.row) - planted).abs() <= 200
  }
}

test "a bottleneck isn't blamed when the sensors after it are stuck" {
  var readings = sensors.parse(sample.readings_csv(), :increasing)
  for edit sensor in readings {
    if sensor.name is not "S21" | "S22" { continue }
    for edit reading in sensor.readings { reading.speed = 770 }
  }

  study = analyze(readings, [], Settings { thresholds: usual, reach: 1000 })
  expect study.jams[0].cause is :hidden(_)
  expect study.jams.filter_map(jam => jam.cause.site()?.gap.upstream) == [23_100, 5900, 5900]
}

// Counts the posts in a file's second column from the other end of the road.
fn mirrored(file: Str) -> Text {
  file.lines()
    .map(line => {
      var cells = line.split(',').map(cell => Text(cell))
      if cells[1].to_float() is some(km) { cells[1] = (30.0 - km).to_fixed(3) }
      cells.join(",")
    })
    .join("\n")
}

test "the jams are the same whichever way the posts are numbered" {
  (readings, names) = (sample.readings_csv(), sample.interchanges_csv())
  forward = sample_study(readings, names, :increasing)
  backward = sample_study(mirrored(readings), mirrored(names), :decreasing)
  expect backward.jams.map(jam => jam.region) == forward.jams.map(jam => jam.region)
  expect backward.jams.map(jam => jam.cause.site()?.cell)
    == forward.jams.map(jam => jam.cause.site()?.cell)
}

type Minutes = Int where 0 <= it <= 20

test "a part of the map says so wherever the whole one shows more" (
  seed: u64,
  skipped: Minutes,
  length: Minutes,
) {
  readings = random_roads.draw(seed).map(station => station.sensor())
  settings = Settings { thresholds: usual, reach: 600 }
  whole = analyze(readings, [], settings)
  cropped = analyze(readings, [], Settings {
    ..settings,
    since: 60 * skipped,
    until: 60 * (skipped + 5 + length),
  })

  for jam in cropped.jams {
    all_of_it = whole.jams.first_where(
      each => each.region.has(jam.region.cells[0].moved(2 * skipped, 0))
    ) else panic("a part of the map has no new jams")
    words = report.details(cropped, jam).join("\n")
    if all_of_it.tail.farthest.row < jam.tail.farthest.row {
      expect words.contains("may have gone farther")
    }

    beyond = whole.field.at(jam.worst_crossing.end().cell().moved(2 * skipped, 0))
    got_clear = beyond is some(traffic) and traffic.speed >= usual.slow
    expect got_clear or words.contains("Worst crossing: at least")
  }
}

type Code = Int where 501 <= it <= 30_000

test "an error code in a count is reported, and gives the map of a lost row" (
  seed: u64,
  code: Code,
  has_speed: Bool,
) {
  var rng = random.new(seed), stations = random_roads.draw(seed)
  (victim, time) = (rng.below(stations.size), 60 * rng.below(random_roads.minutes))
  stations[victim].out = (0, 0)  // A code that's part of a fault is reported as that.

  var coded = stations.map(station => station.sensor()), lost = copy coded
  lost[victim].readings.retain(reading => reading.time != time)
  for edit reading in coded[victim].readings {
    if reading.time != time { continue }
    reading = sensors.Reading { time, speed: if has_speed { 333 } else { none }, count: code }
  }

  settings = Settings { thresholds: usual, reach: 600 }
  (found, expected) = (analyze(coded, [], settings), analyze(lost, [], settings))
  expect found.field == expected.field
  expect report.rejections(found.sensors[victim])
    .any(line => line.ends_with("1 impossible reading"))
}

// The queue's head is between 500 and 1000. While the sensor at 3000 is out, so that the next is at
// 5000, the road from 2000 to 4000 is hatched.
fn name_of_queue(names: Str, out: (Int, Int) = (0, 0)) -> Text {
  readings = [20, 500, 1000, 3000, 5000].map(
    position => random_roads.Station {
      position,
      outage: :lost,
      out: if position == 3000 { out } else { (0, 0) },
      queued: if position == 500 { (5, 35) } else { (0, 0) },
    }.sensor()
  )
  settings = Settings { thresholds: usual, reach: 1000, near: 5000 }
  study = analyze(readings, interchanges.parse("name,km\n{names}", :increasing), settings)
  report.headline(study, study.jams[0])
}

test "a nearby interchange is passed over while it's hatched" {
  expect name_of_queue("Ramp,3") == "Ramp"
  expect name_of_queue("Ramp,3", out: (0, 10)) == "Ramp"

  out = each((0, 40), (15, 25))
  expect name_of_queue(each("Ramp,2", "Ramp,3", "Ramp,3.999"), out) == "K0+650"
  expect name_of_queue("Ramp,1.999", out) == "Ramp"
  expect name_of_queue("Ramp,3\nFarther,4", out) == "Farther"
}

test "a nearby interchange counts at the first or last sensor, and not a meter beyond" {
  expect name_of_queue(each("Ramp,0.02", "Ramp,5")) == "Ramp"
  expect name_of_queue("Before,0.019\nAfter,5.001") == "K0+650"
  expect name_of_queue("Before,0.019\nFarther,4") == "Farther"
}

test "of two nearby interchanges at one post, the one that's listed first names the jam" {
  expect name_of_queue("West,1.5\nEast,1.5") == "West"
}

// Walks away from the post a meter at a time, looking upstream first.
fn walk_from(post: Int, meters: Int, names: Map<Int, Text>) -> Text? {
  for distance in 0..=meters {
    for position in [post - distance, post + distance] {
      if names.get(position) is some(name) { return name }
    }
  }

  none
}

test "a jam has the name that a walk from its post finds" (seed: u64) {
  var rng = random.new(seed)
  stations = random_roads.draw(seed)
  end = stations[stations.size - 1].position

  // Multiples of 50 m often tie, fall on a sensor or are exactly at the limit.
  near = 50 * rng.below([10, 101][rng.below(2)])
  posts = List.filled_by(rng.below(9), _ => 50 * rng.below(end / 50 + 9) - 200).sorted()
  study = analyze(
    stations.map(station => station.sensor()),
    posts.map(position => Interchange { name: "I{position}", position }),
    Settings { thresholds: usual, reach: 500, near },
  )

  for site in study.jams.filter_map(jam => jam.cause.site()) {
    rows = study.field.columns[site.cell.column].rows
    in_gap = posts.filter(at => site.gap.upstream <= at <= site.gap.downstream)
    seen = posts.filter(at => 0 <= at <= end and rows[at / 100] is not none)
    post = site.estimate(study.field.grid)
    expected = walk_from(post, end, Map.of(in_gap, at => (at, "I{at}")))
      else walk_from(post, near, Map.of(seen, at => (at, "I{at}")))
    expect study.interchange_at(site)?.name == expected
  }
}
