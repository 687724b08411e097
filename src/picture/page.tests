import ../grid { Cell }
import ../report
import ../sample
import ../screening
import ../sensors { Reading, Sensor, Speed }
import ../study { Settings }
import ../testing/default_thresholds { usual }
import ../testing/plain_blockages
import ../testing/random_closures
import ../testing/random_roads
import ../testing/svg_reader

// Checks the journeys as they're drawn, and returns how many lines there were.
fn check_journeys(picture: Str) -> Int {
  paths = picture.cut_text("id='legend'").0.split('<').filter(tag => tag.contains("class='journey"))
  for tag in paths {
    path = tag.split('\'').get(3) else panic("a path has data")
    points = svg_reader.points_in(path)
    for i in 1..points.size {
      expect plot.left <= points[i - 1].0 <= points[i].0 <= plot.right
      expect plot.bottom >= points[i - 1].1 >= points[i].1 >= plot.top
    }
  }

  paths.size
}

// Checks the hatching and the marks for causes, by where they are on the page.
fn check_causes(picture: Str, found: Study) {
  hatching = svg_reader.hatching_in(picture)
  var unknown = Set<Cell>()
  for column, snapshot in found.field.columns {
    for row, traffic in snapshot.rows {
      if traffic is none { unknown.add(Cell { column, row }) }
    }
  }

  expect hatching.cells == unknown

  drawn = svg_reader.jams_in(picture)
  expect drawn.map(jam => jam.cause.map(tip => hatching.cell_under(tip)))
    == found.jams.map(jam => jam.cause.site()?.cell)
  for index, jam in drawn {
    tip = jam.cause else continue
    expect jam.surrounds(tip) and not hatching.cells.has(hatching.cell_under(tip))
    if index < listed_jams {
      expect svg_reader.badge_in(picture, index + 1) is some((x, y))
        and x == tip.0
        and y.is_near(tip.1, 28.0)
        and (y + 12.0 <= tip.1 - 14.0 or y - 12.0 >= tip.1)  // The circle clears the triangle.
        and y - 12.0 >= plot.top
    }
  }
}

test "the sample's picture has its jams, their causes and journeys that go forward" {
  readings = sensors.parse(sample.readings_csv(), :increasing)
  found = study.analyze(readings, [], Settings { thresholds: usual, reach: 1000 })
  picture = svg(found, "Sample")
  check_causes(picture, found)
  expect check_journeys(picture) >= 15 + 4

  (map, ranking) = picture.cut_text("id='ranking'")
  expect ["outline", "tail", "cause", "badge"].all(class => map.count("class='{class}'") == 4)
  expect ranking?.count("Bottleneck near") == 4
}

type Slot = Int where -40 <= it <= 40  // Slots for sensors are 70 m apart.
type Length = Int where 1 <= it <= 15

// A run of readings that are alike, but not so alike that they're stuck.
data SteadyRun { length: Length, speed: Speed?, count: u8, is_lost: Bool }

table Period | seconds: Int {
  second     | 1
  odd        | 47
  minute     | 60
  long       | 300
}

fn sensor_with(slot: Slot, period: Period, runs: [SteadyRun]) -> Sensor {
  var readings = List<Reading>(), time = 0
  for run in runs {
    for i in 0..run.length {
      if not run.is_lost {
        readings.push(Reading { time, speed: run.speed, count: Int(run.count) + i % 2 })
      }

      time += period.seconds
    }
  }

  Sensor { name: "S{slot}", position: 70 * slot, readings }
}

test "any readings can be drawn and reported" (road: Map<Slot, (Period, [SteadyRun; 4])>) {
  readings = road
    .map((slot, history) => sensor_with(slot, history.0, history.1))
    .sorted_by(sensor => sensor.position)
  found = study.analyze(readings, [], Settings { thresholds: usual, reach: 500 }) catch e {
    usable = readings.map(screening.screen).filter(sensor => sensor.interval is not none)
    expect usable.all(sensor => sensor.readings.is_empty() and sensor.impossible_rows > 0)
    expect e.message
      == if usable.is_empty() {
        "no sensor has enough readings"
      } else {
        "every usable sensor counts over 500 vehicles a minute"
      }

    return
  }

  picture = svg(found, "")
  check_causes(picture, found)
  expect check_journeys(picture) >= min(found.jams.size, listed_jams)
  expect report.text(found, "").count("Worst crossing") == found.jams.size
}

fn study_of(readings: [Sensor]) -> Study {
  study.analyze(readings, [], Settings { thresholds: usual, reach: 600 })
}

fn drawn_study(seed: u64) -> Study {
  study_of(random_roads.draw(seed).map(station => station.sensor()))
}

test "a cause is marked inside its jam, and never on hatching" (seed: u64) {
  found = drawn_study(seed)
  check_causes(svg(found, ""), found)
}

test "the drawn roads have every kind of cause" {
  causes = List
    .filled_by(40, seed => drawn_study(u64(seed)))
    .flat_map(found => found.jams.map(jam => jam.cause))
  expect causes.any(cause => cause is :bottleneck(_)) and causes.any(cause => cause is :hidden(_))
  expect causes.any(cause => cause is :passing_wave(_)) and causes.has(:began_unseen)
}

test "hatching and causes keep their places on a map of more than a day" {
  // The queue is on the second day, after a night with no readings.
  readings = [0, 400].map(position => Sensor {
    name: "S{position}",
    position,
    readings: List.filled_by(30, i => Reading {
      time: 60 * i + if i < 10 { 0 } else { 86_400 },
      speed: i % 2 + if position == 0 and i >= 10 { 120 } else { 750 },
      count: 50 + i % 2,
    }),
  })

  found = study_of(readings)
  expect found.jams.map(jam => jam.cause is :bottleneck(_)) == [true]
  check_causes(svg(found, ""), found)
}

test "the speed that a sensor froze at makes no difference to the picture" (seed: u64) {
  pictures = [30, 1400].map(speed => {
    svg(study_of(random_roads.draw(seed).map(station => station.sensor(speed))), "")
  })

  expect pictures[0] == pictures[1]
}

test "the report and the picture list the jams from the most delay to the least" {
  // Six queues, half an hour apart, whose delay grows with how many minutes they last.
  lengths = [12, 8, 18, 10, 16, 14]
  readings = List.filled_by(180, i => Reading {
    time: 60 * i,
    speed: i % 2 + if 5 <= i % 30 < 5 + lengths[i / 30] { 120 } else { 750 },
    count: 50 + i % 2,
  })

  found = study_of([0, 900].map(position => Sensor { name: "S{position}", position, readings }))
  expect found.jams.map(jam => lengths[jam.region.first_column() / 60]) == [18, 16, 14, 12, 10, 8]

  hours = found.jams.map(jam => (F64(jam.region.delay) / 3600.0).round())
  expect report.text(found, "")
      .lines()
      .filter(line => line.contains("Cause not seen"))
      .map(line => Text(line))
    == List.filled_by(6, i => "{i + 1}. Cause not seen: {hours[i]} vehicle-hours")

  ranking = svg_reader.between(svg(found, ""), "id='ranking'", "id='legend'")
  parts = ranking.split_text("class='badge'")
  expect parts.size == 1 + 5 and parts[0].contains("including 1 not listed here")
  for rank in 1..=5 {
    expect parts[rank].contains(">{rank}<")
      and parts[rank].contains(">{hours[rank - 1]} vehicle-hours<")
  }
}

// A road of 30 km, with a queue at one sensor.
fn long_road(queued: Int) -> Study {
  study_of(
    List.filled_by(
      61,
      i => random_roads.Station {
        position: 500 * i,
        outage: :lost,
        out: (0, 0),
        queued: if i == queued { (5, 35) } else { (0, 0) },
      }.sensor(),
    )
  )
}

test "a rank doesn't hide a cause at the top of the map" {
  picture = svg(long_road(59), "")
  expect svg_reader.jams_in(picture)[0].cause is some(tip)
    and svg_reader.badge_in(picture, 1) is some(badge)
    and (badge.1 - tip.1).abs() > 12.0
}

test "a cause and its rank can be seen wherever they are on the road" {
  found = long_road(each(0..60))
  check_causes(svg(found, ""), found)
}

test "the report and the picture warn of any sensor in use whose readings are long" {
  (interval, is_long) =
    each((60, false), (600, false), (601, true), (900, true), (3600, true), (3601, false))
  odd_one = each(0..3)
  found = study_of(List.filled_by(3, index => Sensor {
    name: "S{index}",
    position: 500 * index,
    readings: List.filled_by(3, i => Reading {
      time: i * if index == odd_one { interval } else { 300 },
      speed: 750,
      count: 50,
    }),
  }))

  warning = "Readings over 10 minutes long can hide delay and show false bottlenecks"
  expect report.text(found, "").contains("\n{warning}\n{summary.total(found)}\n") == is_long
  expect svg(found, "").contains(">{warning}</text>") == is_long
}

test "just the road between stopped neighbors is marked, under the jams, and counted" (seed: u64) {
  readings = random_closures.draw(seed)
  found = random_closures.study_of(readings, seed)
  (picture, map) = (svg(found, ""), plot.Plot { grid: found.field.grid })
  expected = plain_blockages.closures_in(readings, map.grid).map(closure => {
    (left, right) = (map.x_at(closure.start), map.x_at(closure.end))
    bottom = map.y_at(readings[closure.sensors.0].position)
    top = map.y_at(readings[closure.sensors.1].position)
    corners: List<(F64, F64)> = [(left, bottom), (right, bottom), (right, top), (left, top)]
    corners
  })

  marks = svg_reader.blocked_in(picture)
  expect marks.size == expected.size and expected.all(corners => marks.has(corners))
  expect svg_reader.between(picture, "url(#unknown)", "id='jams'").contains("class='blocked'")

  count = plain_blockages.blockages_in(readings, map.grid).size
  expect picture.contains(">{count.with_noun("blockage", "blockages")}, ") == (count > 0)
}

test "a journey is dotted just in hatched or blocked cells, and its time says so" (seed: u64) {
  readings = random_closures.draw(seed)
  found = random_closures.study_of(readings, seed)
  (picture, area) = (svg(found, ""), found.field.grid)
  (hatching, blocked) =
    (svg_reader.hatching_in(picture), plain_blockages.closures_in(readings, area))
  for journey in svg_reader.sample_journeys_in(picture) {
    for step in journey.steps {
      // The page is rounded to 0.01 px, which could put a step along a cell's side in either cell.
      (across, up) = (step.end.0 - step.start.0, step.start.1 - step.end.1)
      if min(across, up) < 0.05 { continue }

      cell = hatching.cell_under((step.start.0 + across / 2.0, step.end.1 + up / 2.0))
      is_blocked = blocked.any(
        closure => closure.start <= area.time(cell.column) < closure.end
          and readings[closure.sensors.0].position < area.position(cell.row + 1)
          and area.position(cell.row) < readings[closure.sensors.1].position
      )
      expect step.is_dotted == (is_blocked or hatching.cells.has(cell))
    }

    if journey.time is some(time) {
      expect time.starts_with("≈") == journey.steps.any(step => step.is_dotted)
    }
  }
}
