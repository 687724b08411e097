import ../helpers { usual }
import ../sample
import ../sensors { Reading, Sensor, Speed }
import ../study { Settings }

// Checks the journeys as they're drawn, and returns how many lines there were.
fn check_journeys(picture: Str) -> Int {
  paths = picture.cut_text("id='legend'").0.split('<').filter(tag => tag.contains("class='journey"))
  for tag in paths {
    path = tag.split('\'').get(3) else panic("a path has data")
    numbers = path.split_in(ascii_set("ML ")).filter_map(word => word.to_float())
    points = numbers.chunks(2).map(pair => (pair[0], pair[1]))
    for i in 1..points.size {
      expect plot.left <= points[i - 1].0 <= points[i].0 <= plot.right
      expect plot.bottom >= points[i - 1].1 >= points[i].1 >= plot.top
    }
  }

  paths.size
}

test "the sample's picture has its jams, their causes and journeys that go forward" {
  readings = sensors.parse(sample.readings_csv(), :increasing)
  picture = svg(study.analyze(readings, [], Settings { thresholds: usual, reach: 1000 }), "Sample")
  expect check_journeys(picture) >= 15 + 4

  (map, ranking) = picture.cut_text("id='ranking'")
  expect ["outline", "tail", "cause", "badge"].all(class => map.count("class='{class}'") == 4)
  expect ranking?.count("Bottleneck near") == 4
}

type Post = Int where -40 <= it <= 40
type Length = Int where 1 <= it <= 15

// A run of readings that are alike, but not so alike that they're stuck.
data Spell { length: Length, speed: Speed?, count: u8, is_lost: Bool }

table Period | seconds: Int {
  second     | 1
  odd        | 47
  minute     | 60
  long       | 300
}

fn sensor_with(post: Post, period: Period, spells: [Spell]) -> Sensor {
  var readings = List<Reading>(), time = 0
  for spell in spells {
    for i in 0..spell.length {
      if not spell.is_lost {
        readings.push(Reading { time, speed: spell.speed, count: Int(spell.count) + i % 2 })
      }

      time += period.seconds
    }
  }

  Sensor { name: "S{post}", position: 70 * post, readings }
}

test "any readings can be drawn and reported" (road: Map<Post, (Period, [Spell; 4])>) {
  readings = road.map((post, history) => sensor_with(post, history.0, history.1))
  found = study.analyze(readings, [], Settings { thresholds: usual, reach: 500 }) catch e {
    expect e.message == "no sensor has enough readings"
    return
  }

  expect check_journeys(svg(found, "")) >= min(found.jams.size, listed_jams)
  expect report.text(found, "").count("Worst crossing") == found.jams.size
}
