import random
import ./study { Settings, analyze }
import ./testing/default_thresholds { usual }
import ./testing/random_roads

// The queue's head is between 500 and 1000. While the sensor at 3000 is out, so that the next is at
// 5000, the road from 2000 to 4000 is hatched.
fn name_of_queue(names: Str, out: (Int, Int) = (0, 0)) -> Text {
  readings = [20, 500, 1000, 3000, 5000].map(
    position => random_roads.Station {
      position,
      outage: :lost,
      out: if position == 3000 { out } else { (0, 0) },
      queued: if position == 500 { (5, 35) } else { (0, 0) },
    }.sensor()
  )
  settings = Settings { thresholds: usual, reach: 1000, near: 5000 }
  study = analyze(readings, interchanges.parse("name,km\n{names}", :increasing), settings)
  jam_name(study, study.jams[0])
}

test "a nearby interchange is passed over while it's hatched" {
  expect name_of_queue("Ramp,3") == "Ramp"
  expect name_of_queue("Ramp,3", out: (0, 10)) == "Ramp"

  out = each((0, 40), (15, 25))
  expect name_of_queue(each("Ramp,2", "Ramp,3", "Ramp,3.999"), out) == "K0+650"
  expect name_of_queue("Ramp,1.999", out) == "Ramp"
  expect name_of_queue("Ramp,3\nFarther,4", out) == "Farther"
}

test "a nearby interchange counts at the first or last sensor, and not a meter beyond" {
  expect name_of_queue(each("Ramp,0.02", "Ramp,5")) == "Ramp"
  expect name_of_queue("Before,0.019\nAfter,5.001") == "K0+650"
  expect name_of_queue("Before,0.019\nFarther,4") == "Farther"
}

test "of two nearby interchanges at one post, the one that's listed first names the jam" {
  expect name_of_queue("West,1.5\nEast,1.5") == "West"
}

// Walks away from the post a meter at a time, looking upstream first.
fn walk_from(post: Int, meters: Int, names: Map<Int, Text>) -> Text? {
  for distance in 0..=meters {
    for position in [post - distance, post + distance] {
      if names.get(position) is some(name) { return name }
    }
  }

  none
}

test "a jam has the name that a walk from its post finds" (seed: u64) {
  var rng = random.new(seed)
  stations = random_roads.draw(seed)
  end = stations[stations.size - 1].position

  // Multiples of 50 m often tie, fall on a sensor or are exactly at the limit.
  near = 50 * rng.below([10, 101][rng.below(2)])
  posts = List.filled_by(rng.below(9), _ => 50 * rng.below(end / 50 + 9) - 200).sorted()
  study = analyze(
    stations.map(station => station.sensor()),
    posts.map(position => Interchange { name: "I{position}", position }),
    Settings { thresholds: usual, reach: 500, near },
  )

  for site in study.jams.filter_map(jam => jam.cause.site()) {
    rows = study.field.columns[site.cell.column].rows
    in_gap = posts.filter(at => site.gap.upstream <= at <= site.gap.downstream)
    seen = posts.filter(at => 0 <= at <= end and rows[at / 100] is not none)
    post = site.estimate(study.field.grid)
    expected = walk_from(post, end, Map.of(in_gap, at => (at, "I{at}")))
      else walk_from(post, near, Map.of(seen, at => (at, "I{at}")))
    expect interchange_at(study, site)?.name == expected
  }
}
