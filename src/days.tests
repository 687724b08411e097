import ./clock { hour, minute }
import ./testing/random_nights

test "the kind goes by how many days were watched, and how many of them jammed" {
  (jammed, watched, kind) = each(
    (1, 2, "too few to tell"),
    (2, 2, "too few to tell"),
    (1, 3, "one-off"),
    (2, 3, "recurring"),
    (2, 4, "recurring"),
    (2, 5, "occasional"),
    (3, 7, "occasional"),
  )
  expect kind_of(jammed, watched).description == kind
}

test "a map that ends at midnight doesn't cover the next date" {
  expect dates(Grid { start: day - 30, origin: 0, columns: 1, rows: 1 }) == [0]
  expect dates(Grid { start: -30, origin: 0, columns: 2, rows: 1 }) == [-day, 0]
}

test "the typical jam has the lower medians of each day's worst jam" {
  jams = [
    (0, 9, 20, 5),
    (0, 6, 10, 4),
    (1, 7, 50, 1),
    (2, 8, 40, 1),
    (3, 10, 30, 1),
    (3, 11, 5, 1),
  ].map(((date, hours, minutes, delay)) => Episode {
    site: none,
    start: date * day + hours * hour,
    seconds: minutes * minute,
    delay,
  })

  expect typical_jam(jams) == TypicalJam { time_of_day: 8 * hour, seconds: 30 * minute }
}

test "the worst day is the earliest that jammed with the most delay" {
  typical = TypicalJam { time_of_day: 0, seconds: 300 }
  expect History { typical, days: [:jammed(1), :jammed(2), :jammed(2)] }.worst_day() == (1, 2)
  expect History { typical, days: [:unwatched, :clear, :jammed(0)] }.worst_day() == (2, 0)
}

// Follows README.md's rule for a watched date, a second at a time, and goes by the readings
// and not the map.
fn plain_day(found: Study, place: Place, typical: TypicalJam, date: Str, midnight: Int) -> Day {
  begun = place.jams.filter(jam => clock.date(jam.start) == date)
  if begun.size > 0 { return :jammed(begun.sum(jam => jam.delay)) }

  (upstream, downstream) = (place.gap.upstream, place.gap.downstream)
  for blockage in found.blockages {
    for part in blockage.parts {
      shares_road = max(part.upstream, upstream) < min(part.downstream, downstream)
      if shares_road and clock.date(part.start) <= date <= clock.date(part.end - 1) {
        return :unwatched
      }
    }
  }

  ends =
    found.sensors.filter(sensor => sensor.position == upstream or sensor.position == downstream)
  area = found.field.grid
  var seen = 0
  for second in 0..typical.seconds {
    time = midnight + typical.time_of_day + second
    are_working = ends.all(
      sensor => sensor.readings.any(
        reading => reading.speed is not none and -60 <= time - reading.time < 120
      )
    )
    if are_working and area.start <= time < area.start + 30 * area.columns { seen += 1 }
  }

  if seen >= typical.seconds - seen { :clear } else { :unwatched }
}

fn check_days(found: Study) -> List<Day> {
  ranking = places.in_study(found)
  var all_days = List<Day>()
  for place in ranking.places {
    past = history(found, place)
    expect past.days == dates(found.field.grid)
      .map(midnight => plain_day(found, place, past.typical, clock.date(midnight), midnight))
    all_days += past.days
  }

  // No delay is lost or doubled on its way from the jams to the days.
  delays = daily_delays(ranking.unseen)
  unseen = dates(found.field.grid).sum(midnight => delays.get(midnight) else 0)
  expect all_days.sum(each => if each is :jammed(delay) { delay } else { 0 }) + unseen
    == found.jams.sum(jam => jam.region.delay)
  all_days
}

test "each day is what a plain search of the readings makes it" (seed: u64) {
  _ = check_days(random_nights.draw(seed))
}

test "the drawn nights have days of every sort, blockages and wider gaps" {
  drawn = List.filled_by(30, seed => random_nights.draw(u64(seed)))
  all_days = drawn.flat_map(check_days)
  expect all_days.count(each => each is :jammed(_)) >= 30
  expect all_days.count(each => each is :clear) >= 30
  expect all_days.count(each => each is :unwatched) >= 30
  expect drawn.count(found => found.blockages.size > 0) >= 10

  rankings = drawn.map(places.in_study)
  expect rankings.any(ranking => ranking.unseen.size > 0)
  expect rankings.any(ranking => ranking.places.any(place => place.own_jams() != place.jams))
}
