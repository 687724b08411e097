import random
import ./field { Spot }
import ./road { Position }
import ./testing/default_thresholds { usual }
import ./testing/screened_sensors { sensor }
import ./testing/sketched_maps { only_jam, sketch }

fn cause_in(map: Field) -> Cause { find(map, usual.slow, only_jam(map)) }

test "the bottleneck is where the head stood, and not the farthest that it reached" {
  map = sketch([
    "...................",
    "..#................",
    ".#############.....",
    "...#############...",
    ".....#############.",
  ])
  expect cause_in(map) == :bottleneck(Site {
    cell: Cell { column: 8, row: 2 },
    gap: Gap { upstream: 250, downstream: 350 },
  })
}

test "a head that stands against hatching or the map's edge has no bottleneck" {
  expect cause_in(sketch(["............", "????????????", ".##########."])) is :hidden(_)
  expect cause_in(sketch([".##########.", "............"])) is :hidden(_)
}

test "a wave that never stands is traced to where it began, if that was seen" {
  wave: List<Text> = [".####.......", "....####....", ".......#####"]
  expect cause_in(sketch(["............"] + wave)) == :passing_wave(Site {
    cell: Cell { column: 1, row: 2 },
    gap: Gap { upstream: 250, downstream: 350 },
  })

  expect cause_in(sketch(["????????????"] + wave)) == :began_unseen
  expect cause_in(sketch(["..........."] + wave.map(line => Text(line[1..])))) == :began_unseen
}

const area = grid.Grid { start: 0, origin: 0, columns: 120, rows: 41 }

test "a jam that fades out before a hatched stretch may still come from inside it" {
  sensors = [sensor(0, 60, _ => 35), sensor(4000, 60, _ => 80)]
  expect cause_in(field.fill(sensors, area, 1000)) is :hidden(Cell { row: 3, .. })
  expect cause_in(field.fill(sensors, area, 2000))
    is :bottleneck(Site { gap: Gap { upstream: 0, downstream: 4000 }, .. })
}

test "a wave that crosses a wide gap isn't standing in it" {
  sensors = [0, 3500, 4000].map(position => {
    arrival = 10 + (4000 - position) / 250
    sensor(position, 60, now => if arrival <= now < arrival + 4 { 5 } else { 80 })
  })

  expect cause_in(field.fill(sensors, area, 2000)) == :began_unseen
}

test "a bottleneck is beyond the last slow sensor, even if that's only just slow" {
  sensors = [(0, 80), (1000, 20), (2000, 38), (2600, 80)].map(
    ((position, speed)) => sensor(position, 60, _ => speed)
  )
  expect cause_in(field.fill(sensors, area, 1000))
    is :bottleneck(Site { gap: Gap { upstream: 2000, downstream: 2600 }, .. })
}

test "a standing queue is traced to the gap where traffic stops being slow" (seed: u64) {
  var rng = random.new(seed), posts: List<Position> = [rng.below(100)]
  for i in 0..4 { posts.push(posts[i] + 100 + rng.below(850)) }
  last_slow = rng.below(4)
  sensors = List.filled_by(posts.size, i => {
    margin = 1 + rng.below([2, 35][rng.below(2)])
    sensor(posts[i], 10, _ => if i <= last_slow { 40 - margin } else { 40 + margin })
  })

  // The queue runs back past another sensor, so that it always fills a cell.
  map = field.fill(
    [sensor(-300, 10, _ => 10)] + sensors,
    grid.Grid { start: 0, origin: -300, columns: 20, rows: 44 },
    1000,
  )
  expect cause_in(map).site().map(site => (site.gap.upstream, site.gap.downstream))
    == (posts[last_slow], posts[last_slow + 1])
}

test "a bottleneck is still found if the sensor after it drops out halfway" {
  // The head stands after 2500 for 30 minutes, and then after 1000 for 20.
  sensors = List.filled_by(9, i => sensor(500 * i, 60, now => {
    if i == 6 and 19 <= now < 40 { return none }
    if (1 <= i <= 5 and 5 <= now < 35) or (1 <= i <= 2 and 5 <= now < 55) { 10 } else { 80 }
  }))

  expect cause_in(field.fill(sensors, area, 1000))
    is :bottleneck(Site { gap: Gap { upstream: 2500, .. }, .. })
}

test "an outage that hatches nothing only widens the gap that's blamed" (seed: u64) {
  var rng = random.new(seed)
  (broken, queue_minutes, out_start, out_minutes) =
    (4 + rng.below(4), 9 + rng.below(22), rng.below(30), 1 + rng.below(25))

  // The head stands after 2500, and then for four minutes less after 500.
  sensors = List.filled_by(9, i => sensor(500 * i, 60, now => {
    if i == broken and out_start <= now < out_start + out_minutes { return none }
    minutes = if i <= 1 { 2 * queue_minutes - 4 } else { queue_minutes }
    if i <= 5 and 5 <= now < 5 + minutes { 10 } else { 80 }
  }))

  expect cause_in(field.fill(sensors, area, 1000)) is :bottleneck(site)
    and (site.gap.upstream == 2500 or (broken == 5 and site.gap.upstream == 2000))
    and (site.gap.downstream == 3000 or (broken == 6 and site.gap.downstream == 3500))
}

test "a glimpse through hatching doesn't make a bottleneck" {
  expect cause_in(sketch(["..............", "??????..??????", ".############."])) is :hidden(_)
}

// What's ahead of a head that stands in row 2. Where no sensor is working, the gap is wider.
type Ahead = watched | widened | hatched

test "only the time when its gap was unhatched makes a bottleneck" (seed: u64) {
  var rng = random.new(seed)
  columns = Ahead.all.flat_map(ahead => List.filled(rng.below(10), ahead))
  var ahead = columns + List.filled(max(10 - columns.size, 0), Ahead.watched)
  rng.shuffle(edit ahead)

  hatched_row = 3 + rng.below(2)
  var map = sketched_maps.marked(ahead.size, 6, (column, row) => {
    if row == hatched_row and ahead[column] is :hatched { return :hatched }
    if row <= 2 { :jammed } else { :free }
  })

  for column, edit snapshot in map.columns {
    if ahead[column] is :watched { continue }
    snapshot.working.retain(spot => not (250 < spot.position < 550))
    if ahead[column] is :widened {
      snapshot.working.insert(3, Spot { position: 450, speed: 800 })
    }
  }

  [watched, widened, hatched] =
    Ahead.all.map(kind => ahead.count(each => each == kind)) else panic("there are three kinds")
  cause = cause_in(map)
  if watched + widened < 10 or hatched > max(watched, widened) {
    expect cause is :hidden(_)
  } else if hatched < max(watched, widened) {
    expect cause is :bottleneck(Site { gap: Gap { upstream: 250, .. }, .. })
  }
}

test "a wave that passes for a bottleneck still does without its time behind hatching" (seed: u64) {
  var rng = random.new(seed), posts: List<Position> = [0]
  for i in 0..4 { posts.push(posts[i] + 1500 + rng.below(500)) }
  (broken, length, out_minutes) = (1 + rng.below(3), 5 + rng.below(8), 3 + rng.below(8))
  early = rng.below(out_minutes + 1)
  sensors = List.filled_by(posts.size, i => sensor(posts[i], 60, now => {
    since_head = now - (posts[4] - posts[i]) / 250 - length
    if i == broken and 0 <= since_head + early < out_minutes { return none }
    if -length <= since_head < 0 { 10 } else { 80 }
  }))

  map = field.fill(sensors, grid.Grid { ..area, rows: posts[4] / 100 + 1 }, 1000)
  for jam in regions.ranked_jams(map, usual) {
    if find(map, usual.slow, jam) is not :bottleneck(_) { continue }
    seen = jam.heads().filter(head => {
      gap = gap_around(map, usual.slow, head)
      rows = map.columns[head.column].rows
      not rows[max(gap.upstream, 0) / 100..min(gap.downstream, posts[4]) / 100 + 1].has(none)
    })

    expect find(map, usual.slow, Region { ..jam, cells: seen }) is :bottleneck(_) | :hidden(_)
  }
}
