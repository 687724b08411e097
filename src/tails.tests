import random
import ./testing/default_thresholds { usual }
import ./testing/screened_sensors { sensor }
import ./testing/sketched_maps { only_jam, sketch }

fn tail_in(map: Field) -> Tail { measure(map, only_jam(map)) }

fn Tail.rows(self) -> List<List<Int>> { @strokes.map(stroke => stroke.map(cell => cell.row)) }

test "a tail grows, waits and retreats" {
  tail = tail_in(sketch([
    ".############.",
    "..########....",
    "...###........",
    "..............",
  ]))
  expect tail.rows() == [[3, 2, 1, 1, 1, 2, 2, 2, 2, 3, 3, 3]]
  expect tail.farthest == Cell { column: 3, row: 1 }
  expect tail.growth == Leg { meters: 200, seconds: 60 }
  expect tail.retreat == Leg { meters: 200, seconds: 210 }
  expect tail.longest_queue == 300
  expect not tail.leaves_sight
}

test "joining another queue isn't travel" {
  tail = tail_in(sketch([
    "##########.",
    "..########.",
    "......####.",
    "......###..",
    "....#####..",
    "...........",
  ]))
  expect tail.rows() == [[5, 5, 4, 4], [1, 1, 1, 1, 1, 3]]
  expect tail.growth == Leg { meters: 100, seconds: 120 }
}

test "a tail that never moves has no legs" {
  expect tail_in(sketch(["##########.", "..........."])) is Tail { growth: none, retreat: none, .. }
}

test "a tail may go on behind hatching, off the road or after the map ends" {
  expect tail_in(sketch(["##########.", "....?......"])).leaves_sight
  expect tail_in(sketch(["##########."])).leaves_sight
  expect tail_in(sketch(["##########", ".........."])).leaves_sight
}

test "a tail's speed is recovered from unevenly spaced sensors" {
  planted_kmh = each(6, 10, 15, 20)
  sensors = [0, 700, 1900, 2300, 3600, 4100, 5200, 6000].map(position => {
    arrival = 10 + (6000 - position) * 60 / (1000 * planted_kmh)
    sensor(position, 90, minute => if minute >= arrival { 15 } else { 70 })
  })

  area = grid.Grid { start: 0, origin: 0, columns: 180, rows: 60 }
  growth = tail_in(field.fill(sensors, area, 1000)).growth else panic("the tail moved")
  expect growth.kmh().is_near(F64(planted_kmh), 0.5)
}

test "the free road between two branches of a jam is neither travel nor queue" {
  tail = tail_in(sketch([
    ".####################.",
    ".##...................",
    "..##..................",
    "...##.................",
    "....##................",
    ".###############......",
    "......................",
  ]))
  expect (tail.growth, tail.retreat, tail.longest_queue) == (none, none, 400)
}

// A queue grows by `rows` and shrinks again. Before or after that, a wave links it for a while to a
// second queue, which stands still for 5 minutes more, with `gap` rows between the two.
fn linked_queues(rows: Int, gap: Int, links_first: Bool) -> Field {
  (grows_at, links_at) = if links_first { (24, 2) } else { (2, 28) }
  sketch(
    List.filled_by(
      14,
      depth => List
        .filled_by(50, column => {
          in_first = depth <= max(rows - (column - grows_at - rows).abs(), 0)
          in_wave = depth <= gap and 0 <= column - links_at - depth <= 1
          in_second = depth == gap + 1 and 0 <= column - links_at <= gap + 11
          Text(if in_first or in_wave or in_second { "#" } else { "." })
        })
        .join(""),
    )
  )
}

test "a second queue adds its own length, and no travel, however far away it is" (seed: u64) {
  var rng = random.new(seed)
  gap = 2 + rng.below(7)
  rows = if rng.below(3) == 0 { 0 } else { gap + 2 + rng.below(3) }
  tail = tail_in(linked_queues(rows, gap, links_first: rng.below(2) == 0))
  expect (tail.growth?.meters else 0, tail.retreat?.meters else 0) == (100 * rows, 100 * rows)
  expect tail.longest_queue == 100 * max(rows + 1, 4)
}

test "a tail's retreat is recovered from unevenly spaced sensors" (seed: u64) {
  var rng = random.new(seed), posts: List<Int> = [0]
  for i in 0..20 { posts.push(posts[i] + 200 + rng.below(1700)) }
  planted_kmh = 8 + rng.below(10)
  sensors = posts.map(position => {
    cleared = 10 + position * 60 / (1000 * planted_kmh)
    sensor(position, 300, minute => if minute < cleared { 15 } else { 70 })
  })

  area = grid.Grid { start: 0, origin: 0, columns: 600, rows: posts[20] / 100 }
  map = field.fill(sensors, area, 1000)
  retreat =
    trace(map, usual.free, regions.ranked_jams(map, usual)[0]).retreat else panic("the tail moved")
  expect retreat.kmh().is_near(F64(planted_kmh), 0.1 * F64(planted_kmh))
}

// The cells that an outage hatches. Each range leaves out its end.
data HatchedArea { columns: (Int, Int), rows: (Int, Int) }

// A queue whose head stands in the top row. Its tail is planted at `rows`, one for each column.
data PlantedQueue { rows: List<Int>, outages: List<HatchedArea> }

const head_row = 40
const last_column = 59

// The tail runs upstream and then back, or else stays where it is. Outages come and go anywhere.
fn drawn_queue(seed: u64) -> PlantedQueue {
  var rng = random.new(seed)
  (turn, pace) = (20 + rng.below(20), rng.below(3))
  var rows: List<Int> = [head_row - rng.below(20)]
  for column in 0..last_column {
    step = if rng.below(2) == 0 { 0 } else { rng.below(pace + 1) }
    rows.push((rows[column] + if column < turn { -step } else { step }).clamp(0, head_row))
  }

  outages = List.filled_by(rng.below(4), _ => {
    (column, row) = (rng.below(last_column + 10) - 10, rng.below(head_row))
    HatchedArea {
      columns: (column, column + 1 + rng.below(20)),
      rows: (row - rng.below(30), row + 1),
    }
  })

  PlantedQueue { rows, outages }
}

fn PlantedQueue.is_hatched(self, column: Int, row: Int) -> Bool {
  row >= 0
    and @outages.any(
      out => out.columns.0 <= column < out.columns.1 and out.rows.0 <= row < out.rows.1
    )
}

fn PlantedQueue.tail(self) -> Tail {
  map = sketched_maps.marked(@rows.size, head_row + 1, (column, row) => {
    if @is_hatched(column, row) { return :hatched }
    if row >= @rows[column] { :jammed } else { :free }
  })

  jam = regions.ranked_jams(map, usual)
      .first_where(each => each.has(Cell { column: 0, row: head_row }))
    else panic("the head is never hatched")
  measure(map, jam)
}

test "hatching never gives a tail more travel than was planted" (seed: u64) {
  queue = drawn_queue(seed)
  (tail, farthest) = (queue.tail(), queue.rows.sorted()[0])
  expect (tail.growth?.meters else 0) <= 100 * (queue.rows[0] - farthest)
  expect (tail.retreat?.meters else 0) <= 100 * (queue.rows[last_column] - farthest)
}

// Adds up the steps of `path` that no outage comes near.
fn PlantedQueue.plain_leg(self, path: [Cell], sign: Int) -> Leg? {
  var rows = 0, steps = 0
  for i in 1..path.size {
    (before, after) = (path[i - 1], path[i])
    var is_unseen = false
    for row in 0..=head_row {
      is_covered = (row - before.row) * (row - after.row) <= 0
      for column in [before.column, after.column] {
        if is_covered and (@is_hatched(column, row) or @is_hatched(column, row - 1)) {
          is_unseen = true
        }
      }
    }

    if is_unseen { continue }
    rows += sign * (after.row - before.row)
    steps += 1
  }

  rows = min(rows, sign * (path[path.size - 1].row - path[0].row))
  if rows > 0 { Leg { meters: 100 * rows, seconds: 30 * steps } } else { none }
}

test "a leg has the distance and time of its seen steps" (seed: u64) {
  queue = drawn_queue(seed)
  tail = queue.tail()
  path = tail.strokes.flat_map(stroke => stroke)
  farthest = path.filter(cell => path.all(other => other.row >= cell.row))
  expect tail.farthest == farthest[0]
  expect tail.growth == queue.plain_leg(path[..farthest[0].column + 1], -1)
  expect tail.retreat == queue.plain_leg(path[farthest[farthest.size - 1].column..], 1)
}

test "the drawn queues have still tails that hatching shifts, and moving ones that it doesn't" {
  queues = List.filled_by(100, seed => drawn_queue(u64(seed)))
  kinds = queues.map(
    queue => (Set.of(queue.rows).size > 1, queue.tail().rows().flat_map(rows => rows) != queue.rows)
  )
  (moves, is_shifted) = (each(false, true), each(false, true))
  expect kinds.count(kind => kind == (moves, is_shifted)) >= 5
}

fn growth_below(upstream: [Text]) -> Leg? {
  head: List<Text> = ["##############"]
  tail_in(sketch(head + upstream)).growth
}

test "a step is unseen if hatching is just upstream of it, but not if the map's edge is" {
  expect growth_below(["............##"]) == Leg { meters: 100, seconds: 360 }
  expect growth_below(["...?........##"]) == Leg { meters: 100, seconds: 300 }
  expect growth_below(["............##", each("...........?..", "............?.")]) is none
  expect growth_below(["............##", "???????????..?", "??????????????"])
    == Leg { meters: 100, seconds: 360 }
}

test "hatching doesn't make up for a branch that cleared" {
  tail = tail_in(sketch([
    "########################",
    ".##...............??####",
    "..##..............??####",
    "...############...??####",
    "..................??####",
    "........................",
  ]))
  expect tail.growth is none
}

test "a leg is kept at exactly 5 minutes or --free, and neither is rounded first" {
  (meters, seconds, free_kmh, is_kept) = each(
    (100, 300, 80, true),
    (100, 270, 80, false),
    (5000, 300, 60, true),
    (5100, 300, 60, false),
    (200_100, 12_000, 60, false),
  )
  leg = Leg { meters, seconds }
  expect believed(leg, free_kmh * kmh) == if is_kept { leg } else { none }
}
