// Fills the space between the working sensors, by a form of Treiber and Helbing's adaptive
// smoothing. Changes in free traffic travel downstream and changes in a jam travel upstream, so
// each cell is estimated along both directions, and the speeds decide which estimate to believe.
//
// A cell only draws on the nearest working sensor on each side. A kernel of one fixed width would
// blur the places where sensors are close together, and leave steps where they're far apart.
import parallel
import ./clock
import ./grid { Cell, Grid }
import ./road { Position }
import ./screening { Screened }
import ./sensors { Speed, kmh }
import ./traffic { Traffic }

// A wave that travels upstream has a negative speed.
const free_wave_kmh = 70
pub const jam_wave_kmh = -15

// The two estimates count equally at this speed, and one takes over within about this much of it.
const crossover = 55 * kmh
const crossover_width = 15 * kmh

// What a working sensor measures at its own post, which is seldom the middle of a cell.
pub data Spot { position: Position, speed: Speed }

// The road during one column of the grid.
pub data Snapshot {
  working: List<Spot>,   // in order of position
  rows: List<Traffic?>,  // none where the map is hatched
}

pub spec fn Snapshot.has_sensor_at(self, position: Int) -> Bool {
  any spot in @working { spot.position == position }
}

pub data Field { grid: Grid, columns: List<Snapshot> }

// Returns none for a cell that's hatched or off the map.
pub fn Field.at(self, cell: Cell) -> Traffic? {
  try (try @columns.get(cell.column)).rows.get(cell.row)
}

// What's off the map isn't hatched.
pub fn Field.is_hatched(self, cell: Cell) -> Bool {
  0 <= cell.column < @grid.columns and 0 <= cell.row < @grid.rows and @at(cell) is none
}

// A sensor that's working at some time, and what it says then.
data Anchor { sensor: Size, position: Position, now: Traffic }

spec fn in_order(anchors: [Anchor]) -> Bool {
  every j in 0..anchors.size {
    every i in 0..j { anchors[i].position <= anchors[j].position }
  }
}

spec fn is_watched(sensors: [Screened], reach: Int, time: Int, position: Int) -> Bool {
  any sensor in sensors {
    sensor.is_working(time) and (sensor.position - position).abs() <= reach
  }
}

// The cells that have a speed are just those of the grid whose middle is within `reach` meters of a
// working sensor.
pub spec fn Field.is_hatched_beyond(self, reach: Int, sensors: [Screened]) -> Bool {
  every cell: Cell {
    is_on_map = 0 <= cell.column < @grid.columns and 0 <= cell.row < @grid.rows
    (@at(cell) is not none)
      == (is_on_map
        and is_watched(
          sensors,
          reach,
          @grid.exact_middle_time(cell.column),
          @grid.exact_middle_position(cell.row),
        ))
  }
}

// Each column lists the sensors that are working in the middle of it, and no others.
pub spec fn Field.lists_working(self, sensors: [Screened]) -> Bool {
  every column, snapshot in @columns {
    snapshot.lists_working(sensors, @grid.exact_middle_time(column))
  }
}

spec fn Snapshot.lists_working(self, sensors: [Screened], time: Int) -> Bool {
  every position: Position {
    @has_sensor_at(position) == has_working_sensor(sensors, time, position)
  }
}

pub spec fn has_working_sensor(sensors: [Screened], time: Int, position: Int) -> Bool {
  any sensor in sensors { sensor.position == position and sensor.is_working(time) }
}

pub fn fill(sensors: [Screened], grid: Grid, reach: Int) -> Field {
  claim result.grid == grid
  claim result.is_hatched_beyond(reach, sensors)
  claim result.lists_working(sensors)

  columns = parallel.filled_by(
    grid.columns,
    column => snapshot(sensors, grid, reach, grid.middle_time(column)),
  )
  Field { grid, columns }
}

fn snapshot(sensors: [Screened], grid: Grid, reach: Int, time: Int) -> Snapshot {
  claim result.rows.size == grid.rows
  claim every row in 0..grid.rows {
    (result.rows[row] is not none)
      == is_watched(sensors, reach, time, grid.exact_middle_position(row))
  }

  claim result.lists_working(sensors, time)

  anchors = anchors_at(sensors, time)
  rows = List.filled_by(
    grid.rows,
    row => estimate(sensors, anchors, reach, time, grid.middle_position(row)),
  )
  working = anchors.map(anchor => Spot { position: anchor.position, speed: anchor.now.speed })
  Snapshot { working, rows }
}

fn anchors_at(sensors: [Screened], time: Int) -> List<Anchor> {
  claim in_order(result)
  claim every anchor in result {
    anchor.sensor < sensors.size
      and anchor.position == sensors[anchor.sensor].position
      and sensors[anchor.sensor].is_working(time)
  }

  claim every sensor in sensors {
    if sensor.is_working(time) {
      any anchor in result { anchor.position == sensor.position }
    }
  }

  var anchors = List<Anchor>()
  for index, sensor in sensors {
    if traffic.measured(sensor, time) is some(now) {
      anchors.push(Anchor { sensor: index, position: sensor.position, now })
    }
  }

  anchors.sorted_by(anchor => anchor.position)
}

fn estimate(
  sensors: [Screened],
  anchors: [Anchor],
  reach: Int,
  time: Int,
  position: Int,
) -> Traffic? {
  proved require in_order(anchors)
  claim (result is not none)
    == any anchor in anchors { (anchor.position - position).abs() <= reach }

  next = anchors.partition_point(anchor => anchor.position <= position)
  neighbors = anchors[max(next - 1, 0)..min(next + 1, anchors.size)]
  if neighbors.all(anchor => (anchor.position - position).abs() > reach) { return none }
  smoothed(sensors, neighbors, time, position)
}

fn smoothed(sensors: [Screened], neighbors: [Anchor], time: Int, position: Int) -> Traffic {
  free = along_wave(free_wave_kmh, sensors, neighbors, time, position)
  jammed = along_wave(jam_wave_kmh, sensors, neighbors, time, position)
  slowness = F64(crossover - min(free.speed, jammed.speed)) / F64(crossover_width)
  free.toward(jammed, (1.0 + slowness.tanh()) / 2.0)
}

// Interpolates between what the one or two neighbors saw as a wave through this point passed them.
fn along_wave(
  wave_kmh: Int,
  sensors: [Screened],
  neighbors: [Anchor],
  time: Int,
  position: Int,
) -> Traffic {
  first = neighbors[0]
  at_first = first.as_wave_passed(wave_kmh, sensors, time, position)
  second = neighbors.get(1) else return at_first
  share = F64(position - first.position) / F64(second.position - first.position)
  at_first.toward(second.as_wave_passed(wave_kmh, sensors, time, position), share)
}

// If the sensor wasn't working as the wave passed, its present reading is the best that there is.
fn Anchor.as_wave_passed(
  self,
  wave_kmh: Int,
  sensors: [Screened],
  time: Int,
  position: Int,
) -> Traffic {
  seconds = wave_seconds(@position - position, wave_kmh)
  traffic.measured(sensors[@sensor], time + seconds) else @now
}

pub fn wave_seconds(meters: Int, wave_kmh: Int) -> Int { meters * clock.hour / (wave_kmh * 1000) }
