// A morning on an imaginary expressway, by Daganzo's cell transmission model. It shares no code
// with the analysis, so tests can check that the analysis finds the causes that are planted here.
// Everything is in kilometers, hours and vehicles.
import math { tau }

const road_km = 26.0
const cell_km = 0.05
const steps_per_minute = 30
const step_hours = 1.0 / 60.0 / F64(steps_per_minute)

// Three lanes.
const free_speed = 82.0
const wave_speed = 16.0
const jam_density = 420.0
const critical_density = jam_density * wave_speed / (free_speed + wave_speed)
const capacity = critical_density * free_speed

const entry_flow = 3500.0

// A share of the traffic leaves just before `km`, and a ramp joins there. The ramp's flow rises by
// `rush_flow` at `rush_hour`.
pub table Junction | title: Str | km: F64 | exit_share: F64 | ramp_flow: F64 | rush_flow: F64
    | rush_hour: F64 {
  liulin   | "柳林桥 Liulin"   | 1.5  | 0.10 | 400.0 | 600.0  | 7.3
  shimen   | "石门桥 Shimen"   | 6.2  | 0.10 | 400.0 | 1550.0 | 7.4
  baita    | "白塔桥 Baita"    | 9.4  | 0.25 | 900.0 | 0.0    | 8.0
  jinhe    | "金河桥 Jinhe"    | 13.0 | 0.12 | 450.0 | 500.0  | 8.1
  wanghai  | "望海桥 Wanghai"  | 17.6 | 0.10 | 400.0 | 1450.0 | 8.2
  songyuan | "松园桥 Songyuan" | 20.8 | 0.25 | 900.0 | 0.0    | 8.0
  airport  | "机场 Airport"    | 25.0 | 0.25 | 500.0 | 0.0    | 8.0
}

// A crash blocks two lanes for 15 minutes.
const crash_km = 23.4
const crash_start = 9.5
const crash_end = 9.75
const crash_capacity = 1500.0

// What passed one place in one minute.
pub data Passage { vehicles: F64, speed: F64 }

pub type Road { densities: List<F64> }

pub fn Road.new() -> Road {
  Road { densities: List.filled(cell_at(road_km), entry_flow / free_speed) }
}

fn cell_at(km: F64) -> Int {
  (km / cell_km).round().to_int() else panic("a post is finite")
}

// Runs the minute that begins `minute` after midnight, and returns what passed each post.
pub fn Road.run_minute(edit self, minute: Int, posts_km: [F64]) -> List<Passage> {
  var flows = List.filled(posts_km.size, 0.0), densities = List.filled(posts_km.size, 0.0)
  for step in 0..steps_per_minute {
    hour = F64(minute * steps_per_minute + step) * step_hours
    crossings = @crossings(hour)
    for index, km in posts_km {
      flows[index] += crossings[cell_at(km) + 1].leaving
      densities[index] += @densities[cell_at(km)]
    }

    for cell in 0..@densities.size {
      @densities[cell] += (crossings[cell].entering - crossings[cell + 1].leaving) * step_hours
        / cell_km
    }
  }

  List.filled_by(posts_km.size, index => Passage {
    vehicles: flows[index] * step_hours,
    speed: flows[index] / densities[index],
  })
}

// The flows out of one cell and into the next, which differ only at a ramp.
data Crossing { leaving: F64, entering: F64 }

fn through(flow: F64) -> Crossing { Crossing { leaving: flow, entering: flow } }

// The crossing into each cell, and then the one off the end of the road.
fn Road.crossings(self, hour: F64) -> List<Crossing> {
  var crossings =
    List.filled_by(@densities.size + 1, cell => through(min(@demand(cell), @supply(cell))))
  for junction in Junction.all {
    merge = cell_at(junction.km)
    crossings[merge - 1] = @exit(merge - 1, junction.exit_share)
    crossings[merge] = @merge(merge, junction, hour)
  }

  if crash_start <= hour < crash_end {
    edit blocked = crossings[cell_at(crash_km)]
    blocked = through(min(blocked.leaving, crash_capacity))
  }

  crossings
}

// The flow that wants to enter the cell.
fn Road.demand(self, cell: Int) -> F64 {
  if cell == 0 { entry_flow } else { min(@densities[cell - 1] * free_speed, capacity) }
}

// The flow that the cell has room for.
fn Road.supply(self, cell: Int) -> F64 {
  if cell == @densities.size { return capacity }
  min((jam_density - @densities[cell]) * wave_speed, capacity)
}

fn Road.exit(self, cell: Int, share: F64) -> Crossing {
  leaving = min(@demand(cell), @supply(cell) / (1.0 - share))
  Crossing { leaving, entering: leaving * (1.0 - share) }
}

// Once a queue has formed, a merge passes less, and in surges that send stop-and-go waves upstream.
fn Road.merge(self, cell: Int, junction: Junction, hour: F64) -> Crossing {
  rush = (-((hour - junction.rush_hour) / 0.8).powi(2)).exp()
  surge = 0.87 + 0.1 * (tau * hour / 0.19).sin() + 0.05 * (tau * hour / 0.31).sin()
  is_queued = @densities[cell - 2] > 1.5 * critical_density
  room = if is_queued { min(@supply(cell), surge * capacity) } else { @supply(cell) }
  ramp = min(junction.ramp_flow + rush * junction.rush_flow, 0.45 * room)
  leaving = min(@demand(cell), room - ramp)
  Crossing { leaving, entering: leaving + ramp }
}
