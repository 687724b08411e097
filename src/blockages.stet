// Finds where the road may have been blocked. Nobody passes a sensor in a standstill, and a count
// of zero gives no speed, so the map alone would show such road as hatched or even as free.
import graph { UnionFind }
import ./grid { Grid }
import ./road { Position }
import ./screening { Screened }
import ./stops { Stop }

// The road from one sensor to another, during `start..end`.
pub data Area { upstream: Position, downstream: Position, start: Int, end: Int }

// Each part is the road between two neighbors while both are stopped.
pub type Blockage { pub readonly bounds: Area, pub readonly parts: List<Area> }
  claim every part in @parts { part.is_inside(@bounds) }

// Both sensors are in use, and none between them is.
spec fn are_neighbors(sensors: [Screened], first: Int, second: Int) -> Bool {
  0 <= first < second < sensors.size
    and sensors[first].interval is not none
    and sensors[second].interval is not none
    and every between in first + 1..second { sensors[between].interval is none }
}

spec fn Area.has(self, upstream: Screened, downstream: Screened, time: Int) -> Bool {
  @upstream == upstream.position and @downstream == downstream.position and @start <= time < @end
}

spec fn Area.is_inside(self, outer: Area) -> Bool {
  outer.upstream <= @upstream
    and @downstream <= outer.downstream
    and outer.start <= @start
    and @end <= outer.end
}

spec fn are_stopped(upstream: Screened, downstream: Screened, grid: Grid, time: Int) -> Bool {
  grid.has_time(time) and upstream.is_stopped(time) and downstream.is_stopped(time)
}

// Whenever the map shows two stopped neighbors, the road between them is part of a blockage.
pub spec fn misses_none(blockages: [Blockage], sensors: [Screened], grid: Grid) -> Bool {
  every second in 0..sensors.size {
    every first in 0..second {
      every time: Int {
        if are_neighbors(sensors, first, second)
            and are_stopped(sensors[first], sensors[second], grid, time) {
          any blockage in blockages {
            any part in blockage.parts { part.has(sensors[first], sensors[second], time) }
          }
        }
      }
    }
  }
}

// Two neighbors' stops, and the road between them for as long as the map shows both.
data Overlap { upstream: Stop, downstream: Stop, area: Area }

// Takes the sensors as traffic passes them. Returns the blockages by start, and then in that order.
pub fn find(sensors: [Screened], grid: Grid) -> List<Blockage> {
  claim misses_none(result, sensors, grid)

  linked(all_overlaps(sensors, grid))
    .map(blockage_of)
    .sorted_by(each => (each.bounds.start, each.bounds.upstream, each.bounds.downstream))
}

fn all_overlaps(sensors: [Screened], grid: Grid) -> List<Overlap> {
  claim every second in 0..sensors.size {
    every first in 0..second {
      if are_neighbors(sensors, first, second) {
        has_every_overlap(result, sensors[first], sensors[second], grid)
      }
    }
  }

  var overlaps = List<Overlap>(), previous: Size? = none
  for index, sensor in sensors {
    invariant previous == sensors[..index].find_last_where(each => each.interval is not none)

    if sensor.interval is none { continue }
    if previous is some(before) { overlaps += overlaps_of(sensors[before], sensor, grid) }
    previous = index
  }

  overlaps
}

spec fn has_every_overlap(
  overlaps: [Overlap],
  upstream: Screened,
  downstream: Screened,
  grid: Grid,
) -> Bool {
  every time: Int {
    if are_stopped(upstream, downstream, grid, time) {
      any overlap in overlaps { overlap.area.has(upstream, downstream, time) }
    }
  }
}

fn overlaps_of(upstream: Screened, downstream: Screened, grid: Grid) -> List<Overlap> {
  claim has_every_overlap(result, upstream, downstream, grid)

  var overlaps = List<Overlap>()
  for stop in upstream.stops {
    first = downstream.stops.partition_point(other => other.end <= stop.start)
    beyond = downstream.stops.partition_point(other => other.start < stop.end)
    for index in first..beyond {
      other = downstream.stops[index]
      area = Area {
        upstream: upstream.position,
        downstream: downstream.position,
        start: max(max(stop.start, other.start), grid.start),
        end: min(min(stop.end, other.end), grid.time(grid.columns)),
      }

      if area.start < area.end {
        overlaps.push(Overlap { upstream: stop, downstream: other, area })
      }
    }
  }

  overlaps
}

// Overlaps that share a stop are in one group.
fn linked(overlaps: [Overlap]) -> List<List<Area>> {
  claim every overlap in overlaps {
    any group in result { group.has(overlap.area) }
  }

  var sets = UnionFind(), first_with = Map<(Position, Stop), Size>()
  for index, Overlap { upstream, downstream, area } in overlaps {
    for stop in [(area.upstream, upstream), (area.downstream, downstream)] {
      _ = sets.union(index, first_with.get_or_insert(stop, index))
    }
  }

  labels = sets.labels(overlaps.size)
  var groups = Map<Size, List<Area>>()
  for index, overlap in overlaps { groups.get_or_insert(labels[index], []).push(overlap.area) }
  groups.values()
}

fn blockage_of(parts: [Area]) -> Blockage {
  claim result.parts == parts

  var bounds = parts[0]
  for part in parts {
    bounds = Area {
      upstream: min(bounds.upstream, part.upstream),
      downstream: max(bounds.downstream, part.downstream),
      start: min(bounds.start, part.start),
      end: max(bounds.end, part.end),
    }
  }

  Blockage { bounds, parts }
}
