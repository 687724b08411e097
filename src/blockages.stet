// Finds where the road may have been blocked. Nobody passes a sensor in a standstill, and a count
// of zero gives no speed, so the map alone would show such road as hatched or even as free.
import graph { UnionFind }
import ./grid { Grid }
import ./road { Position }
import ./screening { Screened, Stop }

// The road from one sensor to another, during `start..end`.
pub data Area { upstream: Position, downstream: Position, start: Int, end: Int }

// Each part is the road between two neighbors while both are stopped.
pub data Blockage { bounds: Area, parts: List<Area> }

// Two neighbors' stops, and the road between them for as long as the map shows both.
data Overlap { upstream: Stop, downstream: Stop, area: Area }

// Takes the sensors as traffic passes them. Returns the blockages by start, and then in that order.
pub fn find(sensors: [Screened], grid: Grid) -> List<Blockage> {
  var overlaps = List<Overlap>(), previous: Size? = none
  for index, sensor in sensors {
    if sensor.interval is none { continue }
    if previous is some(before) { overlaps += overlaps_of(sensors[before], sensor, grid) }
    previous = index
  }

  linked(overlaps)
    .map(blockage_of)
    .sorted_by(each => (each.bounds.start, each.bounds.upstream, each.bounds.downstream))
}

fn overlaps_of(upstream: Screened, downstream: Screened, grid: Grid) -> List<Overlap> {
  var overlaps = List<Overlap>()
  for stop in upstream.stops {
    first = downstream.stops.partition_point(other => other.end <= stop.start)
    beyond = downstream.stops.partition_point(other => other.start < stop.end)
    for index in first..beyond {
      other = downstream.stops[index]
      area = Area {
        upstream: upstream.position,
        downstream: downstream.position,
        start: max(max(stop.start, other.start), grid.start),
        end: min(min(stop.end, other.end), grid.time(grid.columns)),
      }

      if area.start < area.end {
        overlaps.push(Overlap { upstream: stop, downstream: other, area })
      }
    }
  }

  overlaps
}

// Overlaps that share a stop are in one group.
fn linked(overlaps: [Overlap]) -> List<List<Area>> {
  var sets = UnionFind(), first_with = Map<(Position, Stop), Size>()
  for index, Overlap { upstream, downstream, area } in overlaps {
    for stop in [(area.upstream, upstream), (area.downstream, downstream)] {
      _ = sets.union(index, first_with.get_or_insert(stop, index))
    }
  }

  labels = sets.labels(overlaps.size)
  var groups = Map<Size, List<Area>>()
  for index, overlap in overlaps { groups.get_or_insert(labels[index], []).push(overlap.area) }
  groups.values()
}

fn blockage_of(parts: [Area]) -> Blockage {
  var bounds = parts[0]
  for part in parts {
    bounds = Area {
      upstream: min(bounds.upstream, part.upstream),
      downstream: max(bounds.downstream, part.downstream),
      start: min(bounds.start, part.start),
      end: max(bounds.end, part.end),
    }
  }

  Blockage { bounds, parts }
}
