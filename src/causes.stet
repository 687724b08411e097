// Traces a jam to its cause. A bottleneck holds a jam's head, its downstream end, in one place
// while the tail grows. So the cause is between the two sensors where the head stood longest.
import ./clock { minute }
import ./field { Field, jam_wave_kmh }
import ./grid { Cell, Grid, cell_meters, cell_seconds }
import ./regions { Region }
import ./road { Gap }
import ./sensors { Speed }

const min_standing_seconds = 5 * minute

// A cell of the jam's head, and the working sensors that the jam ends between at that time. The
// sensors are what's known, and the cell is only an estimate.
pub data Site { cell: Cell, gap: Gap }

// The middle of a jam's last cell can fall just short of its last sensor.
pub fn Site.estimate(self, grid: Grid) -> Int {
  max(grid.middle_position(@cell.row), @gap.upstream)
}

pub type Cause =
  | bottleneck(Site)
  | passing_wave(Site)  // the head never stood still, and this is where it began
  | hidden(head: Cell)  // the head seemed to stand, but at hatching or the map's edge
  | began_unseen        // the head never stood still, and the jam came from out of sight

// The place that's blamed, if any is.
pub fn Cause.site(self) -> Site? {
  // The claims on blame go through here, so they'd miss a site that this left out.
  claim if self is :bottleneck(site) | :passing_wave(site) { result == site }

  match self {
    :bottleneck(site) | :passing_wave(site) => site
    :hidden(_) | :began_unseen => none
  }
}

// The site's sensors are working at that time, with no other between them. Their gap overlaps the
// road from the middle of its cell to that of the next, and neither the cell nor the gap is
// hatched.
pub spec fn is_in_sight(field: Field, site: Site) -> Bool {
  field.columns.get(site.cell.column) is some(snapshot)
    and snapshot.has_sensor_at(site.gap.upstream)
    and snapshot.has_sensor_at(site.gap.downstream)
    and site.gap.upstream < site.gap.downstream
    and every spot in snapshot.working {
      not (site.gap.upstream < spot.position < site.gap.downstream)
    }
    and site.gap.upstream < field.grid.exact_middle_position(site.cell.row + 1)
    and field.grid.exact_middle_position(site.cell.row) < site.gap.downstream
    and field.at(site.cell) is not none
    and has_no_hatching(field, site.gap, site.cell.column)
}

spec fn has_no_hatching(field: Field, gap: Gap, column: Int) -> Bool {
  every cell: Cell {
    begins = field.grid.origin + cell.row * cell_meters
    is_between = gap.upstream < begins + cell_meters and begins <= gap.downstream
    if cell.column == column and is_between { field.at(cell) is not none }
  }
}

pub fn find(field: Field, slow: Speed, jam: Region) -> Cause {
  claim if result.site() is some(site) { jam.cells.has(site.cell) and is_in_sight(field, site) }

  heads = jam.heads()
  stays = stays_at_main_place(field, slow, heads)
  if stays.sum(stay => stay.seconds) < min_standing_seconds {
    return wave_from(field, slow, heads[0])
  }

  // The gap where the head stayed longest is blamed, so that a glimpse of a head isn't enough to
  // blame road that was mostly hatched.
  longest = stays.max_by(stay => stay.seconds) else panic("the head stood somewhere")
  head = typical_head(field, slow, heads, longest.gap)

  // A head that moves behind hatching seems to stand just short of it, so that time is no proof.
  was_seen_standing = stays.sum(stay => stay.seen_seconds) >= min_standing_seconds
  if was_seen_standing and site_of(field, slow, head) is some(site) {
    :bottleneck(site)
  } else {
    :hidden(head)
  }
}

// The cause of a jam whose head never stood still.
fn wave_from(field: Field, slow: Speed, first_head: Cell) -> Cause {
  claim if result.site() is some(site) { site.cell == first_head and is_in_sight(field, site) }

  was_in_sight = field.at(first_head.moved(-1, 0)) is not none
  if was_in_sight and site_of(field, slow, first_head) is some(site) {
    :passing_wave(site)
  } else {
    :began_unseen
  }
}

// How long the head stood in one gap, and for how much of that time none of the gap was hatched.
data Stay { gap: Gap, seconds: Int, seen_seconds: Int }

// The stays at the place where the head stood longest. While a sensor is out, a head that hasn't
// moved is in a wider gap, so a place has the stays of one gap and of all that enclose it.
fn stays_at_main_place(field: Field, slow: Speed, heads: [Cell]) -> List<Stay> {
  stays = heads.group_by(head => gap_around(field, slow, head)).map((gap, cells) => Stay {
    gap,
    seconds: standing_seconds(cells),
    seen_seconds: standing_seconds(cells.filter(head => is_in_view(field, gap, head))),
  })

  places = stays.map(inner => stays.filter(stay => stay.gap.encloses(inner.gap)))
  places.max_by(place => place.sum(stay => stay.seconds)) else panic("a jam has a head")
}

// Even a head that never stops spends a while in a wide gap. So the time that a jam's wave needs to
// cross the rows that these heads span doesn't count.
fn standing_seconds(heads: [Cell]) -> Int {
  rows = heads.map(head => head.row)
  (some(lowest), some(highest)) = (rows.min(), rows.max()) else return 0
  crossing_seconds = field.wave_seconds((highest - lowest) * cell_meters, jam_wave_kmh.abs())
  max(heads.size * cell_seconds - crossing_seconds, 0)
}

fn typical_head(field: Field, slow: Speed, heads: [Cell], gap: Gap) -> Cell {
  claim heads.has(result)

  longest = heads.filter(head => gap_around(field, slow, head) == gap)
  median_row = longest.map(head => head.row).sorted()[longest.size / 2]
  typical = longest.filter(head => head.row == median_row)
  typical[typical.size / 2]
}

// The jam ends between the middles of its head and of the cell ahead. If there's a sensor in that
// stretch, its own speed says which side of it. If no sensor is working on one side, the gap ends
// just off the map there.
fn gap_around(field: Field, slow: Speed, head: Cell) -> Gap {
  grid = field.grid
  working = field.columns[head.column].working
  inside = grid.middle_position(head.row)
  outside = grid.middle_position(head.row + 1)
  queued = working.last_where(spot => inside < spot.position < outside and spot.speed < slow)
  front: Int = queued?.position else inside

  positions = working.map(spot => Int(spot.position))
  Gap {
    upstream: positions.filter(each => each <= front).max() else grid.origin - 1,
    downstream: positions.filter(each => each > front).min() else grid.position(grid.rows),
  }
}

// Whether the head and all of its gap are unhatched. Road that's off the map isn't hatched.
fn is_in_view(field: Field, gap: Gap, head: Cell) -> Bool {
  claim if result { field.at(head) is not none }
  claim if result
      and field.grid.has_position(gap.upstream)
      and field.grid.has_position(gap.downstream) {
    has_no_hatching(field, gap, head.column)
  }

  grid = field.grid
  first_row = max(grid.row_at(gap.upstream), 0)
  last_row = min(grid.row_at(gap.downstream), grid.rows - 1)
  for row in first_row..last_row + 1 {
    invariant every cell: Cell {
      if cell.column == head.column and first_row <= cell.row < row { field.at(cell) is not none }
    }

    if field.at(Cell { column: head.column, row }) is none { return false }
  }

  field.at(head) is not none  // Its cell can be just short of the gap.
}

// Speeds between two sensors are interpolated, so the real head could be anywhere between them.
// If any of that road is hatched, nothing is blamed, even though the jam seems to end before it.
// Nor is a gap that runs off the map, since it lacks a sensor at one end.
fn site_of(field: Field, slow: Speed, head: Cell) -> Site? {
  claim if result is some(site) { site.cell == head and is_in_sight(field, site) }

  (gap, grid) = (gap_around(field, slow, head), field.grid)
  is_on_map = grid.origin <= gap.upstream and gap.downstream < grid.position(grid.rows)
  if is_on_map and is_in_view(field, gap, head) { Site { cell: head, gap } } else { none }
}
