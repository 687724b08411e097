// Gives jams and places their names: an interchange in the gap that's blamed, or else one within
// --near, or else the post. Nothing in the analysis depends on a name.
import ./causes { Site, is_in_sight }
import ./field { Field }
import ./grid { Cell }
import ./interchanges { Interchange }
import ./places { Place }
import ./road { Position }
import ./study { Jam, Study }

pub const cause_not_seen = "Cause not seen"

pub fn jam_name(study: Study, jam: Jam) -> Text {
  match jam.cause {
    :bottleneck(site) => site_name(study, site)
    :passing_wave(site) => "Wave from {site_name(study, site)}"
    :hidden(_) | :began_unseen => cause_not_seen
  }
}

pub fn place_name(study: Study, place: Place) -> Text { site_name(study, place.worst_site()) }

fn site_name(study: Study, site: Site) -> Text {
  interchange_at(study, site)?.name else road.post(site.estimate(study.field.grid))
}

spec fn is_in_gap(position: Int, site: Site) -> Bool {
  site.gap.upstream <= position <= site.gap.downstream
}

spec fn distance(study: Study, site: Site, position: Int) -> Int {
  (position - site.estimate(study.field.grid)).abs()
}

// The cell that holds the position has a speed at the site's time.
spec fn is_unhatched(field: Field, site: Site, position: Position) -> Bool {
  row = (position - field.grid.origin).floor_div(100)
  field.columns.get(site.cell.column) is some(snapshot)
    and 0 <= row < snapshot.rows.size
    and snapshot.rows[row] is not none
}

spec fn could_name(study: Study, site: Site, position: Position) -> Bool {
  if study.interchanges.any(each => is_in_gap(each.position, site)) {
    return is_in_gap(position, site)
  }

  distance(study, site, position) <= study.settings.near
    and study.sensors.first() is some(first)
    and study.sensors.last() is some(last)
    and first.position <= position <= last.position
    and is_unhatched(study.field, site, position)
}

// The interchange that a jam is named for. One in its gap wins, however near the others are.
pub fn interchange_at(study: Study, site: Site) -> Interchange? {
  claim if result is some(found) {
    study.interchanges.has(found) and could_name(study, site, found.position)
  }

  claim every other in study.interchanges {
    if could_name(study, site, other.position) {
      result is some(found)
        and (distance(study, site, found.position), found.position)
          <= (distance(study, site, other.position), other.position)
    }
  }

  // Nobody is sent to an interchange that's too far away, or that no sensor could see.
  claim if result is some(found) and is_in_sight(study.field, site) {
    is_unhatched(study.field, site, found.position)
      and (is_in_gap(found.position, site)
        or 0 < distance(study, site, found.position) <= study.settings.near)
  }

  post = site.estimate(study.field.grid)
  in_gap =
    study.interchanges.filter(each => site.gap.upstream <= each.position <= site.gap.downstream)
  if nearest(in_gap, post) is some(found) {
    proof gap_is_unhatched(study.field, site, found.position)
    return found
  }

  nearby = study.interchanges.filter(
    each => (each.position - post).abs() <= study.settings.near
      and is_seen(study, each.position, site.cell.column)
  )
  nearest(nearby, post)
}

// Road that's hatched, or beyond the first and last sensors, can't be blamed.
fn is_seen(study: Study, position: Position, column: Int) -> Bool {
  study.sensors[0].position <= position <= study.sensors[study.sensors.size - 1].position
    and study.field.at(Cell { column, row: study.field.grid.row_at(position) }) is not none
}

// A tie goes to the one that traffic passes first.
fn nearest(candidates: [Interchange], position: Int) -> Interchange? {
  candidates.min_by(each => ((each.position - position).abs(), each.position))
}

proof fn gap_is_unhatched(field: Field, site: Site, position: Position) {
  require site.gap.upstream <= position <= site.gap.downstream
  claim if is_in_sight(field, site) { is_unhatched(field, site, position) }

  cell = Cell { column: site.cell.column, row: (position - field.grid.origin).floor_div(100) }
  prove if is_in_sight(field, site) { field.at(cell) is not none }
}
