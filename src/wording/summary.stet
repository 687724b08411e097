// The lines that sum up a study, which the reports and the pictures share.
import ../clock
import ../naming
import ../places { Episode }
import ../road
import ../study { Study }
import ./amounts

pub fn extent(study: Study) -> Text {
  grid = study.field.grid
  period = clock.period(grid.start, grid.time(grid.columns))
  end = road.last_posted(grid.origin, grid.position(grid.rows))
  "{road.post(grid.origin)} to {road.post(end)}, {period}"
}

pub fn coverage(study: Study) -> Text {
  grid = study.field.grid
  hatched = study.field.columns.sum(column => column.rows.count(cell => cell is none))

  // Rounding up keeps 0% for a map with no hatching at all.
  percent = (100 * hatched).ceil_div(grid.columns * grid.rows)
  sensors = study.sensors.size.with_noun("sensor", "sensors")
  "{sensors}, with {percent}% of the map too far from a working one"
}

pub fn total(study: Study) -> Text {
  if study.jams.is_empty() { return "No jams were seen" }
  delay = amounts.vehicle_hours(study.jams.sum(jam => jam.region.delay))
  "{study.jams.size.with_noun("jam", "jams")} cost {delay}"
}

pub fn unseen_causes(study: Study, jams: [Episode]) -> Text? {
  if jams.is_empty() { return none }
  cost = amounts.delay_and_share(study, places.total_delay(jams))
  "{naming.cause_not_seen}: {cost}, in {jams.size.with_noun("jam", "jams")}"
}
