// What's drawn over the speeds: blockages, outlines, tails, bottlenecks and journeys.
import markup
import ../grid { Cell }
import ../journeys { Journey, Point, cell_mm, cell_ms }
import ../regions { Region }
import ../study { Jam, Study }
import ../wording/amounts
import ./axes
import ./plot { Plot }
import ./theme

const label_width = 52.0

// Every jam is outlined. The first `listed` also get their rank and their worst crossing.
pub fn draw(study: Study, listed: Size) -> Html {
  map = Plot { grid: study.field.grid }
  worst = study.jams.first_items(listed)

  // The worst jam's badge goes on last, so that no other hides it.
  var badges = List<Html>()
  for index, jam in reverse worst {
    (x, y) = badge_place(map, jam)
    badges.push(theme.badge(index + 1, x, y))
  }

  """
    {blocked_road(study)}
    <g id='jams'>{study.jams.map(jam => jam_marks(map, jam))}</g>
    <g id='journeys'>{sample_journeys(study)}</g>
    <g id='crossings' class='worst'>{worst.map(jam => track(study, jam.worst_crossing))}</g>
    <g id='badges'>{badges}</g>
    """
}

// The speeds show between the dots. The border keeps a mark visible even if it's under a pixel
// wide.
fn blocked_road(study: Study) -> Html {
  map = Plot { grid: study.field.grid }
  var path = ""
  for blockage in study.blockages {
    for part in blockage.parts {
      (left, right) = (map.x_at(part.start), map.x_at(part.end))
      (bottom, top) = (map.y_at(part.upstream), map.y_at(part.downstream))
      path.add(line([(left, bottom), (right, bottom), (right, top), (left, top)]) + "z")
    }
  }

  """
    <pattern id='dots' width='10' height='10' patternUnits='userSpaceOnUse'>
      <circle cx='5' cy='5' r='1.8' fill='#8a3ffc'/>
    </pattern>
    <path class='blocked' d='{path}'/>
    """
}

// Above the jam's cause, or below it if there's no room. With no cause, in the middle of its tail.
fn badge_place(map: Plot, jam: Jam) -> (F64, F64) {
  if jam.cause.site() is some(site) {
    (x, y) = middle(map, site.cell)
    return (x, if y - 27.0 >= plot.top + 12.0 { y - 27.0 } else { y + 15.0 })
  }

  tails = jam.region.tails()
  middle(map, tails[tails.size / 2])
}

// A triangle that points down at the place.
pub fn cause_mark(at: (F64, F64)) -> Html { "<path class='cause' d='M{at.0} {at.1}l-8 -14h16z'/>" }

fn jam_marks(map: Plot, jam: Jam) -> Html {
  edges = outline(jam.region).map(((start, end)) => line([corner(map, start), corner(map, end)]))
  tail = jam.tail.strokes.map(
    stroke => line(stroke.map(cell => (map.x(F64(cell.column) + 0.5), map.y(F64(cell.row)))))
  )
  cause: Html = match jam.cause.site() {
    some(site) => cause_mark(middle(map, site.cell))
    none => ""
  }

  "<path class='outline' d='{edges.join("")}'/><path class='tail' d='{tail.join("")}'/>{cause}\n"
}

// The sides between the region's cells and any others. A cell stands for its lower left corner.
fn outline(region: Region) -> List<(Cell, Cell)> {
  var sides = List<(Cell, Cell)>()
  for cell in region.cells {
    if not region.has(cell.moved(-1, 0)) { sides.push((cell, cell.moved(0, 1))) }
    if not region.has(cell.moved(0, -1)) { sides.push((cell, cell.moved(1, 0))) }
    if not region.has(cell.moved(1, 0)) { sides.push((cell.moved(1, 0), cell.moved(1, 1))) }
    if not region.has(cell.moved(0, 1)) { sides.push((cell.moved(0, 1), cell.moved(1, 1))) }
  }

  sides
}

// A car sets off at each labeled time, and its travel time is written where it arrives.
fn sample_journeys(study: Study) -> List<Html> {
  map = Plot { grid: study.field.grid }
  var parts = List<Html>(), last_label_x = 0.0
  for time in axes.time_ticks(map.grid) {
    journey =
      journeys.whole_road(study.field, study.settings.thresholds.free, map.grid.column_at(time))
    parts.push(track(study, journey))

    (x, y) = place(map, journey.end())
    if journey.end().cell().row == map.grid.rows and x - last_label_x >= label_width {
      about = if guessed_steps(study, journey).has(true) { "≈" } else { "" }
      parts.push(
        "<text class='arrival' x='{x}' y='{y}' dy='-5'>{about}{amounts.minutes(journey.seconds())}</text>\n"
      )
      last_label_x = x
    }
  }

  parts
}

// The journey's line is dotted where its speed is a guess.
fn track(study: Study, journey: Journey) -> Html {
  map = Plot { grid: study.field.grid }
  var parts = List<Html>(), start = 0
  for run in guessed_steps(study, journey).chunks_by(is_guessed => is_guessed) {
    path = line(journey.points[start..start + run.size + 1].map(point => place(map, point)))
    class = if run[0] { "journey guessed" } else { "journey" }
    parts.push("<path class='halo' d='{path}'/><path class='{class}' d='{path}'/>")
    start += run.size
  }

  "<g>{parts}</g>\n"
}

// For each cell that the car crosses, whether it's hatched or has any blocked road in it.
fn guessed_steps(study: Study, journey: Journey) -> List<Bool> {
  grid = study.field.grid
  cells = journey.points[..journey.points.size - 1].map(point => point.cell())
  var guessed = cells.map(cell => study.field.at(cell) is none)
  for blockage in study.blockages {
    for part in blockage.parts {
      // A car never goes back, so it enters and leaves each part at most once.
      enters = cells.partition_point(
        cell => cell.column < grid.column_at(part.start) or cell.row < grid.row_at(part.upstream)
      )
      leaves = cells.partition_point(
        cell => grid.time(cell.column) < part.end and grid.position(cell.row) < part.downstream
      )
      for step in enters..leaves { guessed[step] = true }
    }
  }

  guessed
}

fn place(map: Plot, point: Point) -> (F64, F64) {
  (map.x(F64(point.ms) / F64(cell_ms)), map.y(F64(point.mm) / F64(cell_mm)))
}

fn middle(map: Plot, cell: Cell) -> (F64, F64) {
  (map.x(F64(cell.column) + 0.5), map.y(F64(cell.row) + 0.5))
}

fn corner(map: Plot, cell: Cell) -> (F64, F64) { (map.x(F64(cell.column)), map.y(F64(cell.row))) }

fn line(points: [(F64, F64)]) -> Text { "M" + points.map(((x, y)) => "{x} {y}").join("L") }

test "an outline goes around a region and its holes, and not through it" {
  var cells = List.filled_by(9, i => Cell { column: i / 3, row: i % 3 })
  expect outline(Region { cells, delay: 0 }).size == 12
  hole = cells.remove(4)
  sides = outline(Region { cells, delay: 0 })
  expect sides.size == 16
  expect sides.has((hole, hole.moved(0, 1))) and sides.has((hole.moved(1, 0), hole.moved(1, 1)))
}
