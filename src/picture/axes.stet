// The map's margins: times below, interchanges on the left, and posts and sensors on the right.
import markup
import unicode
import ../clock { day, minute }
import ../grid { Grid }
import ../interchanges { Interchange }
import ../road
import ../screening { Screened }
import ../study { Study }
import ../wording/sensor_labels
import ./plot { Plot, bottom, left, right, top }

const max_ticks = 15
const name_spacing = 17.0
const name_columns = 22

pub fn draw(study: Study) -> Html {
  map = Plot { grid: study.field.grid }
  """
    <g id='times' text-anchor='middle'>{times(map)}</g>
    <g id='posts'>{posts(map)}</g>
    <g id='interchanges' text-anchor='end'>{names(map, study.interchanges)}</g>
    <rect class='rule' x='{left}' y='{top}' width='{plot.width}' height='{plot.height}'/>
    <g id='sensors'>{study.sensors.map(sensor => sensor_mark(map, sensor))}</g>
    """
}

// Multiples of the smallest of `steps` that isn't crowded, or else of a multiple of the last.
fn ticks(low: Int, high: Int, steps: [Int]) -> List<Int> {
  needed = (high - low).ceil_div(max_ticks)
  step = steps.first_where(each => each >= needed) else needed.round_up(steps[steps.size - 1])
  var values = List<Int>()
  for multiple in low.ceil_div(step)..=high.floor_div(step) { values.push(multiple * step) }
  values
}

pub fn time_ticks(grid: Grid) -> List<Int> {
  steps = [1, 2, 5, 10, 15, 20, 30, 60, 120, 180, 360, 720, 1440].map(minutes => minutes * minute)
  ticks(grid.start, grid.time(grid.columns), steps)
}

fn times(map: Plot) -> List<Html> {
  var labels = List<Html>()
  for index, time in time_ticks(map.grid) {
    x = map.x_at(time)
    labels.push("<path class='rule' d='M{x} {bottom}v5'/>")
    labels.push("<text x='{x}' y='{bottom + 20.0}'>{clock.hours_and_minutes(time)}</text>\n")
    if index == 0 or time % day == 0 {
      labels.push("<text class='faint' x='{x}' y='{bottom + 36.0}'>{clock.date(time)}</text>\n")
    }
  }

  labels
}

fn posts(map: Plot) -> List<Html> {
  steps = [100, 200, 500, 1000, 2000, 5000, 10_000]
  end = road.last_posted(map.grid.origin, map.grid.position(map.grid.rows))
  ticks(map.grid.origin, end, steps).map(position => {
    y = map.y_at(position)
    """
      <path class='rule' d='M{right} {y}h13'/>
      <text x='{right + 16.0}' y='{y}' dy='4'>{road.post(position).trim_suffix("+000")}</text>
      """
  })
}

fn names(map: Plot, interchanges: [Interchange]) -> List<Html> {
  shown = interchanges
    .filter(each => map.grid.origin <= each.position <= map.grid.position(map.grid.rows))
    .reversed()
  places = shown.map(each => map.y_at(each.position))
  spacing = min(name_spacing, plot.height / F64(shown.size + 1))

  var labels = List<Html>()
  for index, y in spread(places, spacing) {
    name = unicode.truncate(shown[index].name, name_columns)
    size = (0.8 * spacing).round_to(1)
    labels.push("""
      <path class='guide' d='M{left} {places[index]}H{right}'/>
      <path class='rule' d='M{left} {places[index]}h-5L{left - 14.0} {y}'/>
      <text x='{left - 18.0}' y='{y}' dy='0.35em' font-size='{size}'>{name}</text>
      """)
  }

  labels
}

// Moves labels, given from the top down, until they're `spacing` apart.
fn spread(wanted: [F64], spacing: F64) -> List<F64> {
  var places = List<F64>()
  for index, y in wanted {
    highest = if places.last() is some(above) { above + spacing } else { top }
    lowest = bottom - spacing * F64(wanted.size - 1 - index)
    places.push(min(max(y, highest), lowest))
  }

  places
}

fn sensor_mark(map: Plot, sensor: Screened) -> Html {
  rejections = sensor_labels.rejections(sensor)
  class = if rejections.is_empty() { "sensor" } else { "rejected" }
  hint = if rejections.is_empty() { sensor.name } else { rejections.join("\n") }
  "<circle class='{class}' cx='{right + 6.0}' cy='{map.y_at(sensor.position)}' r='3'><title>{hint}</title></circle>\n"
}

expect ticks(-250, 200, [100, 200]) == [-200, -100, 0, 100, 200]
expect ticks(0, 4000, [100]).first_items(3) == [0, 300, 600]

expect spread([200.0, 201.0, 400.0, bottom, bottom], 10.0)
  == [200.0, 210.0, 400.0, bottom - 10.0, bottom]
