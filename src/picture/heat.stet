// Paints the speed field, and hatches what's unknown.
import markup
import ../field { Field }
import ../regions { Thresholds }
import ../sensors { Speed, kmh }
import ./plot { Plot }
import ./theme

// Half of the shades are for slow traffic, so the step from orange to yellow is a jam's edge.
const shades = theme.slow_shades + theme.fast_shades
const half = shades.size / 2

// That's a day, at about three to a pixel. More detail would only make the file slow to open.
const max_shaded_columns = 2880

fn shade_of(speed: Speed, thresholds: Thresholds) -> Int {
  claim 0 <= result < 2 * half
  claim (result < half) == (speed < thresholds.slow)

  if speed < thresholds.slow { return half * speed / thresholds.slow }
  if speed >= thresholds.free { return 2 * half - 1 }
  half + half * (speed - thresholds.slow) / (thresholds.free - thresholds.slow)
}

// Each group of columns is shaded by its mean speed, but hatching stays exact.
fn row_shades(speeds: [Speed?], group_size: Int, thresholds: Thresholds) -> List<Int?> {
  var cells = List<Int?>()
  for group in speeds.chunks(group_size) {
    known = group.filter_map(speed => speed)
    total = known.sum(speed => Int(speed))
    for speed in group {
      cells.push(speed.map(_ => shade_of(total / known.size, thresholds)))
    }
  }

  cells
}

// SVG paths in columns and rows, with a rectangle for each run of like cells along a row.
data Layers { shaded: List<Text>, hatched: Text }

fn layers(field: Field, thresholds: Thresholds) -> Layers {
  var paths = Layers { shaded: List.filled(shades.size, ""), hatched: "" }
  group_size = field.grid.columns.ceil_div(max_shaded_columns)
  for row in 0..field.grid.rows {
    cells = row_shades(field.columns.map(column => column.rows[row]?.speed), group_size, thresholds)
    var column = 0
    for run in cells.chunks_by(shade => shade) {
      edit path = if run[0] is some(shade) { paths.shaded[shade] } else { paths.hatched }
      path.add("M{column} {row}h{run.size}v1h-{run.size}z")
      column += run.size
    }
  }

  paths
}

pub fn draw(field: Field, thresholds: Thresholds) -> Html {
  paths = layers(field, thresholds)
  transform = Plot { grid: field.grid }.from_cells()
  var painted = List<Html>()
  for shade, path in paths.shaded { painted.push("<path fill='{shades[shade]}' d='{path}'/>\n") }

  """
    <pattern id='hatch' width='7' height='7' patternUnits='userSpaceOnUse' patternTransform='rotate(45)'>
      <rect width='7' height='7' fill='#f4f4f4'/><rect width='1.6' height='7' fill='#9aa0a6'/>
    </pattern>
    <clipPath id='unknown'><path transform='{transform}' d='{paths.hatched}'/></clipPath>
    <g id='speeds' transform='{transform}' shape-rendering='crispEdges'>{painted}</g>
    <rect width='{plot.right}' height='{plot.bottom}' fill='url(#hatch)' clip-path='url(#unknown)'/>
    """
}

// The scale of shades, which is 256 pixels wide.
pub fn scale(thresholds: Thresholds) -> Html {
  var parts = List<Html>()
  for index, shade in shades {
    parts.push("<rect x='{16 * index}' width='16' height='14' fill='{shade}'/>")
  }

  """
    <g shape-rendering='crispEdges'>{parts}</g>
    <text y='30'>0</text>
    <text x='128' y='30' text-anchor='middle'>{thresholds.slow / kmh}</text>
    <text x='256' y='30' text-anchor='end'>{thresholds.free / kmh}+ km/h</text>
    """
}
