// Reads a finished picture back, to find where on the page things are drawn.
import ../grid { Cell }

// The part of `text` after the first `start`, up to the next `end`.
pub fn between(text: Str, start: Str, end: Str) -> Text {
  rest = text.cut_text(start).1 else panic("the picture lacks a part")
  Text(rest.cut_text(end).0)
}

// The points in a path of straight lines, or the pairs in a list of numbers.
pub fn points_in(path: Str) -> List<(F64, F64)> {
  numbers = path.split_in(ascii_set("ML ")).filter_map(word => word.to_float())
  numbers.chunks(2).map(pair => (pair[0], pair[1]))
}

pub fn cells_in(path: Str) -> List<Cell> {
  var cells = List<Cell>()
  for rectangle in path.split('M').list()[1..] {
    [column, row, size, ..] = rectangle.split_in(ascii_set(" hv")).filter_map(word => word.to_int())
      else panic("that's not a rectangle")
    expect rectangle == "{column} {row}h{size}v1h-{size}z"
    for step in 0..size { cells.push(Cell { column: column + step, row }) }
  }

  cells
}

pub data Hatching { cells: Set<Cell>, corner: (F64, F64), cell_size: (F64, F64) }

pub fn hatching_in(picture: Str) -> Hatching {
  clip = between(picture, "<clipPath id='unknown'>", "</clipPath>")
  matrix = between(clip, "matrix(", ")")
  [across, up, corner] = points_in(matrix) else panic("a matrix has six numbers")

  // The speeds line up with the hatching, and the pattern shows wherever the clip lets it.
  expect picture.contains("<g id='speeds' transform='matrix({matrix})'")
  expect picture.contains(
    "<rect width='1240' height='844' fill='url(#hatch)' clip-path='url(#unknown)'/>"
  )

  Hatching {
    cells: Set.of(cells_in(between(clip, " d='", "'"))),
    corner,
    cell_size: (across.0, up.1),
  }
}

// The cell that's painted under a point of the page.
pub fn Hatching.cell_under(self, point: (F64, F64)) -> Cell {
  Cell {
    column: ((point.0 - @corner.0) / @cell_size.0).floor().to_int() else panic("it's finite"),
    row: ((point.1 - @corner.1) / @cell_size.1).floor().to_int() else panic("it's finite"),
  }
}

// Each two points of `outline` are one side, and `cause` is the tip of the cause's mark.
pub data DrawnJam { outline: List<(F64, F64)>, cause: (F64, F64)? }

pub fn jams_in(picture: Str) -> List<DrawnJam> {
  between(picture, "<g id='jams'>", "</g>").lines().map(line => DrawnJam {
    outline: points_in(between(line, "class='outline' d='", "'")),
    cause: line.cut_text("class='cause' d='").1.map(path => points_in(path.cut('l').0)[0]),
  })
}

// A line to the right from a point that's inside crosses the outline an odd number of times.
pub fn DrawnJam.surrounds(self, point: (F64, F64)) -> Bool {
  crossed = @outline.chunks(2)
    .filter(side => side[0].0 > point.0 and (side[0].1 < point.1) != (side[1].1 < point.1))
  crossed.size % 2 == 1
}

// Where the map shows a jam's rank.
pub fn badge_in(picture: Str, rank: Int) -> (F64, F64)? {
  badges = between(picture, "<g id='badges'>", "id='ranking'")
  badge = try badges.lines().first_where(line => line.contains(">{rank}</text>"))
  points_in(between(badge, "translate(", ")"))[0]
}

// The four corners of each mark for a blockage.
pub fn blocked_in(picture: Str) -> List<List<(F64, F64)>> {
  path = between(picture.cut_text("id='legend'").0, "class='blocked' d='", "'")
  path.split('z').filter(part => not part.is_empty()).map(part => points_in(part))
}

pub data Step { start: (F64, F64), end: (F64, F64), is_dotted: Bool }

// `time` is the label where the car arrives, if it has one.
pub data DrawnJourney { steps: List<Step>, time: Text? }

pub fn sample_journeys_in(picture: Str) -> List<DrawnJourney> {
  between(picture, "<g id='journeys'>", "<g id='crossings'").split_text("<g>")[1..].map(group => {
    var steps = List<Step>()
    for tag in group.split('<').filter(tag => tag.contains("class='journey")) {
      points = points_in(between(tag, " d='", "'"))
      for i in 1..points.size {
        steps.push(Step {
          start: points[i - 1],
          end: points[i],
          is_dotted: tag.contains("guessed"),
        })
      }
    }

    DrawnJourney { steps, time: group.cut_text("dy='-5'>").1.map(rest => Text(rest.cut('<').0)) }
  })
}
