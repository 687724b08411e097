import ../grid { Cell }
import ../testing/default_thresholds { usual }
import ../testing/sketched_maps
import ../testing/svg_reader { cells_in }

table expected_shade(mark: sketched_maps.Mark) -> Int? {
  :jammed  => 2
  :heavy   => 7
  :free    => 15
  :hatched => none
}

test "each cell is drawn once, in its shade or hatched" (patch: sketched_maps.Patch) {
  paths = layers(sketched_maps.field_of(patch), usual)
  var drawn: List<(Cell, Int?)> = cells_in(paths.hatched).map(cell => (cell, none))
  for shade, path in paths.shaded {
    for cell in cells_in(path) { drawn.push((cell, shade)) }
  }

  expect drawn.size == 36
  for column, marks in patch {
    for row, mark in marks {
      expect drawn.has((Cell { column, row }, expected_shade(mark)))
    }
  }
}

expect shades.map(shade => shade.to_oklab().0).is_sorted()

expect row_shades([0, none, 200, none, none, none, 800], 3, usual)
  == [2, none, 2, none, none, none, 15]
