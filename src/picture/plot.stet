// Where the map sits on the page. Time runs to the right, and traffic drives up.
import ../grid { Grid, cell_meters, cell_seconds }

pub const left = 200.0
pub const top = 104.0
pub const width = 1040.0
pub const height = 740.0
pub const right = left + width
pub const bottom = top + height

pub data Plot { grid: Grid }

pub fn Plot.x(self, column: F64) -> F64 { (left + column * width / F64(@grid.columns)).round_to(2) }

pub fn Plot.y(self, row: F64) -> F64 { (bottom - row * height / F64(@grid.rows)).round_to(2) }

pub fn Plot.x_at(self, time: Int) -> F64 { @x(F64(time - @grid.start) / F64(cell_seconds)) }

pub fn Plot.y_at(self, position: Int) -> F64 { @y(F64(position - @grid.origin) / F64(cell_meters)) }

// An SVG transform for shapes that are given in columns and rows.
pub fn Plot.from_cells(self) -> Text {
  "matrix({width / F64(@grid.columns)} 0 0 {-height / F64(@grid.rows)} {left} {bottom})"
}
