// The eight ways up that a tray can be drawn.
import ./grid { Cells, Grid, each_cell, only }

// The rows and columns are reversed first, and then swapped.
pub table Orientation | reverses_rows: Bool | reverses_columns: Bool | swaps_axes: Bool {
  as_drawn            | false               | false                  | false
  left_to_right       | false               | true                   | false
  top_to_bottom       | true                | false                  | false
  half_turn           | true                | true                   | false
  diagonal            | false               | false                  | true
  left_turn           | false               | true                   | true
  right_turn          | true                | false                  | true
  other_diagonal      | true                | true                   | true
}

pub fn Orientation.turn_grid(self, grid: Grid) -> Grid {
  if @swaps_axes { Grid.new(grid.height, grid.width) } else { grid }
}

// Returns where some cells of a grid lie once it's turned.
pub fn Orientation.turn_cells(self, grid: Grid, cells: Cells) -> Cells {
  var turned: Cells = 0
  each_cell(cells, cell => {
    var row = cell / grid.width, column = cell % grid.width
    if @reverses_rows { row = grid.height - 1 - row }
    if @reverses_columns { column = grid.width - 1 - column }
    turned |= only(if @swaps_axes { column * grid.height + row } else { row * grid.width + column })
  })

  turned
}
