// The shape of the ground, as a square of evenly spaced samples of its height.
import ./sun { Edge }

pub type Side = Int where 1 <= it <= 4096

// x runs east and y runs south.
pub data Relief { side: Side, heights: List<u16> } where heights.size == side * side

pub fn Relief.new(side: Side, height_at: fn(Int, Int) -> u16) -> Relief {
  Relief { side, heights: List.filled_by(side * side, i => height_at(i % side, i / side)) }
}

pub fn Relief.height(self, x: Int, y: Int) -> u16 { @heights[y * @side + x] }

// How many rows a sample is from an edge of the map, and how far it is along its row.
pub fn Relief.row_and_column(self, edge: Edge, x: Int, y: Int) -> (Int, Int) {
  match edge {
    :north => (y, x)
    :south => (@side - 1 - y, x)
    :west => (x, y)
    :east => (@side - 1 - x, y)
  }
}

pub fn Relief.height_from(self, edge: Edge, row: Int, column: Int) -> u16 {
  match edge {
    :north => @height(column, row)
    :south => @height(column, @side - 1 - row)
    :west => @height(row, column)
    :east => @height(@side - 1 - row, column)
  }
}

pub proof fn rows_name_the_same_ground(relief: Relief, edge: Edge, x: Int, y: Int) {
  require 0 <= x < relief.side and 0 <= y < relief.side

  spec place = relief.row_and_column(edge, x, y)
  claim relief.height_from(edge, place.0, place.1) == relief.height(x, y)
}
