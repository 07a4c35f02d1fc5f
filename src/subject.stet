// What's needed to measure a variable: where its cells are, which are missing, and which are
// neighbors.
import ./field { Field }
import ./missing { Missing }
import ./netcdf { Dimension }

pub data Subject { field: Field, missing: Missing, axis: Axis }

// The dimension along which cells are paired. A cell's neighbor is `stride` cells later, unless
// it's the last of its line of `length` cells.
pub data Axis { stride: Size, length: Size } where stride > 0 and length > 0

pub spec fn Axis.is_line_end(self, cell: Int) -> Bool {
  opaque
  cell / @stride % @length == @length - 1
}

// Returns the position of the dimension to pair cells along: the one that's asked for if the shape
// has it, or else the last that's longer than 1.
pub fn choose_dimension(shape: [Dimension], along: Text?) -> Int? {
  shape.find_last_where(dimension => along == dimension.name)
    else shape.find_last_where(dimension => dimension.length > 1)
}

// With no dimension, no cell has a neighbor.
pub fn Axis.along(shape: [Dimension], dimension: Int?) -> Axis {
  position = dimension else return Axis { stride: 1, length: 1 }
  var axis = Axis { stride: 1, length: shape[position].length }
  for faster in shape[position + 1..] { axis.stride *= faster.length }
  axis
}
