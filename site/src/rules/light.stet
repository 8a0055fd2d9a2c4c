// Which ground the sun reaches. The rules and the picture both get their light from here.
//
// The sun's rays are one sample apart, and each sample is judged on the ray that passes nearest to
// it. A ray is named by the column at which it crosses the first row, which may be off the map.
import ./relief { Relief }
import ./sun { Sun, parts }

// The rule: all the ground toward the sun is lower, as seen from here, than the sun is.
pub spec fn sun_clears_horizon(relief: Relief, sun: Sun, x: Int, y: Int) -> Bool {
  (row, column) = relief.row_and_column(sun.edge, x, y)
  is_clear(relief, sun, column - sun.shift(row), row)
}

spec fn is_clear(relief: Relief, sun: Sun, ray: Int, row: Int) -> Bool {
  every sunward in 0..row { is_below_sun(relief, sun, ray, sunward, row) }
}

spec fn is_below_sun(relief: Relief, sun: Sun, ray: Int, sunward: Int, row: Int) -> Bool {
  opaque

  require 0 <= sunward < row < relief.side and -relief.side <= ray < 2 * relief.side
  claim result == (level(relief, sun, ray, sunward) < level(relief, sun, ray, row))

  ground(relief, sun, ray, sunward) - ground(relief, sun, ray, row) < (row - sunward) * sun.drop
}

// The height of the ground under a ray, in parts of a height. Off the map, nothing casts a shadow.
fn ground(relief: Relief, sun: Sun, ray: Int, row: Int) -> Int {
  claim result >= 0

  column = ray + sun.shift(row)
  if column < 0 or column >= relief.side { return 0 }
  ground_beside(relief, sun, row, column, sun.offset(row))
}

// The ground slopes evenly from each sample to the next. `offset` is in parts of a sample.
fn ground_beside(relief: Relief, sun: Sun, row: Int, column: Int, offset: Int) -> Int {
  neighbor = if offset < 0 { max(column - 1, 0) } else { min(column + 1, relief.side - 1) }
  Int(relief.height_from(sun.edge, row, column)) * (parts - offset.abs())
    + Int(relief.height_from(sun.edge, row, neighbor)) * offset.abs()
}

// How far each sample stands above the shadow of the ground between it and the sun, by its row and
// column. A sample is lit if that's above zero, and the more so the more it faces the sun.
//
// Looking along every ray from every sample would take seconds. So this crosses the map once, and
// each ray remembers the highest level that it has met.
pub fn clearances(relief: Relief, sun: Sun) -> List<List<Int>> {
  claim result.size == relief.side
  claim every row in 0..relief.side { is_judged_rightly(relief, sun, row, result[row]) }

  var rows = List<List<Int>>()
  var peaks = List.filled(3 * relief.side, -1)
  for row in 0..relief.side { rows.push(cross_row(relief, sun, row, edit peaks)) }

  rows
}

fn cross_row(relief: Relief, sun: Sun, row: Int, edit peaks: [Int]) -> List<Int> {
  proved require 0 <= row < relief.side and are_peaks_before(relief, sun, row, peaks)
  claim are_peaks_before(relief, sun, row + 1, peaks)
  claim is_judged_rightly(relief, sun, row, result)

  (first_slot, offset) = (relief.side - sun.shift(row), sun.offset(row))
  var margins = List.filled(relief.side, 0)
  for column in 0..relief.side {
    invariant margins.size == relief.side and every done in 0..column {
      (margins[done] > 0) == is_clear(relief, sun, done - sun.shift(row), row)
    }

    invariant every slot in 0..peaks.size {
      rows_crossed = if first_slot <= slot < first_slot + column { row + 1 } else { row }
      peaks[slot] == peak(relief, sun, slot - relief.side, rows_crossed)
    }

    proof peak_decides(relief, sun, column - sun.shift(row), row)

    here = ground_beside(relief, sun, row, column, offset) + row * sun.drop
    margins[column] = here - peaks[first_slot + column]
    peaks[first_slot + column] = max(peaks[first_slot + column], here)
  }

  margins
}

pub spec fn is_judged_rightly(relief: Relief, sun: Sun, row: Int, margins: [Int]) -> Bool {
  margins.size == relief.side and every column in 0..relief.side {
    (margins[column] > 0) == is_clear(relief, sun, column - sun.shift(row), row)
  }
}

// A ray may begin a whole map's width to either side, so its slot is its name plus that width.
spec fn are_peaks_before(relief: Relief, sun: Sun, row: Int, peaks: [Int]) -> Bool {
  peaks.size == 3 * relief.side
    and every slot in 0..peaks.size { peaks[slot] == peak(relief, sun, slot - relief.side, row) }
}

// The highest level that a ray meets on the map before this row. A level is a height on ground that
// has been tilted until the sun's rays are horizontal.
spec fn peak(relief: Relief, sun: Sun, ray: Int, row: Int) -> Int {
  claim every sunward in 0..row {
    if row <= relief.side and 0 <= ray + sun.shift(sunward) < relief.side {
      level(relief, sun, ray, sunward) <= result
    }
  }

  if row <= 0 or row > relief.side { return -1 }
  earlier = peak(relief, sun, ray, row - 1)
  if not (0 <= ray + sun.shift(row - 1) < relief.side) { return earlier }
  max(earlier, level(relief, sun, ray, row - 1))
}

spec fn level(relief: Relief, sun: Sun, ray: Int, row: Int) -> Int {
  ground(relief, sun, ray, row) + row * sun.drop
}

// The row that has the peak, or -1 if the ray hasn't reached the map yet.
spec fn row_of_peak(relief: Relief, sun: Sun, ray: Int, row: Int) -> Int {
  claim result == -1 or 0 <= result < row
  claim peak(relief, sun, ray, row)
    == if result == -1 { -1 } else { level(relief, sun, ray, result) }

  if row <= 0 or row > relief.side { return -1 }
  if peak(relief, sun, ray, row) > peak(relief, sun, ray, row - 1) { return row - 1 }
  row_of_peak(relief, sun, ray, row - 1)
}

// Ground is above its ray's peak exactly when nothing hides the sun from it.
proof fn peak_decides(relief: Relief, sun: Sun, ray: Int, row: Int) {
  require 0 <= row < relief.side and -relief.side <= ray < 2 * relief.side
  claim (level(relief, sun, ray, row) > peak(relief, sun, ray, row))
    == is_clear(relief, sun, ray, row)

  spec highest = row_of_peak(relief, sun, ray, row)
  prove if highest >= 0 and is_clear(relief, sun, ray, row) {
    is_below_sun(relief, sun, ray, highest, row)
  }
}

// How steeply the skyline rises toward the sun, in the units of `Sun.drop`. A skyline that's below
// the level counts as level.
pub fn skyline(relief: Relief, sun: Sun, x: Int, y: Int) -> Int {
  require 0 <= x < relief.side and 0 <= y < relief.side
  claim (result < sun.drop) == sun_clears_horizon(relief, sun, x, y)

  (row, column) = relief.row_and_column(sun.edge, x, y)
  ray = column - sun.shift(row)
  here = ground(relief, sun, ray, row)
  var steepest = 0
  for sunward in 0..row {
    invariant (steepest < sun.drop)
      == every seen in 0..sunward { is_below_sun(relief, sun, ray, seen, row) }

    slope = (ground(relief, sun, ray, sunward) - here) / (row - sunward)
    prove (slope < sun.drop) == is_below_sun(relief, sun, ray, sunward, row) by {
      unfold is_below_sun(relief, sun, ray, sunward, row)
    }

    steepest = max(steepest, slope)
  }

  steepest
}
