// Trials run side by side, one in each lane of a vector.

pub const width = 16

// One number for each lane.
pub type Row = [Int; width]

pub inline fn least(row: Row) -> Int {
  var low = Int.max_value()
  for lane in 0..width { low = min(low, row[lane]) }
  low
}
