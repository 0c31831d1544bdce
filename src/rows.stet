// Rows of 16 numbers, which a `simd fn` works on all at once.

pub const lane_count = 16

pub type Row = [u32; lane_count]
pub type Lane = Int where 0 <= it < lane_count

pub const zeros: Row = [0; lane_count]

pub inline fn row_of(value: fn(Lane) -> u32) -> Row {
  var row = [u32(0); lane_count]
  for lane in 0..lane_count { row[lane] = value(lane) }
  row
}

pub inline fn load(numbers: [u32], at: Size) -> Row {
  part = numbers[at..at + lane_count]
  row_of(lane => part[lane])
}

pub inline fn store(edit numbers: [u32], at: Size, row: Row) {
  edit part = numbers[at..at + lane_count]
  for lane in 0..lane_count { part[lane] = row[lane] }
}

pub inline fn gather(numbers: [u32], at: Row) -> Row { row_of(lane => numbers[at[lane]]) }
