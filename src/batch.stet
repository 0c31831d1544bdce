// The moves that a wide searcher tries at one time.
import ./rows { Row, lane_count }

pub const max_rows = 8
pub const batch_size = max_rows * lane_count

pub type RowCount = Int where 0 <= it <= max_rows
pub type Rows = [Row; max_rows]

pub const no_rows: Rows = [rows.zeros; max_rows]

// Each move may give way to two, and a whole row can be stored at any offset.
pub type Offset = Int where 0 <= it <= 2 * batch_size
pub type Column = [u32; 2 * batch_size + lane_count]

pub fn columns(count: Size) -> List<Column> { List.filled(count, [0; 2 * batch_size + lane_count]) }

// What each move does.
pub data Effects {
  edges: Rows = no_rows,
  steps: Rows = no_rows,  // What it adds to the control column, as the estimate rises or falls.
  flips: List<Rows>,      // By column: the bits that it flips.
}

pub fn Effects.new(column_count: Size) -> Effects {
  Effects { flips: List.filled(column_count, no_rows) }
}
