type WideCell = Int where 0 <= it < 32
type Direction = Int where 0 <= it < direction_count

test "an edge gives back each of its parts" (
  from: WideCell,
  gap: WideCell,
  direction: Direction,
  number: u16,
) {
  last = with_first_after(new_edge(from, gap, direction), number)
  expect not has_sibling(last) and has_sibling(with_sibling(last))
  for edge in [last, with_sibling(last)] {
    expect from_cell(edge) == from and gap_cell(edge) == gap and direction_of(edge) == direction
    expect first_after(edge) == number
  }
}
