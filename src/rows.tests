test "picking a mask's lanes packs them together" (mask: u16) {
  wanted = List.filled_by(lane_count, lane => u32(lane)).filter(lane => (mask >> lane) & 1 == 1)
  expect pick(row_of(lane => u32(lane)), lanes_in(mask))[..wanted.size] == wanted
}
