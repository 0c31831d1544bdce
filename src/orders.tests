fn Orders.bytes_held(self) -> Int { 4 * @packed_slots.size + 2 * @after_moves.size }

fn Orders.members_by_slot(self, order: Order) -> List<Int> {
  var members = List.filled(@size, -1)
  for member in 0..@size { members[@slot_of(order, member)] = member }
  members
}

test "every order has its own number" {
  size = each(1..=max_group_size)
  orders = Orders.new(size)
  expect orders.members_by_slot(rank(List.filled_by(size, slot => slot))).is_sorted()
  expect orders.bytes_held() == bytes_for(size)
  for order in 0..orders.count {
    expect not orders.members_by_slot(Order(order)).has(-1)
    expect rank(List.filled_by(size, member => Int(orders.slot_of(Order(order), member)))) == order
  }
}

test "a move takes one tile out of the line and puts it back elsewhere" {
  size = each(1..=6)
  orders = Orders.new(size)
  for from in 0..size {
    for to in 0..size {
      for order, after in orders.after_move(from, to) {
        var line = orders.members_by_slot(Order(order))
        line.insert(to, line.remove(from))
        expect orders.members_by_slot(after) == line
      }
    }
  }
}
