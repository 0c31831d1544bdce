import random

// Puts one order in a set, and checks that taking a move back gives just the order that it came
// from.
fn expect_taken_back<n>(size: GroupSize) {
  all = Orders.new(size)
  networks = Networks<n>.new(all, size)
  var rng = random.new(1)
  for _ in 0..200 {
    (from, to, order) = (rng.below(size), rng.below(size), Order(rng.below(all.count)))
    (before, after) = (spot_for(order, size), spot_for(all.after_move(from, to)[order], size))
    number = (from * size + to) * block_count(size) + before.block
    expect networks.source_blocks[number] == after.block
    for row in 0..n {
      expect networks.all[number].take_back(only<n>(after, size), row) == only<n>(before, size)[row]
    }
  }
}

test "a network takes back any move" {
  size = each(4..=7)
  if rows_for(size) == 1 { expect_taken_back<1>(size) } else { expect_taken_back<2>(size) }
}
