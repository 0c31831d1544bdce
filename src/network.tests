// Returns a set of a block's orders, given each one's address.
fn set_of<n>(addresses: [Address], has: fn(Size) -> Bool, size: GroupSize) -> [Row; n] {
  var by_family = [u32(0); max_block_families], set = [rows.zeros; n]
  for at, address in addresses { by_family[address.family] |= u32(has(at)) << address.bit }
  for row in 0..n {
    set[row] = row_of(lane => by_family[family_in(size, row, lane)])
  }

  set
}

// A network copies each bit from one place. So ten sets, in which each order spells out its own
// number, show where every bit comes from.
fn expect_taken_back<n>(size: GroupSize) {
  all = Orders.new(size)
  (networks, blocks) = (Networks<n>.new(all, size), block_count(size))
  block_size = all.count / blocks
  addresses = List.filled_by(block_size, at => address_of(Order(at), size))
  sources = List.filled_by(10, bit => set_of<n>(addresses, at => ((at + 1) >> bit) & 1 == 1, size))
  for number, network in networks.all {
    (move, block) = (number / blocks, number % blocks)
    after = all.after_move(move / size, move % size)[block * block_size..(block + 1) * block_size]
    expect after.all(order => order / block_size == networks.source_blocks[number])
    for bit, source in sources {
      before = set_of<n>(addresses, at => ((after[at] % block_size + 1) >> bit) & 1 == 1, size)
      for row in 0..n { expect network.take_back(source, row) == before[row] }
    }
  }
}

// The networks don't depend on the board, so these are all that there are.
test "a network takes back every move of every order" {
  size = each(4..=8)
  if rows_for(size) == 1 { expect_taken_back<1>(size) } else { expect_taken_back<2>(size) }
}

test "a set of one order has just that order's bit" {
  size = each(4..=8)
  block_size = orders.count_for(size) / block_count(size)
  addresses = List.filled_by(block_size, at => address_of(Order(at), size))
  for order in 0..orders.count_for(size) by 7 {
    (address, place) = (address_of(Order(order), size), order % block_size)
    expect address == Address { ..addresses[place], block: order / block_size }
    if rows_for(size) == 1 {
      expect only<1>(address, size) == set_of<1>(addresses, at => at == place, size)
    } else {
      expect only<2>(address, size) == set_of<2>(addresses, at => at == place, size)
    }
  }
}
