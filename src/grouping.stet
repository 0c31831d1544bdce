// Divides the tiles into groups.
import ./board { Board, Tile }
import ./orders { GroupSize }
import ./tables { Grouping }

// Returns the sizes of as many full groups as there can be, and then of one for the other tiles.
pub fn sizes_for(tile_count: Size, full_size: GroupSize) -> List<GroupSize> {
  List.filled_by(tile_count.ceil_div(full_size), group => {
    GroupSize(min(full_size, tile_count - group * full_size))
  })
}

// Makes groups of these sizes. A database only learns how its own tiles get in each other's way,
// so each group is a patch of tiles whose homes are close together.
pub fn patches(board: Board, sizes: [GroupSize]) -> Grouping {
  require sizes.sum() == board.tiles().size

  if sizes.all(size => size == 1) { return board.tiles().map(tile => [tile]) }

  distances = board.goal().map(cell => board.distances(cell))
  var groups = grow_patches(board, distances, sizes)
  while trade_tiles(distances, edit groups) {}
  groups.map(group => group.sorted())
}

// Starts each patch as far from the gap as it can, so that what's left stays in one piece.
fn grow_patches(board: Board, distances: [List<Size>], sizes: [GroupSize]) -> Grouping {
  var free = board.tiles(), groups = Grouping()
  for size in sizes {
    var group = List<Tile>()
    for _ in 0..size {
      best = free.find_min_by(tile => (spread(distances[tile], group), -distances[board.gap][tile]))
      group.push(free.remove(best else panic("the sizes add up to the tiles")))
    }

    groups.push(group)
  }

  groups
}

// Swaps tiles between groups wherever that makes them tighter. Returns whether it swapped any.
fn trade_tiles(distances: [List<Size>], edit groups: Grouping) -> Bool {
  var has_traded = false
  for first in 0..groups.size {
    for second in 0..first {
      groups.edit_two(first, second, (edit ours, edit theirs) => {
        for i in 0..ours.size {
          for j in 0..theirs.size {
            before = spread(distances[ours[i]], ours) + spread(distances[theirs[j]], theirs)
            swap(edit ours[i], edit theirs[j])
            if spread(distances[ours[i]], ours) + spread(distances[theirs[j]], theirs) < before {
              has_traded = true
            } else {
              swap(edit ours[i], edit theirs[j])
            }
          }
        }
      })
    }
  }

  has_traded
}

// Returns how far one tile is from a group. Squares make a stray tile cost more than a long patch.
fn spread(distances_from_tile: [Size], group: [Tile]) -> Int {
  group.sum(other => distances_from_tile[other].pow(2))
}
