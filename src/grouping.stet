// Divides the tiles into groups.
import parallel
import ./board { Board, Tile }
import ./orders { GroupSize, max_group_size }
import ./symmetry { Symmetry }
import ./tables { Grouping }
import ./twins

pub type Mistake = not_a_tile(word: Text) | repeated(number: Int) | left_out(number: Int) | bad_size

pub fn Mistake.message(self) -> Text {
  match self {
    :not_a_tile(word) => "\"{word}\" isn't one of the tiles"
    :repeated(number) => "tile {number} is listed twice"
    :left_out(number) => "tile {number} isn't in any group"
    :bad_size => "a group has from 1 to {max_group_size} tiles"
  }
}

// Reads the designer's own grouping, such as "1 2 3 / 4 5".
pub fn read(board: Board, text: Str) -> Grouping {
  var groups = Grouping(), listed = Set<Tile>()
  for part in text.split('/') {
    var group = List<Tile>()
    for word in part.words() {
      tile = board.find_tile(word) else fail Mistake.not_a_tile(word)
      if listed.has(tile) { fail Mistake.repeated(board.numbers[tile]) }
      listed.add(tile)
      group.push(tile)
    }

    if GroupSize.of(group.size) is none { fail Mistake.bad_size }
    groups.push(group.sorted())
  }

  for tile in board.tiles() {
    if not listed.has(tile) { fail Mistake.left_out(board.numbers[tile]) }
  }

  groups
}

// Returns the sizes of as many full groups as there can be, and then of one for the other tiles.
pub fn sizes_for(tile_count: Size, full_size: GroupSize) -> List<GroupSize> {
  List.filled_by(tile_count.ceil_div(full_size), group => {
    GroupSize(min(full_size, tile_count - group * full_size))
  })
}

// It makes an attempt from each tile of a small board, but stops when they've placed this many.
const max_attempt_tiles = 1024

// A twin saves building a table, which is worth about as much as keeping four pairs of neighbors
// together. Twice this chose the same groups on the boards that were tried.
const twin_relief = 800

// Makes groups of these sizes. A database only learns how its own tiles get in each other's way,
// so each group is a patch of tiles whose homes are close together.
pub fn patches(board: Board, sizes: [GroupSize]) -> Grouping {
  require sizes.sum() == board.tiles().size

  if sizes.all(size => size == 1) { return board.tiles().map(tile => [tile]) }

  distances = board.goal().map(cell => board.distances(cell))
  strains = board.goal().map(a => board.goal().map(b => strain_between(distances, board.gap, a, b)))
  seeds = board.tiles().sorted_by(tile => -distances[board.gap][tile])
  ways = twins.symmetries_for(board, sizes.map(size => Size(size)))
  pairs = parallel.map(seeds.first_items(max_attempt_tiles.ceil_div(seeds.size)), seed => {
    var traded = grow_patches(board, distances, strains, sizes, seed, [])
    while trade_tiles(strains, edit traded) {}
    alike = grow_patches(board, distances, strains, sizes, seed, ways)
    [traded, alike].map(groups => groups.map(group => group.sorted()))
  })

  attempts = pairs.flatten()
  tightest = attempts.min_by(groups => {
    total = groups.sum(group => group.sum(tile => strain(strains[tile], group)))
    total - twin_relief * twins.find(board, groups).count(twin => twin is not none)
  })

  tightest else panic("there's a tile")
}

// Returns how poor a match two tiles are. Neighbors get in each other's way the most, and so do
// tiles near the gap's home, which has to be reached through them at the end. The square makes a
// stray tile cost more than a long patch. On the boards that were tried, weights of half or twice
// these chose much the same groups.
fn strain_between(distances: [List<Size>], gap: Tile, a: Tile, b: Tile) -> Int {
  if a == b or a == gap or b == gap { return 0 }
  apart = distances[a][b]
  3 * apart * apart - 100 * Int(apart == 1) - 400 / (distances[gap][a] * distances[gap][b])
}

// Starts the first patch at `seed`, and each of the others as far from the gap as it can, so that
// what's left stays in one piece. But where one of the `ways` takes the first patch to free tiles,
// they're the next patch.
fn grow_patches(
  board: Board,
  distances: [List<Size>],
  strains: [List<Int>],
  sizes: [GroupSize],
  seed: Tile,
  ways: [Symmetry],
) -> Grouping {
  var free = board.tiles().filter(tile => tile != seed), groups = Grouping()
  for size in sizes {
    var group: List<Tile> = if groups.is_empty() { [seed] } else { [] }
    if groups.first() is some(first) and first.size == size {
      images = ways.map(way => way.image_of_group(first))
      group = images.first_where(image => image.all(tile => free.has(tile))) else []
      free = free.filter(tile => not group.has(tile))
    }

    while group.size < size {
      best = free.find_min_by(tile => (strain(strains[tile], group), -distances[board.gap][tile]))
      group.push(free.remove(best else panic("the sizes add up to the tiles")))
    }

    groups.push(group)
  }

  groups
}

// Swaps tiles between groups wherever that makes them tighter. Returns whether it swapped any.
fn trade_tiles(strains: [List<Int>], edit groups: Grouping) -> Bool {
  var has_traded = false
  for first in 0..groups.size {
    for second in 0..first {
      groups.edit_two(first, second, (edit ours, edit theirs) => {
        for i in 0..ours.size {
          for j in 0..theirs.size {
            before = strain(strains[ours[i]], ours) + strain(strains[theirs[j]], theirs)
            swap(edit ours[i], edit theirs[j])
            if strain(strains[ours[i]], ours) + strain(strains[theirs[j]], theirs) < before {
              has_traded = true
            } else {
              swap(edit ours[i], edit theirs[j])
            }
          }
        }
      })
    }
  }

  has_traded
}

// Returns how poor a match one tile is for a group.
fn strain(strains_of_tile: [Int], group: [Tile]) -> Int {
  group.sum(other => strains_of_tile[other])
}
