// Positions that are kept end to end, so that their memory is known and is all given back at once.
import ./board { Position, Tile }

pub const max_packed_cells = 1 << 16

pub type PackedPositions {
  pub readonly width: Size,
  pub readonly size: Size = 0,
  tiles: List<u16>,
  pub readonly all: ProofOnly<List<Position>> = proof_only([]),
}
  claim @all.size == @size and @tiles.size == @size * @width
  claim every at, position in @all { is_stored(@tiles, at * @width, @width, position) }

spec fn is_stored(tiles: [u16], start: Int, width: Int, position: [Tile]) -> Bool {
  position.size == width
    and 0 <= start <= tiles.size - width
    and every cell, tile in position { tiles[start + cell] == tile }
}

pub fn bytes_each(cell_count: Size) -> Int { 2 * cell_count }

pub fn PackedPositions.new(cell_count: Size, room: Size) -> PackedPositions {
  claim result.size == 0 and result.width == cell_count

  var tiles = List<u16>()
  tiles.reserve(room * cell_count)
  PackedPositions { width: cell_count, tiles }
}

pub fn PackedPositions.push(edit self, position: Position) {
  require position.size == @width
  claim @all == old @all + [position] and @width == old @width

  for tile in position { @tiles.push(u16(tile)) }
  @all = proof_only(@all + [position])
  @size += 1
}

pub fn PackedPositions.get(self, at: Size) -> Position {
  require at < @size
  claim result == @all[at]

  @tiles_of(at).map(tile => Size(tile))
}

pub fn PackedPositions.has_at(self, at: Size, position: Position) -> Bool {
  require at < @size, position.size == @width
  claim result == (@all[at] == position)

  for cell, tile in @tiles_of(at) {
    if tile != position[cell] { return false }
  }

  true
}

inline fn PackedPositions.tiles_of(self, at: Size) -> [u16] { @tiles[at * @width..][..@width] }

// Frees the rest, by way of a copy.
pub fn PackedPositions.keep_first(edit self, count: Size) {
  require count <= @size
  claim @all == (old @all)[..count] and @width == old @width

  @all = proof_only(@all[..count])
  @tiles = copy @tiles[..count * @width]
  @size = count
}
