// How a wide searcher packs a position, and a move to try from it, into a few 32-bit *columns*.
//
// The first two are the control and the trail (see counts). The others hold the position itself, in
// one of two schemes.
import ./board { Board, opposite }
import ./counts
import ./edges { max_edges, new_edge, with_first_after, with_sibling }
import ./mirror { Mirror }
import ./orders { GroupSize }
import ./placements
import ./routes { Routes }
import ./stances
import ./start { Start }
import ./tables { Tables }

pub const control_column = 0
pub const trail_column = 1
pub const first_position_column = 2

// A searcher's counts fit in a byte with this limit, even while a runner-up is retraced.
pub const max_limit = 250

pub const max_wide_cells = 32

pub type Scheme = by_placement(placements.Scheme) | by_stance(stances.Scheme)

pub type Layout {
  first_edges: List<u32>,  // By the state of the routes.
  pub readonly edges: List<u32>,
  pub readonly scheme: Scheme,
}
  claim @edges.size <= max_edges

// Returns the size of the part that grows with the groups.
pub fn bytes_for(board: Board, sizes: [GroupSize]) -> Int {
  if board.cell_count() > max_wide_cells { return 0 }
  if placements.suits(board, sizes) { return placements.bytes_for(board, sizes) }
  Set.of(sizes).keys().sum(size => stances.bytes_for(size))
}

// Returns none if the board or the tables are too large. A test can leave out some of the forms, so
// that small tables get those that are meant for large ones.
pub fn find(
  board: Board,
  allowed: Routes,
  tables: Tables,
  forms: [stances.Form] = stances.Form.all,
) -> Layout? {
  if board.cell_count() > max_wide_cells { return none }

  (first_edges, edges) = try find_edges(board, allowed)
  if placements.suits(board, tables.groups.map(group => GroupSize(group.members.size))) {
    return Layout {
      first_edges,
      edges,
      scheme: :by_placement(placements.Scheme.new(board, tables)),
    }
  }

  Layout { first_edges, edges, scheme: :by_stance(try stances.find(board, tables, forms)) }
}

pub fn Layout.mirror(self) -> Mirror? {
  match @scheme {
    :by_placement(_) => none
    :by_stance(scheme) => scheme.mirror
  }
}

fn find_edges(board: Board, allowed: Routes) -> (List<u32>, List<u32>)? {
  claim if result is some((_, all)) { all.size <= max_edges }

  var first_edges = List<u32>(), edges: List<u32> = [0], afters: List<Int> = [0]
  for state in 0..allowed.state_count() {
    (gap, first) = (allowed.gap_in(state), edges.size)
    for direction, neighbor in board.neighbors[gap] {
      after = allowed.after_move(state, direction) else continue
      from = neighbor else panic("the routes bar walls")
      if edges.size > first { edges[edges.size - 1] = with_sibling(edges[edges.size - 1]) }
      afters.push(after)
      edges.push(new_edge(from, gap, opposite(direction)))
    }

    first_edges.push(if edges.size > first { u32(first) } else { 0 })
  }

  if edges.size > max_edges { return none }
  for at in 1..edges.size {
    edges[at] = with_first_after(edges[at], first_edges[afters[at]])
  }

  (first_edges, edges)
}

// Returns the columns for the first move from a position.
pub fn Layout.pack(self, tables: Tables, start: Start, limit: Int) -> List<u32> {
  require start.estimate() <= limit <= max_limit + 2
  claim result.size >= first_position_column
  claim counts.room_in(result[trail_column]) == limit + 2
  claim counts.are_in_range(result[control_column], result[trail_column])

  first = start.views[0].estimate()
  second = if start.views.size > 1 { start.views[1].estimate() } else { 0 }
  control = counts.new_control(u16(@first_edges[start.route]), u8(first), u8(second))
  var columns: List<u32> = [control, counts.new_trail(limit)]
  for view in start.views {
    columns.append(match @scheme {
      :by_placement(scheme) => scheme.columns_for(view)
      :by_stance(scheme) => scheme.columns_for(tables, view)
    })
  }

  columns
}
