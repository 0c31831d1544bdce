// The position that a search starts from.
import ./board { Board, Cell, Position }
import ./database { Standing }
import ./routes { State }
import ./tables { Tables }

pub data Start { position: Position, gap: Cell, route: State, standings: List<Standing> }

// If there were earlier moves, `route` is the state that they led to.
pub fn Start.new(
  board: Board,
  tables: Tables,
  take position: Position,
  route: State? = none,
) -> Start {
  gap = position.find(board.gap) else panic("a position has a gap")
  Start { gap, route: route else gap, standings: tables.standings(board, position), position }
}

pub fn Start.estimate(self) -> Size { @standings.sum(standing => standing.moves) }
