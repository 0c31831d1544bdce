// The position that a search starts from.
import ./board { Board, Cell, Position }
import ./database { Standing }
import ./mirror { Mirror }
import ./routes { State }
import ./tables { Tables }

pub data Start {
  route: State,
  views: List<View>,  // The position itself, and then its image if there's a mirror.
}

pub data View { position: Position, gap: Cell, standings: List<Standing> }

// If there were earlier moves, `route` is the state that they led to.
pub fn Start.new(
  board: Board,
  tables: Tables,
  glass: Mirror?,
  position: Position,
  route: State? = none,
) -> Start {
  var views: List<View> = [View.new(board, tables, position)]
  if glass is some(own) { views.push(View.new(board, tables, own.image_of(position))) }
  Start { route: route else views[0].gap, views }
}

pub fn Start.estimate(self) -> Size { @views.map(view => view.estimate()).max() else 0 }

fn View.new(board: Board, tables: Tables, take position: Position) -> View {
  gap = position.find(board.gap) else panic("a position has a gap")
  View { gap, standings: tables.standings(board, position), position }
}

pub fn View.estimate(self) -> Size { @standings.sum(standing => standing.moves) }
