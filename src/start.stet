// The position that a search starts from.
import ./board { Board, Cell, Position }
import ./database { Standing }
import ./mirror { Mirror }
import ./routes { State }
import ./tables { Tables }

pub data Start {
  route: State,
  views: List<View>,  // The position itself, and then its image if there's a mirror.
}

pub data View { position: Position, gap: Cell, standings: List<Standing> }

// If there were earlier moves, `route` is the state that they led to.
pub fn Start.new(
  board: Board,
  tables: Tables,
  glass: Mirror?,
  position: Position,
  route: State? = none,
) -> Start {
  // No solution is shorter than the estimate, in either view.
  claim every path: List<Cell> {
    if tables.never_overstate(board) and board.is_solved_by(position, path) {
      every view in result.views { view.total() <= path.size }
    }
  }

  var views: List<View> = [View.new(board, tables, position)]
  if glass is some(own) {
    if not mirror.check(board, own.cells) { panic("the mirror takes the board to itself") }
    mirrored = own.image_of(position)
    spec image = mirrored
    views.push(View.new(board, tables, mirrored))
    prove every path: List<Cell> {
      if tables.never_overstate(board) and board.is_solved_by(position, path) {
        views[1].total() <= path.size
      }
    } by {
      if position.find(board.gap) is some(gap) {
        mirror.keeps_solutions(board, own.cells, position, image, gap, path)
        board.gap_is_found(image, own.cells[gap], mirror.image_of_path(own.cells, path))
        prove board.is_solved_by(image, mirror.image_of_path(own.cells, path))
      }
    }
  }

  Start { route: route else views[0].gap, views }
}

pub fn Start.estimate(self) -> Size {
  claim result == 0 or any view in @views { view.total() == result }
  claim every view in @views { view.total() <= result }

  var highest = 0
  for view in @views { highest = max(highest, view.estimate()) }
  highest
}

fn View.new(board: Board, tables: Tables, take position: Position) -> View {
  claim every path: List<Cell> {
    if tables.never_overstate(board) and board.is_solved_by(position, path) {
      result.total() <= path.size
    }
  } by {
    tables.estimate_is_never_too_high(board, position, path)
  }

  gap = board.gap_in(position)
  View { gap, standings: tables.standings(board, position), position }
}

pub fn View.estimate(self) -> Size {
  claim result == @total()

  @standings.sum(standing => standing.moves)
}

pub spec fn View.total(self) -> Int { @standings.sum(standing => standing.moves) }
