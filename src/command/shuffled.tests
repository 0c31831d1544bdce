// Builds shuffled packs on one small board, whose true pars the plain model knows.
import random { Rng }
import ../board { Board, Position, Tile }
import ../model { board_of, moves_from, true_pars }

// The numbers are out of order, so a tile can't be mistaken for its number.
pub fn small_board() -> Board { board_of("7 . 30/2 11 5") }

// About half of the levels are impossible, and have no solution.
pub data Level { position: Position, shortest: List<Tile>? }

pub fn levels(count: Size, edit rng: Rng) -> List<Level> {
  board = small_board()
  pars = true_pars(board)
  List.filled_by(count, _ => {
    var position = board.goal()
    rng.shuffle(edit position)
    Level { shortest: descend(board, pars, position), position }
  })
}

fn descend(board: Board, pars: Map<Position, Int>, scramble: Position) -> List<Tile>? {
  var position = copy scramble, tiles = List<Tile>()
  for left in reverse 0..try pars.get(scramble) {
    move = moves_from(board, position).first_where(((_, next)) => pars[next] == left)
      else panic("some move leads nearer")
    tiles.push(move.0)
    position = move.1
  }

  tiles
}

// Returns a puzzle file in which each drawing has a comment, which may be empty, on the line above.
pub fn file_of(pack: [Level], comments: [Text]? = none, above_goal: Str = "") -> Text {
  var file = "//{above_goal}\n{drawing_of(small_board().goal())}"
  for at, level in pack {
    file.add("//{if comments is some(own) { own[at] } else { "" }}\n{drawing_of(level.position)}")
  }

  file
}

// Returns the line of a level's first row in such a file.
pub fn line_of(at: Size) -> Int { 4 * at + 6 }

fn drawing_of(position: Position) -> Text {
  board = small_board()
  cells = position.map(tile => if tile == board.gap { "." } else { "{board.numbers[tile]}" })
  cells.chunks(3).map(row => row.join(" ") + "\n").join("") + "\n"
}

pub fn slide(tiles: [Tile]) -> Text {
  board = small_board()
  "slide " + tiles.map(tile => "{board.numbers[tile]}").join(" ")
}

// Returns what's printed for each scramble, without the word "Scramble".
pub fn answers_in(output: Str) -> List<Text> {
  output.split_text("\nScramble ").map(part => "{part.trim_end()}")[1..]
}
