// A note is a comment above a scramble that gives a solution, as in "par 2: slide 4 5" or just
// "slide 4 5". Few are needed, so each is only read when it's asked for.
import ./board { Board, Tile }
import ./puzzle { Scramble }

// Returns the moves of a scramble's note, if it has one and they solve it. People write notes and
// edit drawings by hand, so they may not.
pub fn solution(board: Board, scramble: Scramble) -> List<Tile>? {
  claim if result is some(moves) { board.replays_to_goal(scramble.position, moves) }

  moves = try read_moves(board, scramble.comment)
  if board.replays_to_goal(scramble.position, moves) { moves } else { none }
}

fn read_moves(board: Board, comment: Str) -> List<Tile>? {
  words = comment.words().list()
  numbers = match words {
    ["slide", _, ..] => words[1..]
    ["par", label, "slide", _, ..] if is_par_label(label) => words[3..]
    else => return none
  }

  var moves = List<Tile>()
  for number in numbers {
    moves.push(try board.numbers.find(try number.parse_digits(10)))
  }

  moves
}

// The number is never used, so it needn't fit in an Int.
fn is_par_label(word: Str) -> Bool {
  digits = word.strip_suffix(":") else return false
  not digits.is_empty() and digits.bytes.all(byte => byte.is_digit())
}
