// A note is a comment above a scramble that gives a solution, as in "par 2: slide 4 5" or just
// "slide 4 5". Few are needed, so each is only read when it's asked for.
import ./board { Board, Tile }
import ./digits { is_number }
import ./puzzle { Scramble }

// Pasted text may have these for blanks.
const no_break_space = "\u{a0}"

// Whether a comment has a note's form, whatever its moves do.
pub fn is_note(comment: Str) -> Bool { numbers_in(comment) is not none }

// Returns the moves of a scramble's note, if it has one and they solve it. People write notes and
// edit drawings by hand, so they may not.
pub fn solution(board: Board, scramble: Scramble) -> List<Tile>? {
  claim if result is some(moves) { board.replays_to_goal(scramble.position, moves) }

  var moves = List<Tile>()
  for number in try numbers_in(scramble.comment) { moves.push(try board.find_tile(number)) }

  if board.replays_to_goal(scramble.position, moves) { moves } else { none }
}

// Returns the numbers after "slide", or none if the comment isn't a note.
fn numbers_in(comment: Str) -> List<Str>? {
  words = comment.split_text(no_break_space).list().flat_map(part => part.words().list())
  numbers = match words {
    ["slide", _, ..] => words[1..]
    ["par", label, "slide", _, ..] if is_par_label(label) => words[3..]
    else => return none
  }

  if numbers.all(number => is_number(number)) { numbers } else { none }
}

fn is_par_label(word: Str) -> Bool { word.strip_suffix(":") is some(par) and is_number(par) }
