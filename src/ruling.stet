// The last word on a scramble. If its search ran out, its note gives it something to play, and may
// settle its par.
import ./board { Board, Tile }
import ./note
import ./puzzle { Scramble }
import ./solver { Answer, Verdict }

pub data Ruling {
  answer: Answer,
  longer_solution: List<Tile>? = none,  // The note's moves, if they're more than the lower bound.
  has_wrong_note: Bool = false,         // The note was needed, and doesn't solve its scramble.
}

pub fn Ruling.new(board: Board, scramble: Scramble, searched: Answer) -> Ruling {
  // Nothing changes unless the search ran out and there's a note, and the count never does.
  claim if searched.verdict is not :ran_out(_) or note.solution(board, scramble) is none {
    result.answer == searched and result.longer_solution is none
  }

  claim result.answer.visited == searched.visited

  // Otherwise it gives the note's moves, and a range only if they're more than the bound.
  claim if searched.verdict is :ran_out(bound) and note.solution(board, scramble) is some(noted) {
    if noted.size > bound {
      result.answer == searched and result.longer_solution == noted
    } else {
      result.answer.verdict == :solved(noted) and result.longer_solution is none
    }
  }

  // A note gets a warning just if the search ran out and the note doesn't solve its scramble.
  claim result.has_wrong_note
    == (searched.verdict is :ran_out(_)
      and note.is_note(scramble.comment)
      and note.solution(board, scramble) is none)

  // Whatever the comment says, it can't give moves that don't solve the scramble.
  claim if result.answer != searched {
    result.answer.verdict is :solved(played) and board.replays_to_goal(scramble.position, played)
  }

  claim if result.longer_solution is some(played) {
    board.replays_to_goal(scramble.position, played)
  }

  // Nor can it make a par or a lower bound untrue.
  claim every length: Size {
    if allows(searched.verdict, length) { allows(result.answer.verdict, length) }
  }

  :ran_out(at_least) = searched.verdict else return Ruling { answer: searched }
  moves = note.solution(board, scramble)
    else return Ruling { answer: searched, has_wrong_note: note.is_note(scramble.comment) }
  if moves.size < at_least { panic("no solution is shorter than a lower bound") }
  if moves.size > at_least { return Ruling { answer: searched, longer_solution: moves } }
  Ruling { answer: Answer { verdict: :solved(moves), visited: searched.visited } }
}

// Whether a solution of this many moves would leave the verdict true.
spec fn allows(verdict: Verdict, length: Size) -> Bool {
  match verdict {
    :solved(moves) => moves.size <= length
    :ran_out(at_least) => at_least <= length
    :impossible(_) => false
  }
}
