import ./model { board_of }

// The scramble is "7 20 3/. 4 5", which takes tile 4 and then tile 5.
fn solution_in(comment: Str) -> List<Tile>? {
  solution(board_of("7 20 3/4 5 ."), Scramble { line: 1, position: [0, 1, 2, 5, 3, 4], comment })
}

test "a note has two forms, and neither its blanks nor its par matter" {
  comment = each(
    " slide 4 5",
    "slide \t 4   5  ",
    "slide 04 5",
    "\u{a0}par\u{a0}2: \u{a0}slide\u{a0}\u{a0}4\u{a0}5\u{a0}",
    " par 2: slide 4 5",
    "par\t0:   slide 4 5\t",
    "par 18446744073709551617: slide 4 5",
  )

  expect is_note(comment) and solution_in(comment) == [3, 4]
}

test "a note may go the long way, or pass the goal" {
  expect solution_in("slide 7 7 4 20 20 5 3 3") == [0, 0, 3, 1, 1, 4, 2, 2]
}

test "any other comment isn't a note" {
  comment = each(
    "",
    "4 5",
    "slide4 5",
    "Slide 4 5",
    "slide 4, 5",
    "slide +4 5",
    "slide 4 . 5",
    "slide 9 or so",
    "slide 4\u{2003}5",
    "slide 4 5 and it is done",
    "slide 4 5 // easy",
    "/ slide 4 5",
    "then slide 4 5",
    "par 2: 4 5",
    "par 2 slide 4 5",
    "par 2:slide 4 5",
    "par 2 : slide 4 5",
    "par : slide 4 5",
    "par -2: slide 4 5",
    "par two: slide 4 5",
    "level 2: slide 4 5",
  )

  expect not is_note(comment) and solution_in(comment) is none
}

test "a note has at least one move, even above the goal" {
  board = board_of("1 .")
  comment = each("slide", "par 0: slide", "slide\u{a0}")
  expect not is_note(comment)
  expect solution(board, Scramble { line: 1, position: board.goal(), comment }) is none
}

test "a note that doesn't solve its scramble gives nothing" {
  numbers = each("4", "4 5 3", "5 4", "3 3 4 5", "4 5 6", "4 0 5", "4 5 18446744073709551617")

  expect is_note("slide {numbers}") and solution_in("slide {numbers}") is none
}
