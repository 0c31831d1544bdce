import random
import ./model { board_of, random_board }

test "it reads a goal and its scrambles" {
  puzzle = read("7 20 #\n3 4 .\n\n7 . #\n3 20 4\n\n\n7 20 #\n3 . 4")
  expect puzzle.board.numbers == [7, 20, 3, 4, 0] and puzzle.board.gap == 4
  expect puzzle.scrambles == [
    Scramble { line: 4, position: [0, 4, 2, 1, 3] },
    Scramble { line: 8, position: [0, 1, 2, 4, 3] },
  ]
}

test "comments, spacing and walls at the end of a row don't matter" {
  puzzle = read("\u{feff}// goal\r\n 1  2 # // top\r\n// between\r\n3\t4 .\r\n  \r\n1 2\n3 . 4 #\n")
  expect puzzle.board.places[2] == Place { row: 1, column: 0 }
  expect puzzle.scrambles == [Scramble { line: 6, position: [0, 1, 2, 4, 3] }]
}

fn comments_in(text: Str) -> List<Text> { read(text).scrambles.map(scramble => scramble.comment) }

test "a scramble keeps the comment that's alone on the line above its first row" {
  expect comments_in("// a\n1 .\n\n// b\n. 1\n\n. 1\n\n// c\r\n \t//d // e\r\n1 .")
    == [" b", "", "d // e"]
  expect comments_in("#\n1 .\n\n// a\n#\n// b\n. 1") == [" a"]
  expect comments_in("1 .\n// a\n\n. 1 // b\n// c\n\n// d\n\n. 1") == ["", ""]
}

fn mistake_in(text: Str) -> Text {
  _ = read(text) catch mistake { return "{mistake.line}: {mistake.problem.message()}" }
  "none"
}

test "a mistake is reported with its line" {
  expect mistake_in("// empty\n") == "1: there's no drawing"
  expect mistake_in("\n1 .\n")
    == "2: the goal has no scramble after it. Leave a blank line between drawings"
  expect mistake_in("1 2\n3 4") == "1: this drawing has no gap. Write it as ."
  expect mistake_in("1 .\n. 1") == "2: this drawing has a second gap"
  expect mistake_in("1 .\n# #\n# 2") == "3: walls cut tile 2 off from the gap"
  expect mistake_in("1 2 .\n\n1 1 .") == "3: tile 1 is drawn twice"
  expect mistake_in("1 2 .\n\n1 3 .") == "3: tile 3 isn't in the goal"
  expect mistake_in("1 2 .\n\n1 2\n.") == "3: this scramble isn't the same shape as the goal"
  expect mistake_in("1 2 .\n\n1 .") == "3: this scramble isn't the same shape as the goal"
}

test "an indented row is named before the mistakes that misreading it would lead to" {
  text = each("1 2\n  .\n\n1 2\n# .", "# 1\n  .\n\n# 1\n# .", "1 2\n  .")
  expect mistake_in(text) == "2: this row is indented. Draw each wall on its left as #"
}

test "a cell is a wall, the gap or a number from 1 up" {
  word = each("x", "0", "-1", "+1", "##", "1.", "9223372036854775808")
  expect mistake_in("1 .\n2 {word}")
    == "2: \"{word}\" isn't a cell. Write a number from 1 up, # or ."
}

test "a damaged file is refused, or else each scramble has every tile once" (at: u8, byte: u8?) {
  var text = copy "1 2 #\n3 4 . // goal\n\n1 . #\n3 2 4\n".bytes
  index = Int(at) % text.size
  if byte is some(other) { text[index] = other } else { _ = text.remove(index) }
  puzzle = read(text.utf8_lossy()) catch _ { return }
  expect puzzle.scrambles.all(scramble => scramble.position.sorted() == puzzle.board.goal())
}

// Returns a line as it looks, with no tabs.
fn on_screen(line: Str) -> Text {
  var shown = ""
  for char in line.chars {
    shown.push_char(if char == '\t' { ' ' } else { char })
    while char == '\t' and shown.size % 8 != 0 { shown.push(' ') }
  }

  shown
}

// Whether some column is left of all of one row, and right of the other's first cell.
fn looks_indented(row: Str, other: Str) -> Bool {
  (ours, theirs) = (on_screen(row), on_screen(other))
  for width in 1..=ours.size {
    if ours[..width].is_blank() and theirs.pad_end(width)[..width].trim_start().contains(" ") {
      return true
    }
  }

  false
}

// Each kind of cell comes first in some row, and so do numbers of several widths.
const plain_drawings: List<List<Text>> = [
  ["1 20", "300 4000000 5", "# 6 .", "#"],
  ["4000000 1", "300 20 5", "# . 6"],
  [". 6", "20 300 5", "# 1 4000000", "# #"],
]

const margins: List<Text> = ["", " ", "  ", "      ", "       ", "\t", "   \t", "\t ", "        \t"]

test "blanks get a file refused if a row looks indented, and else change nothing" (seed: Int) {
  var rng = random.new(seed), plain = List<Text>(), spaced = List<Text>(), indented = List<Int>()
  for drawing in plain_drawings {
    usual = rng.below(margins.size)
    var rows = List<(Int, Text)>()
    for row in drawing {
      margin = margins[if rng.below(6) == 0 { rng.below(margins.size) } else { usual }]
      drawn = margin + row.replace(" ", " " + margins[rng.below(margins.size)])
      plain.push(row)
      spaced.push(drawn + ["", "// note", "\r"][rng.below(3)])
      rows.push((spaced.size, drawn))
      if rng.below(4) == 0 {
        plain.push("//")
        spaced.push(margins[rng.below(margins.size)] + "// note")
      }
    }

    for (line, row) in rows {
      if rows.any(((_, other)) => looks_indented(row, other)) { indented.push(line) }
    }

    plain.push("")
    spaced.push(margins[rng.below(margins.size)])
  }

  text = ["", "\u{feff}"][rng.below(2)] + spaced.join("\n")
  match indented.first() {
    some(line) =>
      expect mistake_in(text) == "{line}: this row is indented. Draw each wall on its left as #"
    none => expect read(text) == read(plain.join("\n"))
  }
}

// The first file is right, and the others have a mistake.
const sample_files: List<Text> = [
  "\n// goal\n1 2 // top\n\t// between\n3 .\n\n\n// slide 3\n1 2\n. 3 \n \n// a\n\n1 .\n3 2",
  "1 2\n3 .\n\n\n\n1 2\n  . 3",
  "1 2\n3 .\n\n// a\n1 2\n. x",
  "\n\n1 2\n3 .\n\n1 2\n\n. 3",
]

const line_endings: List<Text> = ["\n", "\r\n", "\r", "\r\r\n", "\r\r\r\n"]

test "a file is read the same, line numbers and all, however its lines end" (seed: Int) {
  plain = sample_files[each(0..sample_files.size)]
  var rng = random.new(seed)
  var mixed: Text = ["", "\u{feff}"][rng.below(2)]
  for line in plain.split('\n') {
    mixed.add(line)

    // A carriage return would join an empty line's line feed to make one ending.
    mixed.add(if mixed.ends_with("\r") { "\r" } else { line_endings[rng.below(line_endings.size)] })
  }

  for text in line_endings.map(ending => plain.replace("\n", ending)) + [mixed] {
    expect mistake_in(text) == mistake_in(plain)
    if plain == sample_files[0] { expect read(text) == read(plain) }
  }
}

test "the goal may be alone if no scramble is needed" {
  expect read("1 .", needs_scramble: false).scrambles == []
  expect read("// empty", needs_scramble: false) fails Mistake { problem: :no_goal, .. }
}

test "a drawing is aligned right, and only leaves off the walls at the bottom and right" {
  board = board_of("# # # #/# 9 100 # #/# 10 . 4/# #")
  expect draw(board, board.goal()) == "  #   #   #   #\n  #   9 100   #\n  #  10   .   4"
  expect draw(board_of(". #"), [0]) == "."
}

type CellCount = Int where 1 <= it <= 30

test "what's drawn is read back the same" (seed: Int, cells: CellCount) {
  board = random_board(seed, cells, side: 7)
  var rng = random.new(seed), position = board.goal()
  rng.shuffle(edit position)
  again = read("{draw(board, board.goal())}\n\n{draw(board, position)}")
  expect again.board == board and again.scrambles.map(scramble => scramble.position) == [position]
}
