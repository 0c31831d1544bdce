// Reads and draws a puzzle file: a drawing of the goal and then one for each scramble, with blank
// lines between them.
import ./board { Board, Place, Position, Tile }

pub data Puzzle { board: Board, scrambles: List<Scramble> }

pub data Scramble {
  line: Int,
  position: Position,
  comment: Text = "",  // What follows the // of a comment that's alone on the line above.
}

pub data Mistake { line: Int, problem: Problem }

pub type Problem =
  | no_goal
  | no_scramble
  | not_a_cell(word: Text)
  | indented
  | no_gap
  | repeated(number: Int)
  | cut_off(number: Int)
  | different_walls
  | unknown_tile(number: Int)

pub fn Problem.message(self) -> Text {
  match self {
    :no_goal => "there's no drawing"
    :no_scramble => "the goal has no scramble after it. Leave a blank line between drawings"
    :not_a_cell(word) => "\"{word}\" isn't a cell. Write a number from 1 up, # or ."
    :indented => "this row is indented. Draw each wall on its left as #"
    :no_gap => "this drawing has no gap. Write it as ."
    :repeated(number) => if number == gap_number {
      "this drawing has a second gap"
    } else {
      "tile {number} is drawn twice"
    }
    :cut_off(number) => "walls cut tile {number} off from the gap"
    :different_walls => "this scramble isn't the same shape as the goal"
    :unknown_tile(number) => "tile {number} isn't in the goal"
  }
}

const gap_number = 0
const tab_width = 8

// A line of the file, cut at its first //. The number counts from 1.
data Line { number: Int, content: Str, comment: Str? }

// A drawing's open cells, in reading order.
data Drawing { line: Int, comment: Str, cells: List<DrawnCell> }
data DrawnCell { line: Int, place: Place, number: Int }

// A row's first cell, which may be a wall, covers the columns of text in `start..end`.
data FirstCell { line: Int, start: Int, end: Int }

pub fn read(text: Str, needs_scramble: Bool = true) -> Puzzle {
  drawings = read_drawings(text)
  goal = drawings.first() else fail Mistake { line: 1, problem: :no_goal }
  board = goal.to_board()
  if needs_scramble and drawings.size == 1 {
    fail Mistake { line: goal.line, problem: :no_scramble }
  }

  homes = tiles_by_number(board)
  Puzzle { scrambles: drawings[1..].map(drawing => drawing.to_scramble(board, homes)), board }
}

fn tiles_by_number(board: Board) -> Map<Int, Tile> {
  Map.of(board.goal(), tile => (board.numbers[tile], tile))
}

fn read_drawings(text: Str) -> List<Drawing> {
  lines = split_lines(text.trim_prefix("\u{feff}"))
  var drawings = List<Drawing>(), first_line = 1
  for paragraph in lines.split_where(line => line.is_blank()) {
    numbered = List.filled_by(paragraph.size, at => Line.new(first_line + at, paragraph[at]))
    if read_drawing(numbered) is some(drawing) { drawings.push(drawing) }
    first_line += paragraph.size + 1
  }

  drawings
}

// A line ends at a line feed, together with any carriage returns directly before it, or else at a
// single carriage return.
fn split_lines(text: Str) -> List<Str> {
  text.lines().flat_map(line => line.trim_end_chars("\r").split('\r').list())
}

fn Line.new(number: Int, text: Str) -> Line {
  (content, comment) = text.cut_text("//")
  Line { number, content, comment }
}

fn Line.is_row(self) -> Bool { not @content.is_blank() }

// Reads the lines between two blank ones. Returns none if they're only comments.
fn read_drawing(paragraph: [Line]) -> Drawing? {
  top = try paragraph.find_where(line => line.is_row())
  rows = paragraph.filter(line => line.is_row())
  cells = read_cells(rows)
  refuse_indented(rows)
  Drawing { line: paragraph[top].number, comment: paragraph.get(top - 1)?.comment else "", cells }
}

fn read_cells(rows: [Line]) -> List<DrawnCell> {
  var cells = List<DrawnCell>()
  for row, line in rows {
    for column, word in line.content.words().list() {
      if word == "#" { continue }
      number = read_number(word) else fail Mistake { line: line.number, problem: :not_a_cell(word) }
      cells.push(DrawnCell { line: line.number, place: Place { row, column }, number })
    }
  }

  cells
}

fn read_number(word: Str) -> Int? {
  if word == "." { return gap_number }
  number = try Int.of(try word.parse_digits(10))
  if number == gap_number { none } else { number }
}

// A cell's place goes by the cells before it, so a row with blanks for walls would be misread.
fn refuse_indented(rows: [Line]) {
  first_cells = rows.map(row => row.first_cell())
  earliest_end = first_cells.map(cell => cell.end).min() else return
  if first_cells.first_where(cell => cell.start > earliest_end) is some(indented) {
    fail Mistake { line: indented.line, problem: :indented }
  }
}

fn Line.first_cell(self) -> FirstCell {
  start = margin_width(@content)
  word = @content.words().first() else panic("a row has a cell")
  FirstCell { line: @number, start, end: start + word.size }
}

fn margin_width(row: Str) -> Int {
  var width = 0
  for byte in row.bytes {
    if not byte.is_space() { break }
    width += if byte == '\t' { tab_width - width % tab_width } else { 1 }
  }

  width
}

// Checks that nothing is drawn twice, and returns the gap's cell.
fn Drawing.find_only_gap(self) -> Size {
  var seen = Set<Int>()
  for cell in @cells {
    if seen.has(cell.number) {
      fail Mistake { line: cell.line, problem: :repeated(cell.number) }
    }

    seen.add(cell.number)
  }

  @cells.find_where(cell => cell.number == gap_number)
    else fail Mistake { line: @line, problem: :no_gap }
}

fn Drawing.to_board(self) -> Board {
  gap = @find_only_gap()
  board = Board.new(@cells.map(cell => cell.place), @cells.map(cell => cell.number), gap)
  if board.find_distances(gap).find_where(distance => distance is none) is some(at) {
    fail Mistake { line: @cells[at].line, problem: :cut_off(@cells[at].number) }
  }

  board
}

fn Drawing.to_scramble(self, board: Board, homes: Map<Int, Tile>) -> Scramble {
  _ = @find_only_gap()
  if @cells.map(cell => cell.place) != board.places {
    fail Mistake { line: @line, problem: :different_walls }
  }

  position = @cells.map(cell => {
    homes.get(cell.number)
      else fail Mistake { line: cell.line, problem: :unknown_tile(cell.number) }
  })

  Scramble { line: @line, position, comment: @comment }
}

// Returns a position's rows, with every wall as far as the last row and column that have a cell.
pub fn draw(board: Board, position: Position) -> Text {
  height = 1 + (board.places.map(place => place.row).max() else panic("there's a gap"))
  width = 1 + (board.places.map(place => place.column).max() else panic("there's a gap"))
  digits = "{board.numbers.max() else panic("there's a gap")}".size
  var rows = List.filled(height, List.filled(width, "#".pad_start(digits)))
  for cell, place in board.places {
    word = if position[cell] == board.gap { "." } else { "{board.numbers[position[cell]]}" }
    rows[place.row][place.column] = word.pad_start(digits)
  }

  rows.map(row => row.join(" ")).join("\n")
}
