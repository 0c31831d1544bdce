// The scrambles of one par that have been made so far, none of which is a repeat.
import ./board { Board, Position, Tile }
import ./mirror { Mirror }

pub type Haul {
  mirrors: [Mirror],
  in_file: read Set<Position>,
  pub readonly par: Size,
  pub readonly solutions: Map<Position, List<Tile>> = Map(),  // By scramble.
}

// Scrambles of different pars can't repeat each other, so each par has a haul of its own.
pub fn Haul.new(mirrors: [Mirror], in_file: Set<Position>, par: Size) -> Haul {
  Haul { mirrors, in_file, par }
}

pub fn Haul.is_repeat(self, scramble: Position) -> Bool {
  @has(scramble) or @mirrors.any(glass => @has(glass.image_of(scramble)))
}

fn Haul.has(self, scramble: Position) -> Bool { @in_file.has(scramble) or @solutions.has(scramble) }

pub fn Haul.add(edit self, take scramble: Position, take solution: List<Tile>) {
  require not @is_repeat(scramble), solution.size == @par

  @solutions.put(scramble, solution)
}

// Returns the scrambles in the order of the numbers on their cells.
pub fn Haul.sorted(self, board: Board) -> List<Position> {
  @solutions.keys().sorted_by(scramble => scramble.map(tile => board.numbers[tile]))
}
