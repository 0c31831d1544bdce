// The scrambles of one par that have been made so far, none of which is a repeat.
import ./board { Board, Position, Tile }
import ./mirror { Mirror }

pub type Haul {
  mirrors: [Mirror],
  in_file: read Set<Position>,
  pub readonly par: Size,
  pub readonly solutions: Map<Position, List<Tile>> = Map(),  // By scramble.
}
  // No scramble repeats one in the file, or one that was made before it.
  claim every scramble, _ in @solutions {
    every other in @in_file { not repeats(@mirrors, scramble, other) }
  }

  claim every at, scramble in @solutions.keys() {
    every other in @solutions.keys()[..at] { not repeats(@mirrors, scramble, other) }
  }

  claim every _, solution in @solutions { solution.size == @par }

pub spec fn repeats(mirrors: [Mirror], scramble: Position, other: Position) -> Bool {
  scramble == other or any glass in mirrors {
    glass.image_of(scramble) returns _ and glass.image_of(scramble) == other
  }
}

// Scrambles of different pars can't repeat each other, so each par has a haul of its own.
pub fn Haul.new(mirrors: [Mirror], in_file: Set<Position>, par: Size) -> Haul {
  Haul { mirrors, in_file, par }
}

pub fn Haul.is_repeat(self, scramble: Position) -> Bool {
  claim result == @has_repeat_of(scramble)

  @has(scramble) or @mirrors.any(glass => @has(glass.image_of(scramble)))
}

pub spec fn Haul.has_repeat_of(self, scramble: Position) -> Bool {
  (any other in @in_file { repeats(@mirrors, scramble, other) })
    or any other in @solutions.keys() { repeats(@mirrors, scramble, other) }
}

fn Haul.has(self, scramble: Position) -> Bool { @in_file.has(scramble) or @solutions.has(scramble) }

pub fn Haul.add(edit self, take scramble: Position, take solution: List<Tile>) {
  require not @is_repeat(scramble), solution.size == @par
  claim @par == old @par and @solutions.keys() == (old @solutions).keys() + [old scramble]
  claim @has_repeat_of(old scramble)
  claim every other: Position {
    if (old self).has_repeat_of(other) { @has_repeat_of(other) }
  }

  @solutions.put(scramble, solution)
}

// Returns the scrambles in the order of the numbers on their cells.
pub fn Haul.sorted(self, board: Board) -> List<Position> {
  @solutions.keys().sorted_by(scramble => scramble.map(tile => board.numbers[tile]))
}
