// Makes a pack of scrambles, one par at a time.
import fnv
import random
import ./board { Position }
import ./census { Census }
import ./haul { Haul }
import ./mirror
import ./plan { Plan }
import ./puzzle { Puzzle }
import ./search { Allowance }

pub const max_par = 1000

pub type Count = Int where 1 <= it <= 10_000, "has to be from 1 to 10,000"

// The seed is a number's digits, of which there may be more than an Int has.
pub data Order { pars: List<Size>, count: Count, seed: Text, allowance: Allowance, memory: Int }

pub type Ending = all_made | no_more | ran_out

// Reads a list such as "20,40,60".
pub fn read_pars(text: Str) -> List<Size>? {
  var pars = List<Size>()
  for word in text.split(',') {
    par = try word.parse_digits(10)
    if not 1 <= par <= max_par or pars.has(Size(par)) { return none }
    pars.push(Size(par))
  }

  pars
}

pub fn read_seed(text: Str) -> Text? {
  if text.is_empty() or not text.bytes.all(byte => byte.is_digit()) { return none }
  text[text.skip(0, "0")..]
}

// Gives each par's scrambles to `report` once it's done. The plans are from the smallest up.
pub fn make<E>(input: Puzzle, plans: [Plan], order: Order, report: fn(Haul, Ending) fails E) {
  mirrors = mirror.all(input.board)
  in_file = Set.of(input.scrambles.map(scramble => scramble.position))
  room = min(census.room_in(input.board, order.memory - plans[0].bytes), order.allowance / 2)
  listed = Census.new(input.board, order.pars, room)
  for par in order.pars {
    var haul = Haul.new(mirrors, in_file, par), rng = rng_for(order, par, in_file)
    if not listed.covers(par) {
      report(haul, :ran_out)
      continue
    }

    listed.fill(edit haul, order.count, edit rng)
    report(haul, if haul.solutions.size == order.count { :all_made } else { :no_more })
  }
}

// If the file didn't count, a pack that's extended with its own seed would first be made again.
fn rng_for(order: Order, par: Size, in_file: Set<Position>) -> random.Rng {
  random.new(fnv.hash_64("{order.seed} {par} {in_file.size}"))
}
