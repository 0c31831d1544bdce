// Makes a pack of scrambles, one par at a time.
import fnv
import parallel
import random { Rng }
import ./board { Position }
import ./census { Census }
import ./climb { Climb }
import ./haul { Haul }
import ./mirror
import ./plan { Plan }
import ./puzzle { Puzzle }
import ./routes { Routes }
import ./search { Allowance, Guide }
import ./tables { Tables }

pub const max_par = 1000

pub type Count = Int where 1 <= it <= 10_000, "has to be from 1 to 10,000"

// The seed is a number's digits, of which there may be more than an Int has.
pub data Order { pars: List<Size>, count: Count, seed: Text, allowance: Allowance, memory: Int }

pub type Ending = all_made | no_more | ran_out

// Reads a list such as "20,40,60".
pub fn read_pars(text: Str) -> List<Size>? {
  var pars = List<Size>()
  for word in text.split(',') {
    par = try word.parse_digits(10)
    if not 1 <= par <= max_par or pars.has(Size(par)) { return none }
    pars.push(Size(par))
  }

  pars
}

pub fn read_seed(text: Str) -> Text? {
  if text.is_empty() or not text.bytes.all(byte => byte.is_digit()) { return none }
  text[text.skip(0, "0")..]
}

// Gives each par's scrambles to `report` once it's done. The plans are from the smallest up.
pub fn make<E>(
  input: Puzzle,
  routes: Routes,
  plans: [Plan],
  order: Order,
  report: fn(Haul, Ending) fails E,
) {
  mirrors = mirror.all(input.board)
  in_file = Set.of(input.scrambles.map(scramble => scramble.position))

  // The list may be in vain, so it leaves half of the allowance for climbing.
  room = min(census.room_in(input.board, order.memory - plans[0].bytes), order.allowance / 2)
  listed = Census.new(input.board, order.pars, room)
  largest = plans.last_where(plan => plan.bytes <= order.memory - listed.bytes())
    else panic("the list leaves room for the smallest tables")
  tables = Tables.new(input.board, largest.groups)
  guide = Guide.new(input.board, routes, tables)
  for par in order.pars {
    var job = Job.new(Haul.new(mirrors, in_file, par), order, in_file, listed)
    ending = if listed.covers(par) { job.draw(listed) } else { job.climb(guide) }
    report(job.haul, ending)
  }
}

// The work on one par.
type Job {
  order: read Order,
  haul: Haul,
  rng: Rng,
  fruitless: Int,  // The positions that have been visited since the last new scramble.
}

fn Job.new(take haul: Haul, order: Order, in_file: Set<Position>, listed: Census) -> Job {
  // If the file didn't count, a pack that's extended with its own seed would first be made again.
  rng = random.new(fnv.hash_64("{order.seed} {haul.par} {in_file.size}"))
  Job { order, haul, rng, fruitless: listed.visited }
}

fn Job.is_done(self) -> Bool { @haul.solutions.size >= @order.count }

fn Job.draw(edit self, listed: Census) -> Ending {
  listed.fill(edit @haul, @order.count, edit @rng)
  if @is_done() { :all_made } else { :no_more }
}

// This many climbs run side by side, whatever the number of cores.
const lot_size = 8
const first_quota_per_move = 1000

// Each climb starts afresh from the goal, so the scrambles are unrelated. One that's unlucky is
// dropped at its quota, which doubles whenever most of a lot need more.
fn Job.climb(edit self, guide: Guide) -> Ending {
  par = @haul.par
  var quota = first_quota_per_move * par
  while not @is_done() {
    left = @order.allowance - @fruitless
    if left <= 0 { return :ran_out }

    seeds = List.filled_by((left / quota).clamp(1, lot_size), _ => @rng.next())
    lot = parallel.map(seeds, seed => climb.to_par(guide, par, min(quota, left), seed))
    for climbed in lot { @record(climbed) }
    if 4 * lot.count(climbed => climbed.found is not none) < lot.size { quota *= 2 }
  }

  :all_made
}

fn Job.record(edit self, climbed: Climb) {
  @fruitless += climbed.visited
  found = climbed.found else return
  if @is_done() or @haul.is_repeat(found.scramble) { return }
  @haul.add(found.scramble, found.solution)
  @fruitless = 0
}
