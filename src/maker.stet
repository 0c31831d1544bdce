// Makes a pack of scrambles, one par at a time.
import fnv
import parallel
import random { Rng }
import ./board { Position }
import ./position_list { PositionList }
import ./climb { Climb }
import ./digits
import ./haul { Haul }
import ./mirror
import ./plan { Plan }
import ./puzzle { Puzzle }
import ./routes { Routes }
import ./search { Allowance, Guide }
import ./tables { Grouping, Tables }

pub const max_par = 1000

pub type Count = Int where 1 <= it <= 10_000, "has to be from 1 to 10,000"

// The seed is a number's digits, of which there may be more than an Int has.
pub data Order { pars: List<Size>, count: Count, seed: Text, allowance: Allowance, memory: Int }

pub type ParEnding = all_made | no_more | ran_out

// Reads a list such as "20,40,60".
pub fn read_pars(text: Str) -> List<Size>? {
  var pars = List<Size>()
  for word in text.split(',') {
    par = try word.parse_digits(10)
    if not 1 <= par <= max_par or pars.has(Size(par)) { return none }
    pars.push(Size(par))
  }

  pars
}

pub fn read_seed(text: Str) -> Text? {
  if not digits.is_number(text) { return none }
  text[text.skip(0, "0")..]
}

// Gives each par's scrambles to `report` once it's done. The plans are from the smallest up.
pub fn make<E>(
  input: Puzzle,
  routes: Routes,
  plans: [Plan],
  order: Order,
  report: fn(Haul, ParEnding) fails E,
) {
  mirrors = mirror.all(input.board)
  in_file = Set.of(input.scrambles.map(scramble => scramble.position))
  file_hash = hash_of(in_file)

  // The list may be in vain, so it leaves half of the allowance for climbing.
  room = min(position_list.room_in(input.board, order.memory - plans[0].bytes), order.allowance / 2)
  listed = PositionList.new(input.board, order.pars, room)
  var done = 0, job = Job.new(Haul.new(mirrors, in_file, order.pars[0]), order, file_hash, listed)
  for stage in stages(plans, order.memory - listed.bytes(), order.allowance) {
    // One stage's tables are dropped before the next are built.
    tables = Tables.new(input.board, stage.groups)
    guide = Guide.new(input.board, routes, tables)
    var budget = stage.budget
    while job.work(listed, guide, edit budget) is some(ending) {
      report(job.haul, ending)
      done += 1
      par = order.pars.get(done) else return
      job = Job.new(Haul.new(mirrors, in_file, par), order, file_hash, listed)
    }
  }
}

// Files with different scrambles need different random numbers, even from one seed. Otherwise
// they'd give the same pack, and extending a pack could use up the allowance on making it again.
fn hash_of(scrambles: Set<Position>) -> u64 {
  var hash: u64 = 0
  for scramble in scrambles.keys().sorted() { hash = fnv.hash_64("{scramble}", earlier: hash) }
  hash
}

// Some tables, and how many positions may be visited with them in all.
data Stage { groups: Grouping, budget: Int }

// A trial visits a position for this many bytes of the tables that it may save building.
const bytes_per_trial_visit = 16

// Easy pars are made with single tiles, before the largest tables are built. No size between is
// tried: the pack will be solved with the largest tables, whose groups can give a lower estimate
// than other groups do, and on a large board that can put a scramble out of reach.
fn stages(plans: [Plan], memory: Int, allowance: Allowance) -> List<Stage> {
  largest = plans.find_last_where(plan => plan.bytes <= memory)
    else panic("the list leaves room for the smallest tables")
  last = Stage { groups: plans[largest].groups, budget: Int.max_value() }
  if largest == 0 { return [last] }

  budget = min(plans[largest].bytes / bytes_per_trial_visit, allowance / 8)
  [Stage { groups: plans[0].groups, budget }, last]
}

// The work on one par.
type Job {
  order: read Order,
  haul: Haul,
  rng: Rng,
  fruitless: Int,  // The positions that have been visited since the last new scramble.
}

fn Job.new(take haul: Haul, order: Order, file_hash: u64, listed: PositionList) -> Job {
  rng = random.new(fnv.hash_64("{order.seed} {haul.par} {file_hash}"))
  Job { order, haul, rng, fruitless: listed.visited }
}

fn Job.is_done(self) -> Bool { @haul.solutions.size >= @order.count }

// Returns none if the budget is spent first.
fn Job.work(edit self, listed: PositionList, guide: Guide, edit budget: Int) -> ParEnding? {
  // It only says that there are no more if every scramble of that par is a repeat.
  claim if result == :no_more {
    every scramble: Position {
      if position_list.has_par(listed.board, scramble, @haul.par) { @haul.has_repeat_of(scramble) }
    }
  }

  if not listed.covers(@haul.par) { return @climb(guide, edit budget) }
  listed.fill(edit @haul, @order.count, edit @rng)
  if @is_done() { :all_made } else { :no_more }
}

// This many climbs run side by side, whatever the number of cores.
const lot_size = 8
const first_quota_per_move = 1000

// Each climb starts afresh from the goal, so the scrambles are unrelated. One that's unlucky is
// dropped at its quota, which doubles whenever most of a lot need more.
fn Job.climb(edit self, guide: Guide, edit budget: Int) -> ParEnding? {
  claim result != :no_more
  claim if result == :ran_out { @fruitless >= @order.allowance }

  par = @haul.par
  var quota = first_quota_per_move * par
  while not @is_done() {
    if @fruitless >= @order.allowance { return :ran_out }
    if budget <= 0 { return none }

    left = min(@order.allowance - @fruitless, budget)
    seeds = List.filled_by((left / quota).clamp(1, lot_size), _ => @rng.next())
    lot = parallel.map(seeds, seed => climb.to_par(guide, par, min(quota, left), seed))
    for climbed in lot { @record(climbed) }
    budget -= lot.sum(climbed => climbed.visited)
    if 4 * lot.count(climbed => climbed.found is not none) < lot.size { quota *= 2 }
  }

  :all_made
}

fn Job.record(edit self, climbed: Climb) {
  @fruitless += climbed.visited
  found = climbed.found else return
  if @is_done() or @haul.is_repeat(found.scramble) { return }
  @haul.add(found.scramble, found.solution)
  @fruitless = 0
}
