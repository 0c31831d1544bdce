// slides FILE
//
// Reads a board and its scrambles, and prints a shortest solution for each. It can also compare
// ways of grouping the tiles, or make scrambles of a given par.
import cli
import io
import parallel
import settings { SizeBase }
import system
import ./board { Board }
import ./grouping
import ./maker { Count, Order }
import ./plan { Plan }
import ./puzzle { Puzzle }
import ./routes { Routes }
import ./ruling { Ruling }
import ./search { Allowance, Guide }
import ./shortcut
import ./solver { Answer, Verdict }
import ./tables { Tables }
import ./wording

// Finds a shortest solution for each scramble of a sliding-tile board, or makes scrambles.
data Options {
  file: cli.FileOrDash,  // a drawing of the goal and then of each scramble, or - for standard input
  memory: Text = "512M",  // the most that the tables, and any list of positions, may take
  allowance: Allowance = 1_000_000_000,  // the most positions to visit for one scramble
  groups: List<Text>,  // divide the tiles this way, as in "1 2 3 / 4 5"
  compare: Bool,  // try each size of group that fits, and each --groups, and show what they cost
  make: Text?,  // print new scrambles of these pars, as in 20,40,60
  count: Count?,  // how many to make of each par (1 by default)
  seed: Text?,  // a whole number that decides which are made (1 by default)
}
  where make is none or not compare, "--make can't go with --compare",
    compare or groups.size <= 1, "more than one --groups needs --compare",
    make is not none or count is none, "--count needs --make",
    make is not none or seed is none, "--seed needs --make"

Options is cli.Cli {
  file as "FILE",
  memory as "-m --memory SIZE",
  allowance as "-a --allowance N",
  groups as "-g --groups GROUPS",
  compare as "-c --compare",
  make as "--make PARS",
  count as "--count N",
  seed as "--seed N"
}

// Something's wrong with the file or the options.
data Refusal { message: Text }

table Exit    | code: u8 {
  all_solved  | 0
  all_made    | 0
  impossible  | 1
  no_more     | 1
  trouble     | 2
  ran_out     | 3
  closed_pipe | 141
}

fn main() -> u8 {
  options = cli.read<Options>("slides") catch e { return cli.report(e) }
  exit = run(options) catch failure {
    return match failure {
      Refusal(refusal) => complain(refusal.message)
      io.Error(lost) if lost.reason is :closed => Exit.closed_pipe.code
      io.Error(lost) => complain("the output is incomplete: {lost}")
    }
  }

  exit.code
}

fn complain(message: Str) -> u8 {
  io.report(Exit.trouble.code, "slides: {system.unquoted_line(message)}")
}

// A warning that can't be written is dropped, so it never changes the output or the exit code.
fn warn(message: Str) { io.print_error("slides: {message}") }

fn run(options: Options) -> Exit {
  limit = SizeBase.binary.parse_size(options.memory)
    else fail Refusal { message: "--memory has to be a size, such as 64M or 2G" }
  order = read_order(options, limit)
  input = read_puzzle(options.file, needs_scramble: order is none)
  plans = read_plans(options, input.board, limit)
  routes = Routes.new(input.board)
  if order is some(wanted) {
    make(input, routes, plans, wanted)
  } else if options.compare {
    compare(input, routes, plans, options.allowance)
  } else {
    solve(input, routes, plans, options.allowance)
  }
}

fn read_order(options: Options, memory: Int) -> Order? {
  pars = maker.read_pars(try options.make) else fail Refusal {
    message: "--make takes different pars from 1 to 1,000, with commas between them",
  }

  seed = maker.read_seed(options.seed else "1")
    else fail Refusal { message: "--seed has to be a whole number from 0" }
  Order { pars, count: options.count else 1, seed, allowance: options.allowance, memory }
}

// The designer's own groups take the place of the automatic ones, except in a comparison.
fn read_plans(options: Options, board: Board, limit: Int) -> List<Plan> {
  own = options.groups.map(text => own_plan(board, text, limit))
  if not own.is_empty() and not options.compare { return own }

  automatic = plan.all_that_fit(board, limit) catch e {
    fail Refusal { message: wording.for_misfit(e) }
  }

  automatic + own
}

fn own_plan(board: Board, text: Str, limit: Int) -> Plan {
  groups = grouping.read(board, text) catch e {
    fail Refusal { message: "--groups: {e.message()}" }
  }

  Plan.new(board, groups, limit) catch e { fail Refusal { message: wording.for_misfit(e) } }
}

fn read_puzzle(file: cli.FileOrDash, needs_scramble: Bool) -> Puzzle {
  bytes = io.reader_or_stdin(file.path()).read_all() catch e { fail Refusal { message: "{e}" } }
  puzzle.read(bytes.utf8_lossy(), needs_scramble) catch mistake {
    fail Refusal { message: "line {mistake.line}: {mistake.problem.message()}" }
  }
}

// The plans are from the smallest up.
fn solve(input: Puzzle, routes: Routes, plans: [Plan], allowance: Allowance) -> Exit {
  if shortcut.try_smaller_plans(input, routes, plans, allowance) is some(settled) {
    print(wording.for_plan(input.board, settled.plan))
    return report(input, 0, settled.answers)
  }

  largest = plans[plans.size - 1]
  print(wording.for_plan(input.board, largest))
  tables = Tables.new(input.board, largest.groups)
  guide = Guide.new(input.board, routes, tables)
  var exit = Exit.all_solved
  solver.solve_in_turn(guide, input.scrambles, allowance, (first, lot) => {
    exit = worse(exit, report(input, first, lot))
  })

  exit
}

fn compare(input: Puzzle, routes: Routes, plans: [Plan], allowance: Allowance) -> Exit {
  print(wording.comparison_heading())
  var trials = List<List<Answer>>()
  for tried in plans {
    // One plan's tables are dropped before the next are built, so each has the whole limit.
    tables = Tables.new(input.board, tried.groups)
    guide = Guide.new(input.board, routes, tables)
    answers = solver.solve_all(guide, input.scrambles, allowance)
    print(wording.comparison_row(input.board, tried, answers))
    trials.push(answers)
  }

  print("\nThe best search for each scramble:")
  best = List.filled_by(input.scrambles.size, at => solver.best_of(trials.map(trial => trial[at])))
  report(input, 0, best)
}

// Every way of solving ends here, with its searches' answers for the scrambles from `first` on.
fn report(input: Puzzle, first: Size, searched: [Answer]) -> Exit {
  printouts = parallel.filled_by(searched.size, at => printout_for(input, first + at, searched[at]))
  print(printouts.map(printout => printout.text[..]).join("\n"))
  var exit = Exit.all_solved
  for printout in printouts {
    if printout.warning is some(message) { warn(message) }
    exit = worse(exit, printout.exit)
  }

  exit
}

data Printout { text: Text, warning: Text?, exit: Exit }

// Applies a scramble's note to its search's answer, and puts the ruling into words.
fn printout_for(input: Puzzle, at: Size, searched: Answer) -> Printout {
  scramble = input.scrambles[at]
  ruling = Ruling.new(input.board, scramble, searched)
  Printout {
    text: wording.for_ruling(input.board, at + 1, scramble, ruling),
    warning: if ruling.has_wrong_note { wording.for_wrong_note(scramble) } else { none },
    exit: exit_for(ruling.answer.verdict),
  }
}

table exit_for(verdict: Verdict) -> Exit {
  :solved(_)     => :all_solved
  :impossible(_) => :impossible
  :ran_out(_)    => :ran_out
}

fn worse(a: Exit, b: Exit) -> Exit {
  if b.code > a.code { b } else { a }
}

fn make(input: Puzzle, routes: Routes, plans: [Plan], order: Order) -> Exit {
  print(puzzle.draw(input.board, input.board.goal()))
  var endings = List<maker.ParEnding>()
  maker.make(input, routes, plans, order, (haul, ending) => {
    for scramble in haul.sorted(input.board) {
      print("\n{wording.for_made(input.board, scramble, haul.solutions[scramble])}")
    }

    if wording.for_shortfall(haul, order.count, ending) is some(line) { print("\n{line}") }
    endings.push(ending)
  })

  if endings.has(:ran_out) {
    :ran_out
  } else if endings.has(:no_more) {
    :no_more
  } else {
    :all_made
  }
}

// The next line may be minutes away, so this one isn't left in a buffer.
fn print(line: Str) { io.write_stdout("{line}\n") }
