// Whole packs, with and without notes, against their true pars.
import random { Rng }
import server/scenarios { CommandResult, run_command }
import ../board { Tile }
import ../main { warning, with_tool }
import ../model { moves_from }
import ./shuffled { Level, answers_in, file_of, levels, line_of, slide, small_board }

// The pack is longer than the first lot that's printed.
test "all that it prints of a pack is true, and is beside the right scramble" with scenarios {
  options = each("", "-m 1K", "-m 1K -a 60", "--compare -m 2K", "--compare -m 2K -a 60")
  var rng = random.new(1)
  pack = levels(40, edit rng)

  with_tool(() => {
    output = run_command("- {options}", input: file_of(pack)).stdout
    answers = answers_in(output)
    expect output.contains("ran out") == options.contains("-a")
    expect answers.size == pack.size
    for at, level in pack {
      verdict = answers[at].strip_prefix("{at + 1} (line {line_of(at)}): ")
      expect_true(level, verdict else panic("each answer has its scramble's number and line"))
    }
  })
}

fn expect_true(level: Level, verdict: Str) {
  par = level.shortest?.size else {
    expect verdict.starts_with("impossible")
    return
  }

  if verdict.cut_text("so par is ") is (_, some(bound)) {
    expect bound.trim_suffix(" or more").to_int() is some(at_least) and at_least <= par
  } else {
    expect verdict.starts_with("par {par},")
    expect_replays(level, verdict.cut_text("\n  slide ").1 else "", par)
  }
}

fn expect_replays(level: Level, moves: Str, par: Int) {
  (board, numbers) = (small_board(), moves.words().map(word => word.to_int()))
  var position = copy level.position
  for number in numbers {
    move = moves_from(board, position).first_where(((tile, _)) => board.numbers[tile] == number)
    position = (move else panic("each move is legal")).1
  }

  expect numbers.size == par and position == board.goal()
}

test "notes change just the answers that ran out, and only to true ones" with scenarios {
  options = each("", "-m 1K -a 1", "-m 1K -a 60", "--compare -m 2K -a 1", "--compare -m 2K -a 60")
  var rng = random.new(1)
  pack = levels(120, edit rng).filter(level => level.position != small_board().goal())
  notes = List.filled_by(pack.size, at => note_for(pack[at], Length.all[at % 3]))

  with_tool(() => {
    before = run_command("- {options}", input: file_of(pack)).stdout
    comments = notes.map(note => " {slide(note.moves)}")
    after = run_command("- {options}", input: file_of(pack, comments)).stdout
    expect after.cut_text("Scramble").0 == before.cut_text("Scramble").0

    (searched, answers) = (answers_in(before), answers_in(after))
    expect answers.size == pack.size
    changes =
      List.filled_by(pack.size, at => expect_noted(pack[at], notes[at], searched[at], answers[at]))
    expect (changes.has(:gave_range) and changes.has(:settled)) == options.contains("-a")
  })
}

type Length = shortest | longer | cut_short
data Note { moves: List<Tile>, is_right: Bool }

// An impossible level gets these for its note.
const any_moves: List<Tile> = [0, 3]

fn note_for(level: Level, length: Length) -> Note {
  own = level.shortest else return Note { moves: any_moves, is_right: false }
  match length {
    :shortest => Note { moves: own, is_right: true }
    :longer => Note { moves: [own[0], own[0]] + own, is_right: true }
    :cut_short => Note { moves: own[..own.size - 1], is_right: false }
  }
}

type Change = unchanged | gave_range | settled

// Checks a level's answer, given the one that it got without its note.
fn expect_noted(level: Level, note: Note, searched: Str, answer: Str) -> Change {
  (heading, shortfall) = searched.cut_text("ran out of allowance after ")
  (some(rest), true) = (shortfall, note.is_right) else {
    expect answer == searched
    return :unchanged
  }

  (visited, ending) = rest.cut_text(", so par is ")
  bound = ending?.trim_suffix(" or more").to_int() else panic("there's a bound")
  par = level.shortest?.size else panic("the note solves it")
  (length, moves) = (note.moves.size, slide(note.moves))
  expect bound <= par <= length
  if length > bound {
    expect answer == "{searched.trim_suffix("{bound} or more")}from {bound} to {length}\n  {moves}"
    :gave_range
  } else {
    expect answer == "{heading}par {par}, after {visited}\n  {moves}"
    :settled
  }
}

// The tidy file has only the right notes, with plain spaces.
test "a note above a search that ran out is used or warned of, and nothing else is" (seed: Int)
    with scenarios {
  options = each("", "-m 1K -a 1", "-m 1K -a 60", "--compare -m 2K -a 60", "--make 9 -m 1K -a 1")
  var rng = random.new(seed)
  pack = levels(24, edit rng)
  comments = pack.map(level => random_comment(level, edit rng))
  tidy = file_of(pack, comments.map(own => if own.kind == :right_note { own.text } else { "" }))
  messy = file_of(pack, comments.map(own => with_odd_blanks(own.text, edit rng)), " slide 9")

  with_tool(() => {
    plain = run_command("- {options}", input: tidy)
    expect plain.stderr == ""

    var warnings = ""
    for at, comment in comments {
      has_run_out = plain.stdout.contains("(line {line_of(at)}): ran out")
      if has_run_out and comment.kind == :wrong_note { warnings.add(warning(line_of(at) - 1)) }
    }

    expect run_command("- {options}", input: messy) == CommandResult { ..plain, stderr: warnings }
  })
}

type Kind = right_note | wrong_note | like_a_note
data Comment { kind: Kind, text: Text }

// It spoils a solution by adding to it.
fn random_comment(level: Level, edit rng: Rng) -> Comment {
  (kind, solution) = (Kind.all[rng.below(3)], slide(level.shortest else any_moves))
  faults: List<Text> = match kind {
    :right_note => return Comment { kind, text: " {solution}" }
    :wrong_note => ["7", "7 7 7", "5", "9", "0", "18446744073709551617"]
    :like_a_note => ["and it is done", "9 or so", ".", "-7", "// 7"]
  }

  label = ["", "par 3: "][rng.below(2)]
  Comment { kind, text: " {label}{solution} {faults[rng.below(faults.size)]}" }
}

const blanks: List<Text> = [" ", "\t", "\u{a0}", " \u{a0}\u{a0}"]

fn with_odd_blanks(comment: Str, edit rng: Rng) -> Text {
  "{comment} ".replace(" ", blanks[rng.below(blanks.size)])
}
