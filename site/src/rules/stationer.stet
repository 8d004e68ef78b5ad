// Chooses paper for a letter. It starts with wide margins, and trims them a cell at a time for as
// long as a layout can still be found.
import random { Rng }
import ./block { narrowest }
import ./grid { Cell }
import ./hand
import ./layout { blank_layout }
import ./letter { Letter }
import ./moves
import ./puzzle { Puzzle }
import ./sheet { Paper, most_columns, write_out }
import ./solver

// `spare` is how many of the last trims are given back, and `sheets` is how many line widths are
// trimmed in search of the most cramped.
pub table Squeeze | label: Str | spare: Int | sheets: Int {
  roomy           | "Roomy"    | 4          | 1
  snug            | "Snug"     | 2          | 1
  fiendish        | "Fiendish" | 0          | 3
}

const effort_per_sheet = 500_000

type Side = top | right | bottom | left

// The hunt goes one search at a time, so that the page can stay awake between them.
pub type Hunt {
  pub readonly letter: Letter,
  squeeze: Squeeze,
  rng: Rng,
  untried: List<Paper>,
  // The sheet that's being trimmed, at each size so far, and the sides that may have more to lose.
  trail: List<Puzzle> = [],
  sides: List<Side> = [],
  // What came of each sheet that has been trimmed.
  finished: List<Puzzle> = [],
}
  // Only the paper and the layout ever change, and never a word of the letter.
  claim every puzzle in @trail { puzzle.letter == @letter }
  claim every puzzle in @finished { puzzle.letter == @letter }

pub fn Hunt.new(letter: Letter, squeeze: Squeeze, seed: Int) -> Hunt {
  var rng = random.new(seed), untried = wide_papers(letter)
  rng.shuffle(edit untried)

  // Papers are taken from the end, so those that make a squarish sheet go there, still shuffled.
  usual_width = 11 + letter.body.char_count() / 100
  untried.sort_by(paper => -((paper.line_width - usual_width).abs() / 3))
  Hunt { letter, squeeze, rng, untried }
}

pub fn Hunt.is_over(self) -> Bool {
  @trail.is_empty() and (@untried.is_empty() or @finished.size >= @squeeze.sheets)
}

// The sheet that's being trimmed, as it is now.
pub fn Hunt.latest(self) -> Puzzle? { @trail.last() }

pub fn Hunt.best(self) -> Puzzle? { @finished.min_by(it => it.sheet.free_count()) }

pub fn Hunt.step(edit self) {
  if @trail.last() is some(latest) { return @trim(copy latest) }
  paper = @untried.pop() else return
  @trail.push(puzzle_on(@letter, paper) else return)
  @sides = Side.all
}

// Tries taking a cell off one of the widest margins.
fn Hunt.trim(edit self, latest: Puzzle) {
  proved require latest.letter == @letter

  paper = latest.paper
  @sides.retain(side => margin(paper, side) > 0)
  @rng.shuffle(edit @sides)
  side = @sides.max_by(side => margin(paper, side)) else {
    @finished.push(@trail[max(0, @trail.size - 1 - @squeeze.spare)])
    @trail.clear()
    return
  }

  match after_trim(latest, side) {
    some(puzzle) => @trail.push(puzzle)
    none => @sides.retain(it => it != side)
  }
}

// While the margins are wide, the same layout usually survives a trim, and that saves a search.
fn after_trim(puzzle: Puzzle, side: Side) -> Puzzle? {
  claim if result is some(it) { it.letter == puzzle.letter }

  paper = trimmed(puzzle.paper, side)
  by = Cell { x: paper.left - puzzle.paper.left, y: paper.top - puzzle.paper.top }
  same_layout = puzzle.solution.map(place => place.map(placement => moves.shifted(placement, by)))
  if Puzzle.of(puzzle.letter, paper, same_layout) is some(kept) { return kept }
  puzzle_on(puzzle.letter, paper)
}

fn puzzle_on(letter: Letter, paper: Paper) -> Puzzle? {
  written = try write_out(letter, paper)
  Puzzle.of(letter, paper, try solver.solve(written, blank_layout(written), effort_per_sheet))
}

fn margin(paper: Paper, side: Side) -> Int {
  match side {
    :top => paper.top
    :right => paper.right
    :bottom => paper.bottom
    :left => paper.left
  }
}

fn trimmed(paper: Paper, side: Side) -> Paper {
  match side {
    :top => Paper { ..paper, top: paper.top - 1 }
    :right => Paper { ..paper, right: paper.right - 1 }
    :bottom => Paper { ..paper, bottom: paper.bottom - 1 }
    :left => Paper { ..paper, left: paper.left - 1 }
  }
}

// The letter at each of several line widths, with plenty of room round it. A sentence that's boxed
// in by its neighbors at one width usually reaches a margin at another.
fn wide_papers(letter: Letter) -> List<Paper> {
  words = hand.words("{letter.greeting} {letter.body} {letter.closing}")
  least = max(narrowest(words), 8)
  var papers = List<Paper>()
  for line_width in least..=min(least + 10, most_columns) {
    for gap in 0..=1 {
      if widest_margins(letter, line_width, gap) is some(paper) { papers.push(paper) }
    }
  }

  papers
}

fn widest_margins(letter: Letter, line_width: Int, gap: Int) -> Paper? {
  plenty = 5 + letter.postscripts.sum(it => it.text.char_count()) / 100
  side = min(plenty, (most_columns - line_width) / 2)
  for end in reverse 2..=plenty {
    paper = Paper { line_width, top: end, right: side, bottom: end, left: side, gap }
    if write_out(letter, paper) is not none { return paper }
  }

  none
}
