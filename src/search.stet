// Spends the search's effort on the puzzles, in rounds that get longer, so that an easy puzzle is
// finished at once and leaves its share to the hard ones.
//
// Effort is counted in units of work, each of which takes roughly a nanosecond. The clock is never
// read, so the same files and effort give the same plan, however busy the machine is.
import random
import ./annealing { anneal, restore }
import ./branching
import ./mending
import ./pools { Pools }
import ./promises
import ./puzzle { Progress, Puzzle, Route }
import ./relaxation { Relaxation, work_per_pass }

pub const work_per_second = 1_000_000_000

// The limit, which is over 30 years, keeps the sums of work within an Int.
pub type Seconds = Int where 0 <= it <= 1_000_000_000
pub type Work = Int where 0 <= it <= 1_000_000_000 * work_per_second

// The first round's work, for each period of each boat.
const first_round_work = 5_000
const round_growth = 4

// The same for winning back promised berths, which stops after so many rounds that win none.
const first_restoring_work = 20_000
const most_idle_rounds = 2

// The most work for mending the previous plan, and then again for tidying it, in the same unit.
const most_mending_work = 20_000

// With fewer passes than this the prices don't settle, and the work is better spent on annealing.
const fewest_passes = 200

// Until the bound has had this many, it's likelier to close the gap than branching is.
const fewest_passes_for_branching = 4_000

// One round on one puzzle: look for better routes, raise the bound, and then try to close the gap.
fn advance(puzzle: Puzzle, edit progress: Progress, work: Int, edit rng: random.Rng) {
  pools = Pools(puzzle)
  pass_work = work_per_pass(puzzle, pools)
  affordable = work / pass_work
  passes = if affordable / 3 >= fewest_passes { affordable / 3 } else { 0 }
  branches = if passes >= fewest_passes_for_branching {
    passes / branching.passes_per_branch
  } else {
    0
  }

  work_to_anneal = work - (passes + branches * branching.passes_per_branch) * pass_work

  annealed = anneal(puzzle, progress.routes, progress.moves_needed, work_to_anneal, edit rng)
  if puzzle.score(annealed) <= puzzle.score(progress.routes) { progress.routes = annealed }
  if progress.is_finished(puzzle) { return }

  // Even one pass, at no prices, finds the moves that a boat would need if it were alone.
  var relaxation = Relaxation(puzzle, pools)
  bound = relaxation.raise_bound(puzzle, pools, max(passes, 1), puzzle.count_moves(progress.routes))
  progress.moves_needed = max(progress.moves_needed, bound)

  branching.search(puzzle, pools, relaxation, branches, edit progress)
}

// Returns the progress on each puzzle, once they're all finished or `work` is used up.
fn reduce_moves(puzzles: [Puzzle], starts: [List<Route>], work: Work) -> List<Progress> {
  var progress = starts.map(routes => Progress { routes, moves_needed: 0 })
  var rng = random.new(1), work_left: Int = work, rate = first_round_work
  loop {
    var unfinished = List<Size>()
    for index, each in progress {
      if not each.is_finished(puzzles[index]) { unfinished.push(index) }
    }

    if unfinished.is_empty() { return progress }

    // A round takes all that's left if the one after it would be cut short.
    size = unfinished.sum(index => puzzles[index].size())
    is_last = work_left / size < (1 + round_growth) * rate
    if is_last { rate = work_left / size }

    for index in unfinished {
      advance(puzzles[index], edit progress[index], rate * puzzles[index].size(), edit rng)
    }

    if is_last { return progress }
    work_left -= rate * size
    rate *= round_growth
  }
}

// Nothing shows when the changes are the fewest, so this gives up once longer rounds stop helping.
fn reduce_changes(puzzle: Puzzle, edit progress: Progress, work: Int, edit rng: random.Rng) {
  var work_left = work, round = first_restoring_work * puzzle.size(), idle_rounds = 0
  while work_left > 0 and idle_rounds < most_idle_rounds {
    if work_left / (1 + round_growth) < round { round = work_left }

    before = puzzle.score(progress.routes)
    progress.routes = restore(puzzle, progress.routes, progress.moves_needed, round, edit rng)
    idle_rounds = if puzzle.score(progress.routes) < before { 0 } else { idle_rounds + 1 }
    work_left -= round
    round *= round_growth
  }
}

// Returns the previous plan as it's mended, or the first routes if they're as good.
fn mended_routes(puzzle: Puzzle, first: [Route], work: Int) -> List<Route> {
  if puzzle.count_moves(first) == 0 { return first }

  routes = mending.mend(puzzle, work)
  if puzzle.score(first) <= puzzle.score(routes) { return first }
  if puzzle.count_moves(routes) == 0 { return routes }

  // The boats that it couldn't place were fitted in carelessly.
  var rng = random.new(3)
  restore(puzzle, routes, 0, work, edit rng)
}

// Looks for the fewest moves. If berths were promised, it keeps a quarter of the work for changing
// as few of them as it can, and first spends up to a quarter more on mending the previous plan.
pub fn run(puzzles: [Puzzle], work: Work) -> List<Progress> {
  var starts = puzzles.map(puzzle => puzzle.first_routes())
  has_promises =
    puzzles.any(puzzle => puzzle.promised.any(promise => not promise.berths.is_empty()))
  if not has_promises { return reduce_moves(puzzles, starts, work) }

  rate = work / 4 / puzzles.sum(puzzle => puzzle.size())
  var mended = List<List<Route>>()
  for index, puzzle in puzzles {
    routes = mended_routes(puzzle, starts[index], min(rate / 2, most_mending_work) * puzzle.size())

    // With moves, it's only a rival. As a start, it would shut out annealed routes that have a few
    // more moves at first, but end up with fewer.
    if puzzle.count_moves(routes) == 0 { starts[index] = routes }
    mended.push(routes)
  }

  var progress = reduce_moves(puzzles, starts, work - work / 4), rng = random.new(2)
  for index, puzzle in puzzles {
    edit best = progress[index]
    reduce_changes(puzzle, edit best, rate * puzzle.size(), edit rng)
    if puzzle.score(mended[index]) < puzzle.score(best.routes) { best.routes = mended[index] }
    promises.give_back(puzzle, edit best.routes)
  }

  progress
}
