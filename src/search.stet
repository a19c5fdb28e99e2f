// Spends the search's effort on the puzzles. A fresh plan only has its moves reduced. If a previous
// plan promised berths, the search has four stages:
//
// 1. Mend the previous plan (mending.stet). This begins with the promised berths, and finds others
//    for just the boats that are in the way. It's often all that's needed.
// 2. Reduce the moves (annealing.stet, relaxation.stet and branching.stet). This shuffles the boats
//    with little regard for their promises.
// 3. Restore promised berths (restoring.stet). This begins with the shuffled routes, and has boats
//    trade berths at random. It goes on while that helps, and may miss some.
// 4. Give back promised berths (promises.stet). This takes one boat at a time and disturbs no
//    other. It misses none that could simply have its berths back, and runs even with no effort.
//
// Effort is counted in units of work, each of which takes roughly a nanosecond. The clock is never
// read, so the same files and effort give the same plan, however busy the machine is.
import random
import ./annealing { anneal, restore }
import ./branching
import ./mending
import ./pools { Pools }
import ./promises
import ./puzzle { Progress, Puzzle, Route }
import ./relaxation { Relaxation, work_per_pass }

pub const work_per_second = 1_000_000_000

// The limit, which is over 30 years, keeps the sums of work within an Int.
pub type Seconds = Int where 0 <= it <= 1_000_000_000
pub type Work = Int where 0 <= it <= 1_000_000_000 * work_per_second

// The first round's work, for each period of each boat.
const first_round_work = 5_000
const round_growth = 4

// The same for restoring, which stops after so many rounds that win no berth back.
const first_restoring_work = 20_000
const most_idle_rounds = 2

// The most work for mending the previous plan, and then again for tidying it, in the same unit.
const most_mending_work = 20_000

// A quarter of the work is kept for restoring. Mending and tidying may each add an eighth to it.
const restoring_divisor = 4
const mending_divisor = 8

// Any seeds would do, but others would give other plans for the same files.
const reducing_seed = 1
const restoring_seed = 2
const tidying_seed = 3

// With fewer passes than this the prices don't settle, and the work is better spent on annealing.
const fewest_passes = 200

// Until the bound has had this many, it's likelier to close the gap than branching is.
const fewest_passes_for_branching = 4_000

// How the search stands on one puzzle.
type Search {
  puzzle: read Puzzle,
  progress: Progress,
  rival: List<Route>? = none,  // mended routes that have moves, kept in case none beat them
}

fn Search.new(puzzle: Puzzle) -> Search {
  Search { puzzle, progress: Progress { routes: puzzle.first_routes(), moves_needed: 0 } }
}

fn Search.is_finished(self) -> Bool { @progress.is_finished(@puzzle) }

fn Search.is_beaten_by(self, routes: [Route]) -> Bool {
  @puzzle.score(routes) < @puzzle.score(@progress.routes)
}

// One round on one puzzle: look for better routes, raise the bound, and then try to close the gap.
fn advance(puzzle: Puzzle, edit progress: Progress, work: Int, edit rng: random.Rng) {
  pools = Pools(puzzle)
  pass_work = work_per_pass(puzzle, pools)
  affordable = work / pass_work
  passes = if affordable / 3 >= fewest_passes { affordable / 3 } else { 0 }
  branches = if passes >= fewest_passes_for_branching {
    passes / branching.passes_per_branch
  } else {
    0
  }

  work_to_anneal = work - (passes + branches * branching.passes_per_branch) * pass_work

  annealed = anneal(puzzle, progress.routes, progress.moves_needed, work_to_anneal, edit rng)
  if puzzle.score(annealed) <= puzzle.score(progress.routes) { progress.routes = annealed }
  if progress.is_finished(puzzle) { return }

  // Even one pass, at no prices, finds the moves that a boat would need if it were alone.
  var relaxation = Relaxation(puzzle, pools)
  bound = relaxation.raise_bound(puzzle, pools, max(passes, 1), puzzle.count_moves(progress.routes))
  progress.moves_needed = max(progress.moves_needed, bound)

  branching.search(puzzle, pools, relaxation, branches, edit progress)
}

// Goes on until every search is finished or `work` is used up. The rounds get longer, so that an
// easy puzzle is finished at once and leaves its share to the hard ones.
fn reduce_moves(edit searches: [Search], work: Work) {
  var rng = random.new(reducing_seed), work_left: Int = work, rate = first_round_work
  loop {
    var unfinished = List<Size>()
    for index, search in searches {
      if not search.is_finished() { unfinished.push(index) }
    }

    if unfinished.is_empty() { return }

    // A round takes all that's left if the one after it would be cut short.
    size = unfinished.sum(index => searches[index].puzzle.size())
    is_last = work_left / size < (1 + round_growth) * rate
    if is_last { rate = work_left / size }

    for index in unfinished {
      edit search = searches[index]
      advance(search.puzzle, edit search.progress, rate * search.puzzle.size(), edit rng)
    }

    if is_last { return }
    work_left -= rate * size
    rate *= round_growth
  }
}

// Does up to `work` to mend the previous plan, and as much again to tidy what comes of that.
fn Search.mend(edit self, work: Int) {
  if @puzzle.count_moves(@progress.routes) == 0 { return }

  var routes = mending.mend(@puzzle, work)
  if not @is_beaten_by(routes) { return }

  // The boats that mending couldn't place were fitted in carelessly.
  if @puzzle.count_moves(routes) > 0 {
    var rng = random.new(tidying_seed)
    routes = restore(@puzzle, routes, 0, work, edit rng)
  }

  // With moves, it's only a rival. As a start, it would shut out annealed routes that have a few
  // more moves at first, but end up with fewer.
  if @puzzle.count_moves(routes) == 0 { @progress.routes = routes } else { @rival = routes }
}

// Nothing shows when the changes are the fewest, so this gives up once longer rounds stop helping.
fn Search.restore_berths(edit self, work: Int, edit rng: random.Rng) {
  var work_left = work, round = first_restoring_work * @puzzle.size(), idle_rounds = 0
  while work_left > 0 and idle_rounds < most_idle_rounds {
    if work_left / (1 + round_growth) < round { round = work_left }

    restored = restore(@puzzle, @progress.routes, @progress.moves_needed, round, edit rng)
    idle_rounds = if @is_beaten_by(restored) { 0 } else { idle_rounds + 1 }
    @progress.routes = restored
    work_left -= round
    round *= round_growth
  }
}

// Takes the rival if it's still the better, and then gives back what berths it can.
fn Search.settle(edit self) {
  if @rival.take() is some(routes) and @is_beaten_by(routes) { @progress.routes = routes }
  promises.give_back(@puzzle, edit @progress.routes)
}

// The four stages. A rate is the work for each period of each boat.
fn plan_again(edit searches: [Search], work: Work) {
  size = searches.sum(search => search.puzzle.size())
  mending_rate = min(work / mending_divisor / size, most_mending_work)
  restoring_work = work / restoring_divisor
  restoring_rate = restoring_work / size

  for edit search in searches { search.mend(mending_rate * search.puzzle.size()) }

  reduce_moves(edit searches, work - restoring_work)

  var rng = random.new(restoring_seed)
  for edit search in searches {
    search.restore_berths(restoring_rate * search.puzzle.size(), edit rng)
  }

  for edit search in searches { search.settle() }
}

// Looks for the fewest moves, and then for the fewest changes to promised berths. Returns the
// progress on each puzzle.
pub fn run(puzzles: [Puzzle], work: Work) -> List<Progress> {
  var searches = List<Search>()
  for puzzle in puzzles { searches.push(Search(puzzle)) }

  if puzzles.any(puzzle => puzzle.has_promises()) {
    plan_again(edit searches, work)
  } else {
    reduce_moves(edit searches, work)
  }

  searches.map(search => search.progress)
}
