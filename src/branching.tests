import ./admission
import ./examples { small_marina }
import ./model
import ./puzzle { split }
import ./timeline { Timeline }

// Searches each of a small marina's puzzles from its first routes, with no annealing to help.
// Returns the progress on each, with the model's fewest moves.
fn search_small_marina(seed: u32, branch_count: Int) -> List<(Progress, Int)> {
  marina = small_marina(seed)
  timeline = Timeline(marina)
  var accepted = List<Size>()
  for index, refusal in admission.refusals(marina, timeline) {
    if refusal is none { accepted.push(index) }
  }

  split(marina, timeline, accepted).map(puzzle => {
    pools = Pools(puzzle)
    var progress = Progress { routes: puzzle.first_routes(), moves_needed: 0 }
    search(puzzle, pools, Relaxation(puzzle, pools), branch_count, edit progress)
    expect_safe(puzzle, progress)
    (
      progress,
      model.fewest_moves(marina.berths, puzzle.bookings.map(index => marina.bookings[index])),
    )
  })
}

fn expect_safe(puzzle: Puzzle, progress: Progress) {
  var taken = Set<(Size, Size)>()
  for boat, route in progress.routes {
    span = puzzle.spans[boat]
    expect route.size == span.end - span.start
    for step, berth in route {
      expect puzzle.fitting[boat].has(berth) and puzzle.open[span.start + step].has(berth)
      expect taken.add((berth, span.start + step))
    }
  }
}

// Only about one marina in fourteen needs more than a few branches, so this tries many.
test "branching alone finds the model's fewest moves, and shows that they're needed" {
  for seed in 0..2_000 {
    for (progress, fewest) in search_small_marina(u32(seed), 1_000_000) {
      expect count_moves(progress.routes) == fewest and progress.moves_needed == fewest
    }
  }
}

test "a search that's cut short doesn't pass for a finished one" (seed: u32) {
  for (progress, fewest) in search_small_marina(seed, each(0, 1, 2, 5)) {
    expect progress.moves_needed <= fewest
  }
}
