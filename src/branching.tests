import ./examples { marina_in_rows, small_marina }
import ./marina { Berth, Marina }
import ./model
import ./replan_model { careless_replan }
import ./replanning
import ./search_parts { bookings_of, expect_safe, puzzles_of }
import ./row_model

// Searches from the puzzle's first routes, with no annealing to help.
fn search_alone(puzzle: Puzzle, branch_count: Int) -> Progress {
  pools = Pools(puzzle)
  var progress = Progress { routes: puzzle.first_routes(), moves_needed: 0 }
  search(puzzle, pools, Relaxation(puzzle, pools), branch_count, edit progress)
  expect_safe(puzzle, progress.routes)
  progress
}

// Returns the progress on each of a small marina's puzzles, with the model's fewest moves.
fn search_small_marina(marina: Marina, branch_count: Int) -> List<(Puzzle, Progress, Int)> {
  puzzles_of(marina).map(puzzle => {
    (
      puzzle,
      search_alone(puzzle, branch_count),
      model.fewest_moves(marina.berths, bookings_of(puzzle, marina)),
    )
  })
}

// Only about one marina in fourteen needs more than a few branches, so this tries many.
test "branching alone finds the model's fewest moves, and shows that they're needed" {
  for seed in 0..2_000 {
    for (puzzle, progress, fewest) in search_small_marina(small_marina(u32(seed)), 1_000_000) {
      expect puzzle.count_moves(progress.routes) == fewest and progress.moves_needed == fewest
    }
  }
}

test "a search that's cut short doesn't pass for a finished one" (seed: u32) {
  for (_, progress, fewest) in search_small_marina(small_marina(seed), each(0, 1, 2, 5)) {
    expect progress.moves_needed <= fewest
  }
}

test "in rows of identical berths, a search that finishes has the model's fewest moves" {
  set_time_limit(120s)
  var finished_with_moves = 0
  for seed in 0..60 {
    marina = marina_in_rows(u32(seed))
    for puzzle in puzzles_of(marina) {
      progress = search_alone(puzzle, 200)
      fewest = row_model.fewest_moves(marina.berths, bookings_of(puzzle, marina))
      expect progress.moves_needed <= fewest <= puzzle.count_moves(progress.routes)
      if progress.is_finished(puzzle) and fewest > 0 { finished_with_moves += 1 }
    }
  }

  // A search that never finished would pass the rest of this test.
  expect finished_with_moves >= 50
}

test "branching alone finds the fewest moves when boats are in port, some in identical berths" {
  for seed in 0..2_000 {
    var replan = careless_replan(u32(seed))
    first = replan.marina.berths[0]
    if seed % 2 == 0 { replan.marina.berths[1] = Berth { ..first, name: "B1" } }

    marina = replanning.from_today(replan.marina, replan.previous, replan.today)
    for (puzzle, progress, fewest) in search_small_marina(marina, 1_000_000) {
      expect puzzle.count_moves(progress.routes) == fewest and progress.moves_needed == fewest
    }
  }
}
