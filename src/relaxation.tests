import random
import ./examples { marina_in_rows }
import ./puzzle { count_moves }
import ./row_model
import ./search_parts { bookings_of, puzzles_of }

// The planner stops raising the bound when it reaches the best plan so far. That would hide a bound
// that goes too high, whenever annealing has found the best plan first.
test "with no goal to stop at, the bound never passes the model's fewest moves" (seed: u32) {
  set_time_limit(120s)
  marina = marina_in_rows(seed)
  for puzzle in puzzles_of(marina) {
    pools = Pools(puzzle)
    var relaxation = Relaxation(puzzle, pools)
    expect relaxation.raise_bound(puzzle, pools, 300, goal: Int.max_value())
      <= row_model.fewest_moves(marina.berths, bookings_of(puzzle, marina))
  }
}

// A branch is given up on the strength of its bound, so that has to hold for each plan inside it.
test "decisions that a plan follows never rule it out, at any prices" (seed: u32) {
  var rng = random.new(seed)
  for puzzle in puzzles_of(marina_in_rows(seed)) {
    (pools, routes) = (Pools(puzzle), puzzle.first_routes())
    var relaxation = Relaxation(puzzle, pools)
    for boat, route in routes {
      for step, berth in route {
        for pool, berths in pools.berths {
          decision = Decision {
            boat,
            period: puzzle.spans[boat].start + step,
            pool,
            is_inside: berths.has(berth),
          }

          if rng.chance(0.7) { relaxation.decide(decision) }

          // This would rule the plan out, if it weren't undone.
          opposite = Decision { ..decision, is_inside: not decision.is_inside }
          relaxation.decide(opposite)
          relaxation.undo(opposite)
        }
      }
    }

    // The larger paces throw the prices from one end of their range to the other.
    for pace in [0.01, 0.1, 0.1, 0.1, 1.0, 1.0, 100.0, 1e9, 1e9, 1.0] {
      expect relaxation.evaluate(puzzle, pools) is some(bound) and bound <= count_moves(routes)
      relaxation.adjust(pools, pace)
    }
  }
}
