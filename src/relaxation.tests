import random
import ./examples { booking, dimensions, marina_in_rows, visitor_berth }
import ./marina { Marina }
import ./row_model
import ./search_parts { bookings_of, puzzles_of }

// The planner stops raising the bound when it reaches the best plan so far. That would hide a bound
// that goes too high, whenever annealing has found the best plan first.
test "with no goal to stop at, the bound never passes the model's fewest moves" (seed: u32) {
  set_time_limit(120s)
  marina = marina_in_rows(seed)
  for puzzle in puzzles_of(marina) {
    pools = Pools(puzzle)
    var relaxation = Relaxation(puzzle, pools)
    expect relaxation.raise_bound(puzzle, pools, 300, goal: Int.max_value())
      <= row_model.fewest_moves(marina.berths, bookings_of(puzzle, marina))
  }
}

// A branch is given up on the strength of its bound, so that has to hold for each plan inside it.
test "decisions that a plan follows never rule it out, at any prices" (seed: u32) {
  var rng = random.new(seed)
  for puzzle in puzzles_of(marina_in_rows(seed)) {
    (pools, routes) = (Pools(puzzle), puzzle.first_routes())
    var relaxation = Relaxation(puzzle, pools)
    for boat, route in routes {
      for step, berth in route {
        for pool, berths in pools.berths {
          decision = Decision {
            boat,
            period: puzzle.spans[boat].start + step,
            pool,
            is_inside: berths.has(berth),
          }

          if rng.chance(0.7) { relaxation.decide(decision) }

          // This would rule the plan out, if it weren't undone.
          opposite = Decision { ..decision, is_inside: not decision.is_inside }
          relaxation.decide(opposite)
          relaxation.undo(opposite)
        }
      }
    }

    // The larger paces throw the prices from one end of their range to the other.
    for pace in [0.01, 0.1, 0.1, 0.1, 1.0, 1.0, 100.0, 1e9, 1e9, 1.0] {
      expect relaxation.evaluate(puzzle, pools) is some(bound)
        and bound <= puzzle.count_moves(routes)
      relaxation.adjust(pools, pace)
    }
  }
}

test "undoing a decision leaves the others, and only one for inside a pool settles a boat" {
  // The boats for the night after fit different berths, so each berth is a pool.
  sizes = [dimensions(10), dimensions(11), dimensions(12)]
  marina = Marina {
    berths: sizes.map(size => visitor_berth(size)),
    bookings: [booking(sizes[0], 0, 2), booking(sizes[1], 1, 2), booking(sizes[2], 1, 2)],
  }

  [puzzle] = puzzles_of(marina) else panic("the stays overlap")
  pools = Pools(puzzle)
  var relaxation = Relaxation(puzzle, pools)
  outside = Decision { boat: 0, period: 0, pool: 0, is_inside: false }
  relaxation.decide(outside)
  expect not relaxation.is_settled(0, 0)

  inside = Decision { ..outside, pool: 2, is_inside: true }
  relaxation.decide(inside)
  expect relaxation.is_settled(0, 0) and not relaxation.is_settled(0, 1)
  expect relaxation.evaluate(puzzle, pools) == 0 and relaxation.routes[0][0] == 2

  relaxation.undo(inside)
  expect not relaxation.is_settled(0, 0)
  expect relaxation.evaluate(puzzle, pools) == 0 and relaxation.routes[0][0] == 1
}
