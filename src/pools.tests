import ./examples { marina_in_rows }
import ./search_parts { expect_safe, puzzles_of }

test "a pool offers each boat and period just what its berths do" (seed: u32) {
  for puzzle in puzzles_of(marina_in_rows(seed)) {
    pools = Pools(puzzle)
    for berth in 0..puzzle.berth_count {
      is_usable = puzzle.open.any(open => open.has(berth))
        and puzzle.fitting.any(fitting => fitting.has(berth))
      expect pools.berths.flatten().count(other => other == berth) == Int(is_usable)
    }

    for pool, berths in pools.berths {
      for berth in berths {
        for boat, fitting in puzzle.fitting {
          expect pools.fitting(boat)[pool] == fitting.has(berth)
        }

        for period, open in puzzle.open {
          expect pools.room[pools.cell(period, pool)]
            == if open.has(berth) { berths.size } else { 0 }
        }
      }
    }
  }
}

test "no boat has to move within a pool" (seed: u32) {
  for puzzle in puzzles_of(marina_in_rows(seed)) {
    pools = Pools(puzzle)
    pool_routes = puzzle.first_routes().map(route => route.map(berth => pool_of(berth, pools)))
    routes = pools.choose_berths(puzzle, pool_routes)
    expect_safe(puzzle, routes)
    expect puzzle.count_moves(routes) == pools.count_moves(pool_routes)
  }
}

fn pool_of(berth: Size, pools: Pools) -> Size {
  pools.berths.find_where(berths => berths.has(berth)) else panic("a berth in use is in a pool")
}
