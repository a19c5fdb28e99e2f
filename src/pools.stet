// Groups the berths that a puzzle can't tell apart: they fit the same boats, and are open in the
// same periods. As long as a pool never has more boats than berths, none has to move within it, so
// a search can choose among pools and needn't try each of their berths.
import ./puzzle { Puzzle, Route, count_moves_from }

// A cell is one pool in one period.
pub type Pools {
  pub readonly berths: List<List<Size>>,  // for each pool
  pub readonly room: List<Size>,          // for each cell, how many boats it can take
  fits: List<Bool>,                       // for each boat and pool
  // For each boat in port, the pool where it lay last night, or `count()` if that berth is in none.
  pub readonly starts: List<Size?>,
}

pub fn Pools.new(puzzle: Puzzle) -> Pools {
  var alike = Map<(List<Bool>, Size?), List<Size>>()
  for berth in 0..puzzle.berth_count {
    is_open = puzzle.open.map(open => open.has(berth))
    fits = puzzle.fitting.map(fitting => fitting.has(berth))
    if not is_open.has(true) or not fits.has(true) { continue }

    // If the previous plan had two boats here last night, one has to move however much room the
    // pool has. So the berth is a pool by itself.
    is_shared = puzzle.last_berths.count(last => last == berth) > 1
    alike.get_or_insert((is_open + fits, if is_shared { berth } else { none }), []).push(berth)
  }

  berths = alike.values()
  Pools {
    room: puzzle.open.flat_map(open => berths.map(pool => pool.count(berth => open.has(berth)))),
    fits: puzzle.fitting.flat_map(fitting => berths.map(pool => fitting.has(pool[0]))),
    starts: puzzle.last_berths.map(last => {
      last.map(berth => berths.find_where(pool => pool.has(berth)) else berths.size)
    }),
    berths,
  }
}

pub fn Pools.count(self) -> Size { @berths.size }

pub fn Pools.count_moves(self, routes: [Route]) -> Int { count_moves_from(@starts, routes) }

pub fn Pools.cell(self, period: Size, pool: Size) -> Size { period * @count() + pool }

// Whether the boat fits each pool.
pub fn Pools.fitting(self, boat: Size) -> [Bool] { @fits[boat * @count()..(boat + 1) * @count()] }

// Turns routes through pools, none of them overfull, into routes through berths with the same
// moves.
pub fn Pools.choose_berths(self, puzzle: Puzzle, pool_routes: [Route]) -> List<Route> {
  var routes = List.filled(pool_routes.size, Route())
  for period, boats in puzzle.boats_by_period() {
    var is_taken = List.filled(puzzle.berth_count, false), entering = List<(Size, Size)>()
    for boat in boats {
      step = period - puzzle.spans[boat].start
      pool = pool_routes[boat][step]
      last_pool = if step > 0 { some(pool_routes[boat][step - 1]) } else { @starts[boat] }
      if last_pool == pool and (routes[boat].last() else puzzle.last_berths[boat]) is some(berth) {
        is_taken[berth] = true
        routes[boat].push(berth)
      } else {
        entering.push((boat, pool))
      }
    }

    for (boat, pool) in entering {
      berth = @berths[pool].first_where(each => not is_taken[each]) else panic("the pool has room")
      is_taken[berth] = true
      routes[boat].push(berth)
    }
  }

  routes
}
