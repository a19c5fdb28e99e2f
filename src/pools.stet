// Groups the berths that a puzzle can't tell apart: they fit the same boats, and are open in the
// same periods. As long as a pool never has more boats than berths, none has to move within it, so
// a search can choose among pools and needn't try each of their berths.
import ./puzzle { Puzzle, Route }

// A cell is one pool in one period.
pub type Pools {
  pub readonly berths: List<List<Size>>,  // for each pool
  pub readonly room: List<Size>,          // for each cell, how many boats it can take
  fits: List<Bool>,                       // for each boat and pool
}

pub fn Pools.new(puzzle: Puzzle) -> Pools {
  var alike = Map<List<Bool>, List<Size>>()
  for berth in 0..puzzle.berth_count {
    is_open = puzzle.open.map(open => open.has(berth))
    fits = puzzle.fitting.map(fitting => fitting.has(berth))
    if is_open.has(true) and fits.has(true) { alike.get_or_insert(is_open + fits, []).push(berth) }
  }

  berths = alike.values()
  Pools {
    room: puzzle.open.flat_map(open => berths.map(pool => pool.count(berth => open.has(berth)))),
    fits: puzzle.fitting.flat_map(fitting => berths.map(pool => fitting.has(pool[0]))),
    berths,
  }
}

pub fn Pools.count(self) -> Size { @berths.size }

pub fn Pools.cell(self, period: Size, pool: Size) -> Size { period * @count() + pool }

// Whether the boat fits each pool.
pub fn Pools.fitting(self, boat: Size) -> [Bool] { @fits[boat * @count()..(boat + 1) * @count()] }

// Turns routes through pools, none of them overfull, into routes through berths with the same
// moves.
pub fn Pools.choose_berths(self, puzzle: Puzzle, pool_routes: [Route]) -> List<Route> {
  var routes = List.filled(pool_routes.size, Route())
  for period, boats in puzzle.boats_by_period() {
    var is_taken = List.filled(puzzle.berth_count, false), entering = List<(Size, Size)>()
    for boat in boats {
      step = period - puzzle.spans[boat].start
      pool = pool_routes[boat][step]
      if step > 0 and pool_routes[boat][step - 1] == pool {
        berth = routes[boat][step - 1]
        is_taken[berth] = true
        routes[boat].push(berth)
      } else {
        entering.push((boat, pool))
      }
    }

    for (boat, pool) in entering {
      berth = @berths[pool].first_where(each => not is_taken[each]) else panic("the pool has room")
      is_taken[berth] = true
      routes[boat].push(berth)
    }
  }

  routes
}
