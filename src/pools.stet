// Groups the berths that a puzzle can't tell apart: they fit the same boats, and are open in the
// same periods. As long as a pool never has more boats than berths, none has to move within it, so
// a search can choose among pools and needn't try each of their berths.
import ./puzzle { Puzzle }

// A cell is one pool in one period.
pub type Pools {
  pub readonly berths: List<List<Size>>,  // for each pool
  pub readonly room: List<Size>,          // for each cell, how many boats it can take
  fits: List<Bool>,                       // for each boat and pool
}

pub fn Pools.new(puzzle: Puzzle) -> Pools {
  var alike = Map<List<Bool>, List<Size>>()
  for berth in 0..puzzle.berth_count {
    is_open = puzzle.open.map(open => open.has(berth))
    fits = puzzle.fitting.map(fitting => fitting.has(berth))
    if is_open.has(true) and fits.has(true) { alike.get_or_insert(is_open + fits, []).push(berth) }
  }

  berths = alike.values()
  Pools {
    room: puzzle.open.flat_map(open => berths.map(pool => pool.count(berth => open.has(berth)))),
    fits: puzzle.fitting.flat_map(fitting => berths.map(pool => fitting.has(pool[0]))),
    berths,
  }
}

pub fn Pools.count(self) -> Size { @berths.size }

pub fn Pools.cell(self, period: Size, pool: Size) -> Size { period * @count() + pool }

// Whether the boat fits each pool.
pub fn Pools.fitting(self, boat: Size) -> [Bool] { @fits[boat * @count()..(boat + 1) * @count()] }
