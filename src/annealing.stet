// Looks for routes with fewer moves by simulated annealing. Its one kind of change is that two
// berths trade all that's in them for a run of periods. That can't put two boats in a berth, and it
// only adds or removes moves at the two ends of the run.
part restoring

import bitset { BitSet }
import random { Rng }
import ./puzzle { Puzzle, Route }

// At temperature t, a trade that adds a move is made with the probability exp(-1 / t). These were
// tuned on made-up seasons of 20 to 500 berths.
const first_temperature = 0.2
const last_temperature = 0.08
const cooling_stages = 50

// A trial's work, and that for each period that it looks at. See search.stet for the unit.
const work_per_trial = 50
const work_per_period = 14

type Occupant = nobody | holder | visitor(u32)

data Place { berth: Size, period: Size }

type Board { period_count: Size, cells: List<Occupant>, last_berths: List<Size?> }

fn Board.new(puzzle: Puzzle, routes: [Route]) -> Board {
  var board = Board {
    period_count: puzzle.period_count(),
    cells: [],
    last_berths: puzzle.last_berths,
  }

  for berth in 0..puzzle.berth_count {
    for open in puzzle.open {
      board.cells.push(if open.has(berth) { :nobody } else { :holder })
    }
  }

  for boat, route in routes {
    for step, berth in route {
      board.cells[board.index(berth, puzzle.spans[boat].start + step)] = :visitor(u32(boat))
    }
  }

  board
}

fn Board.index(self, berth: Size, period: Size) -> Size { berth * @period_count + period }

fn Board.at(self, berth: Size, period: Size) -> Occupant { @cells[@index(berth, period)] }

fn Board.routes(self, puzzle: Puzzle) -> List<Route> {
  var routes = List.filled(puzzle.spans.size, Route())
  for period in 0..@period_count {
    for berth in 0..puzzle.berth_count {
      if @at(berth, period) is :visitor(boat) { routes[boat].push(berth) }
    }
  }

  routes
}

// Where and when each move ends.
fn Board.moves(self, puzzle: Puzzle) -> List<Place> {
  var places = List<Place>()
  for berth in 0..puzzle.berth_count {
    if @at(berth, 0) is :visitor(boat) and @last_berths[boat] is some(last) and last != berth {
      places.push(Place { berth, period: 0 })
    }

    for period in 1..@period_count {
      :visitor(boat) = @at(berth, period) else continue
      if period > puzzle.spans[boat].start and @at(berth, period - 1) != :visitor(boat) {
        places.push(Place { berth, period })
      }
    }
  }

  places
}

inline fn can_go(occupant: Occupant, berth: Size, fitting: [BitSet]) -> Bool {
  match occupant {
    :nobody => true
    :holder => false
    :visitor(boat) => fitting[boat].has(berth)
  }
}

inline fn Board.can_trade(self, a: Size, b: Size, period: Size, fitting: [BitSet]) -> Bool {
  can_go(@at(a, period), b, fitting) and can_go(@at(b, period), a, fitting)
}

inline fn stays_put(before: Occupant, after: Occupant) -> Int {
  Int(before is :visitor(_) and before == after)
}

// Whether the occupant is a boat that lay in the berth just before period 0.
inline fn Board.began_in(self, occupant: Occupant, berth: Size) -> Int {
  Int(occupant is :visitor(boat) and @last_berths[boat] == berth)
}

inline fn Board.cost_of_first_edge(self, a: Size, b: Size) -> Int {
  (in_a, in_b) = (@at(a, 0), @at(b, 0))
  @began_in(in_a, a) + @began_in(in_b, b) - @began_in(in_a, b) - @began_in(in_b, a)
}

// The moves that a trade adds, from -2 to 2, by starting or ending just before `period`.
inline fn Board.cost_of_edge(self, a: Size, b: Size, period: Size) -> Int {
  if period == 0 { return @cost_of_first_edge(a, b) }
  if period == @period_count { return 0 }

  (a_before, a_after) = (@at(a, period - 1), @at(a, period))
  (b_before, b_after) = (@at(b, period - 1), @at(b, period))
  stays_put(a_before, a_after)
    + stays_put(b_before, b_after)
    - stays_put(a_before, b_after)
    - stays_put(b_before, a_after)
}

// A trade of the periods from `start` up to `end`, which adds `cost` moves.
data Trade { start: Size, end: Size, cost: Int, periods_seen: Int }

// Widens a trade from one period until neither end adds a move, or else as far as the boats fit,
// and returns it with its cheapest ends.
inline fn Board.trade_around(
  self,
  a: Size,
  b: Size,
  period: Size,
  fitting: [BitSet],
  edit rng: Rng,
) -> Trade {
  var left = period, start = period, start_cost = @cost_of_edge(a, b, period)
  while start_cost > 0 and left > 0 and @can_trade(a, b, left - 1, fitting) {
    left -= 1
    cost = @cost_of_edge(a, b, left)
    if cost < start_cost or (cost == start_cost and rng.below(2) == 0) {
      (start, start_cost) = (left, cost)
    }
  }

  var right = period + 1, end = period + 1, end_cost = @cost_of_edge(a, b, period + 1)
  while end_cost > 0 and @can_trade(a, b, right, fitting) {
    right += 1
    cost = @cost_of_edge(a, b, right)
    if cost < end_cost or (cost == end_cost and rng.below(2) == 0) {
      (end, end_cost) = (right, cost)
    }
  }

  Trade { start, end, cost: start_cost + end_cost, periods_seen: right - left }
}

// Most trials are made near a move, since in a long season few other places need any.
inline fn pick_place(puzzle: Puzzle, moves: [Place], edit rng: Rng) -> Place {
  berth = rng.below(puzzle.berth_count)
  if rng.below(4) > 0 and rng.choice(moves) is some(move) {
    period = (move.period + rng.between(-3, 2)).clamp(0, puzzle.period_count() - 1)
    return Place { berth: if rng.below(4) == 0 { move.berth } else { berth }, period }
  }

  Place { berth, period: rng.below(puzzle.period_count()) }
}

// How much of the work to do at one temperature.
fn Board.stage_work(self, work: Int) -> Int {
  1 + min(work / cooling_stages, @cells.size * work_per_trial * 4)
}

// Anneals from `routes` until it has done `work`, or is down to `goal` moves. It returns where it
// ends up, which may be worse than where it began.
pub fn anneal(puzzle: Puzzle, routes: [Route], goal: Int, work: Int, edit rng: Rng) -> List<Route> {
  var board = Board(puzzle, routes), move_count = puzzle.count_moves(routes), done = 0
  while done < work and move_count > goal {
    progress = F64(done) / F64(work)
    temperature = first_temperature + (last_temperature - first_temperature) * progress
    chance_per_move = (-1.0 / temperature).exp()
    moves = board.moves(puzzle)
    stage_end = done + board.stage_work(work)
    while done < stage_end and move_count > goal {
      done += work_per_trial
      Place { berth, period } = pick_place(puzzle, moves, edit rng)
      other = rng.below(puzzle.berth_count)
      if other == berth or board.at(berth, period) is not :visitor(_) { continue }
      if not board.can_trade(berth, other, period, puzzle.fitting) { continue }

      trade = board.trade_around(berth, other, period, puzzle.fitting, edit rng)
      done += work_per_period * trade.periods_seen
      if trade.cost > 0 and not rng.chance(chance_per_move.powi(trade.cost)) { continue }

      for traded in trade.start..trade.end {
        board.cells.swap(board.index(berth, traded), board.index(other, traded))
      }

      move_count += trade.cost
    }
  }

  board.routes(puzzle)
}
