// Shows how many moves a puzzle needs, by Lagrangian relaxation.
//
// Put a price on each pool in each period, and let every boat take its cheapest route, paying for
// its moves and its nights as if it were alone. A real plan pays at least as much, and its nights
// cost no more than all the room would. So its moves are at least the boats' bills less the price
// of all the room. That holds for any prices that aren't negative, and bills are added in exact
// integers, so the way that prices are chosen only affects how high the bound gets.
import ./pools { Pools }
import ./puzzle { Puzzle, Route }
import ./timeline { Span }

const move_price = 1 << 20
const highest_price = 1 << 28

// Stands for a pool that a boat can't use. It's over a move dearer than any that it can.
const barred = 1 << 29

type Price = i32 where 0 <= it <= barred
type Cost = i32 where 0 <= it <= barred + move_price

// How much dearer it is to be in a pool than in the cheapest. It's never more than a move, since
// the boat could move from there.
type Extra = i32 where 0 <= it <= move_price

// The weight of the latest shortage in a cell's running average.
const smoothing = 0.05

// Holds a boat inside a pool for a period, or keeps it outside.
pub data Decision { boat: Size, period: Size, pool: Size, is_inside: Bool }

// Its bounds are for the plans that follow its decisions.
pub type Relaxation {
  // For each boat.
  decisions: List<List<Decision>>,
  prices: List<Price>,               // for each cell
  shortage: List<F64>,               // for each cell, a running average of its boats less its room
  boats: List<Int>,                  // for each cell, how many of the routes use it
  pub readonly routes: List<Route>,  // each boat's cheapest pools, which may be overfull
  costs: List<Cost>,                 // scratch space, for each pool
  extras: List<Extra>,               // scratch space, for each period of a stay and each pool
}

pub fn Relaxation.new(puzzle: Puzzle, pools: Pools) -> Relaxation {
  Relaxation {
    decisions: List.filled(puzzle.spans.size, List<Decision>()),
    prices: pools.room.map(room => if room > 0 { Price(0) } else { Price(barred) }),
    shortage: List.filled(pools.room.size, 0.0),
    boats: List.filled(pools.room.size, 0),
    routes: puzzle.spans.map(span => List<Size>.filled(span.size(), 0)),
    costs: List<Cost>.filled(pools.count(), 0),
    extras: List<Extra>.filled(pools.room.size + pools.count(), 0),
  }
}

pub fn Relaxation.decide(edit self, decision: Decision) { @decisions[decision.boat].push(decision) }

pub fn Relaxation.undo(edit self, decision: Decision) {
  @decisions[decision.boat].retain(other => other != decision)
}

pub fn Relaxation.is_settled(self, boat: Size, period: Size) -> Bool {
  @decisions[boat].any(decision => decision.period == period and decision.is_inside)
}

pub fn Relaxation.price(self, cell: Size) -> Int { @prices[cell] }

// Whether the latest routes overfill no pool, and so make a plan.
pub fn Relaxation.has_room(self, pools: Pools) -> Bool {
  for cell, room in pools.room {
    if @boats[cell] > room { return false }
  }

  true
}

// The work of one `evaluate` and one `adjust`. See search.stet for the unit.
pub fn work_per_pass(puzzle: Puzzle, pools: Pools) -> Int {
  puzzle.size() * (40 + pools.count() / 2) + 4 * pools.room.size
}

simd fn add_prices(extras: [Extra], prices: [Price], fits: [Bool], edit costs: [Cost]) {
  require extras.size == costs.size, prices.size == costs.size, fits.size == costs.size

  for pool in 0..costs.size {
    cost = extras[pool] + prices[pool]
    costs[pool] = if fits[pool] { cost } else { barred }
  }
}

fn bar_pools(decision: Decision, edit costs: [Cost]) {
  for pool in 0..costs.size {
    if (pool == decision.pool) != decision.is_inside { costs[pool] = barred }
  }
}

// Returns the lowest cost, and sets each pool's extra over it.
simd fn take_cheapest(costs: [Cost], edit extras: [Extra]) -> Cost {
  require extras.size == costs.size

  var cheapest: Cost = barred
  for cost in costs { cheapest = min(cheapest, cost) }
  for pool in 0..costs.size {
    extras[pool] = min(max(costs[pool], cheapest) - cheapest, move_price)
  }

  cheapest
}

// Finds the boat's cheapest route, and returns its bill, or none if it has no route.
fn Relaxation.reroute(edit self, boat: Size, span: Span, pools: Pools) -> Int? {
  // Row 0 of the extras is for before its first night. One in port has to pay to leave its pool.
  width = pools.count()
  @extras[..width].fill(if pools.starts[boat] is none { 0 } else { move_price })
  if pools.starts[boat] is some(start) and start < width { @extras[start] = 0 }

  var bill = 0
  for step in 0..span.size() {
    row = step * width
    cell = pools.cell(span.start + step, 0)
    add_prices(
      @extras[row..row + width],
      @prices[cell..cell + width],
      pools.fitting(boat),
      edit @costs,
    )
    for decision in @decisions[boat] {
      if decision.period == span.start + step { bar_pools(decision, edit @costs) }
    }

    cheapest = take_cheapest(@costs, edit @extras[row + width..row + 2 * width])
    if cheapest == barred { return none }
    bill += cheapest
  }

  var later: Size? = none
  for step in reverse 0..span.size() {
    extras = @extras[(step + 1) * width..(step + 2) * width]
    pool = match later {
      some(same) if extras[same] < move_price => same
      else => extras.find(0) else panic("the cheapest pool has no extra")
    }

    @routes[boat][step] = pool
    @boats[pools.cell(span.start + step, pool)] += 1
    later = pool
  }

  bill
}

// Returns a number of moves that no plan can beat, or none if a boat has no route at all.
pub fn Relaxation.evaluate(edit self, puzzle: Puzzle, pools: Pools) -> Int? {
  @boats.fill(0)
  var total = 0
  for boat, span in puzzle.spans { total += try @reroute(boat, span, pools) }
  for cell, room in pools.room { total -= room * @prices[cell] }
  total.ceil_div(move_price)
}

// Raises the prices of cells that have been overfull, and lowers the others. `pace` is the change,
// in moves, for a berth that's been one boat over.
pub fn Relaxation.adjust(edit self, pools: Pools, pace: F64) {
  for cell, room in pools.room {
    if room == 0 { continue }

    // A large pool's price takes smaller steps for each boat, or it would swing too far.
    latest = F64(@boats[cell] - room) / F64(room).sqrt()
    @shortage[cell] += smoothing * (latest - @shortage[cell])
    price = F64(@prices[cell]) + pace * F64(move_price) * @shortage[cell]
    @prices[cell] = Price(price.to_int_clamped(0, highest_price))
  }
}

// A pace that falls evenly, by ratio, over some passes.
pub fn falling_pace(first: F64, last: F64, pass: Int, passes: Int) -> F64 {
  first * (last / first).pow(F64(pass) / F64(passes))
}

// Returns the highest bound that's found in `passes`, and stops early if that reaches `goal`.
pub fn Relaxation.raise_bound(
  edit self,
  puzzle: Puzzle,
  pools: Pools,
  passes: Int,
  goal: Int,
) -> Int {
  var bound = 0
  for pass in 0..passes {
    bound = max(bound, @evaluate(puzzle, pools) else panic("an accepted booking has a route"))
    if bound >= goal { break }
    @adjust(pools, falling_pace(0.3, 0.0003, pass, passes))
  }

  bound
}
