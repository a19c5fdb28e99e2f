// Mends the previous plan where it has to change, and leaves the rest alone. A boat that can't lie
// where it expects to is given one berth for its whole stay, and so is each boat in its way, and so
// on. In a full marina, annealing shuffles most of the boats before it finds such a chain.
import ./puzzle { Puzzle, Route }

// A chain costs this much for each boat that it takes out of a promised berth, and 1 for any other.
// Those others are few, and are often in the way only because an earlier chain guessed wrong.
const promise_cost = 4
const highest_chain_cost = 5 * promise_cost

// The work of looking at a berth, and of trying a boat in it. See search.stet for the unit.
const work_per_berth = 30
const work_per_try = 500

type Mender {
  occupants: List<List<Size?>>,  // for each period and berth
  routes: List<Route>,           // empty for a boat that's waiting for a berth
  chain: List<Size> = [],        // the boats that the chain being tried has placed
  work_left: Int,
}

// A berth for a boat's whole stay, and the boats that would have to leave it.
data Choice { berth: Size, displaced: List<Size> = [], cost: Int = 0 }

// The boat's promised berths, or else the one that it's lying in, drawn out over all of its stay.
fn expected_route(boat: Size, puzzle: Puzzle) -> Route? {
  (span, promise) = (puzzle.spans[boat], puzzle.promised[boat])
  first = try (promise.berths.first() else puzzle.last_berths[boat])
  var route = Route.filled(promise.first_step, first) + promise.berths
  route.grow_to(span.size(), route.last() else first)
  route
}

// Gives the boat another route, which has to be free, and returns the one that it had.
fn Mender.reroute(edit self, boat: Size, take route: Route, puzzle: Puzzle) -> ignorable Route {
  start = puzzle.spans[boat].start
  for step, berth in @routes[boat] { @occupants[start + step][berth] = none }
  for step, berth in route { @occupants[start + step][berth] = boat }
  replace(edit @routes[boat], route)
}

fn Mender.is_free(self, boat: Size, route: Route, puzzle: Puzzle) -> Bool {
  for step, berth in route {
    period = puzzle.spans[boat].start + step
    is_usable = puzzle.fitting[boat].has(berth) and puzzle.open[period].has(berth)
    if not is_usable or @occupants[period][berth] is not none { return false }
  }

  true
}

// Each boat begins where it expects to be, unless one in port or one that came earlier is there.
fn Mender.new(puzzle: Puzzle, work: Int) -> Mender {
  var mender = Mender {
    occupants: List.filled(puzzle.period_count(), List<Size?>.filled(puzzle.berth_count, none)),
    routes: List.filled(puzzle.spans.size, Route()),
    work_left: work,
  }

  for is_in_port in [true, false] {
    for boat, last_berth in puzzle.last_berths {
      if (last_berth is not none) != is_in_port { continue }

      route = expected_route(boat, puzzle) else continue
      if mender.is_free(boat, route, puzzle) { mender.reroute(boat, route, puzzle) }
    }
  }

  mender
}

// Returns none if clearing the berth for the boat would cost more than `limit`, or can't be done.
// A boat in port is never displaced, since that would be a move.
fn Mender.choice(self, boat: Size, berth: Size, limit: Int, puzzle: Puzzle) -> Choice? {
  var choice = Choice { berth }
  for period in puzzle.spans[boat].start..puzzle.spans[boat].end {
    if not puzzle.open[period].has(berth) { return none }

    other = @occupants[period][berth] else continue
    if choice.displaced.has(other) { continue }

    choice.cost += if puzzle.promised[other].berths.first() == berth { promise_cost } else { 1 }
    if choice.cost > limit or puzzle.last_berths[other] is not none or @chain.has(other) {
      return none
    }

    choice.displaced.push(other)
  }

  choice
}

// At how many ends of the boat's stay the berth would stand empty.
fn Mender.gaps(self, boat: Size, berth: Size, puzzle: Puzzle) -> Int {
  [puzzle.spans[boat].start - 1, puzzle.spans[boat].end].count(period => {
    puzzle.open.get(period) is some(open) and open.has(berth) and @occupants[period][berth] is none
  })
}

// The boat's own berth comes first, then the cheapest, and then those that its stay fills best.
fn Mender.choices(self, boat: Size, limit: Int, puzzle: Puzzle) -> List<Choice> {
  own = puzzle.last_berths[boat] else puzzle.promised[boat].berths.first()
  var choices = puzzle.fitting[boat].iter().filter_map(berth => @choice(boat, berth, limit, puzzle))
  choices.sort_by(each => (own != each.berth, each.cost, @gaps(boat, each.berth, puzzle)))
  choices
}

// Finds berths for the waiting boats, and for all that they displace, at a cost of up to `limit`.
// If it can't, it leaves every boat as it was.
fn Mender.place(edit self, waiting: [Size], limit: Int, puzzle: Puzzle) -> Bool {
  // The longest stay is the likeliest to have nowhere to go.
  boat = waiting.max_by(each => puzzle.spans[each].size()) else return true
  @work_left -= work_per_berth * puzzle.fitting[boat].count()
  for Choice { berth, displaced, cost } in @choices(boat, limit, puzzle) {
    if @work_left <= 0 { break }
    @work_left -= work_per_try

    lifted = displaced.map(other => @reroute(other, [], puzzle))
    @reroute(boat, Route.filled(puzzle.spans[boat].size(), berth), puzzle)
    @chain.push(boat)
    is_placed = @place(waiting.filter(each => each != boat) + displaced, limit - cost, puzzle)
    _ = @chain.pop()
    if is_placed { return true }

    @reroute(boat, [], puzzle)
    for index, other in displaced { @reroute(other, lifted[index], puzzle) }
  }

  false
}

// Whether the boat is waiting, or has a move that another berth would save.
fn Mender.needs_berth(self, boat: Size, puzzle: Puzzle) -> Bool {
  route = @routes[boat]
  route.is_empty() or (puzzle.last_berths[boat] is none and route.any(berth => berth != route[0]))
}

// Tries the cheapest chains for every boat first, until it has done `work`. Boats that are still
// waiting then are fitted in around the others, with whatever moves that takes.
pub fn mend(puzzle: Puzzle, work: Int) -> List<Route> {
  var mender = Mender(puzzle, work)
  for limit in promise_cost..=highest_chain_cost {
    for boat in 0..puzzle.spans.size {
      if mender.work_left <= 0 or not mender.needs_berth(boat, puzzle) { continue }

      lifted = mender.reroute(boat, [], puzzle)
      if not mender.place([boat], limit, puzzle) { mender.reroute(boat, lifted, puzzle) }
    }
  }

  puzzle.routes_near(
    wanted: (boat, step) => mender.routes[boat].get(step),
    fallback: (_, _) => none,
  )
}
