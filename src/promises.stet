// Gives boats their promised berths back, where that takes no more moves and disturbs nobody.
import bitset { BitSet }
import ./puzzle { Puzzle, Route, count_moves_from }

// How many periods in a row the berth is free for, from `start` and up to `end` at most.
fn free_run(berth: Size, start: Size, end: Size, free: [BitSet]) -> Size {
  free[start..end].find_where(berths => not berths.has(berth)) else end - start
}

// The route with the fewest moves that keeps the boat's promise and uses only free berths, if there
// is one. The boat has to have some way through them.
fn promised_route(boat: Size, puzzle: Puzzle, free: [BitSet]) -> Route? {
  span = puzzle.spans[boat]
  var route = puzzle.promised[boat]
  for step, berth in route {
    if not free[span.start + step].has(berth) { return none }
  }

  // In an extension it stays put while it can, and then goes where it can stay the longest.
  for period in span.start + route.size..span.end {
    var berth = route[route.size - 1]
    if not free[period].has(berth) {
      choices = free[period].list().filter(each => puzzle.fitting[boat].has(each))
      berth = choices.max_by(each => free_run(each, period, span.end, free))
        else panic("the boat had a berth in this period")
    }

    route.push(berth)
  }

  route
}

// Goes on until no boat can have its berths back, since each that does frees others.
pub fn give_back(puzzle: Puzzle, edit routes: [Route]) {
  var free = copy puzzle.open
  for boat, route in routes {
    for step, berth in route { free[puzzle.spans[boat].start + step].remove(berth) }
  }

  var is_settled = false
  while not is_settled {
    is_settled = true
    for boat, span in puzzle.spans {
      if not puzzle.is_changed(boat, routes[boat]) { continue }

      for step, berth in routes[boat] { free[span.start + step].add(berth) }

      start = [puzzle.last_berths[boat]]
      if promised_route(boat, puzzle, free) is some(route)
          and count_moves_from(start, [route]) <= count_moves_from(start, [routes[boat]]) {
        routes[boat] = route
        is_settled = false
      }

      for step, berth in routes[boat] { free[span.start + step].remove(berth) }
    }
  }
}
