// Gives boats their promised berths back, where that takes no more moves and disturbs nobody.
import bitset { BitSet }
import ./puzzle { Promise, Puzzle, Route, count_moves_from }

// How many of the periods the berth is free for, before the first that it isn't.
fn free_run(berth: Size, periods: [Size], free: [BitSet]) -> Size {
  periods.find_where(period => not free[period].has(berth)) else periods.size
}

// The berths for an extension, whose periods lead away from a promised one in the berth `from`. The
// boat stays put while it can, and then goes where it can stay the longest.
fn extension(from: Size, periods: [Size], fitting: BitSet, free: [BitSet]) -> Route {
  var route = Route(), berth = from
  for step, period in periods {
    if not free[period].has(berth) {
      choices = free[period].list().filter(each => fitting.has(each))
      berth = choices.max_by(each => free_run(each, periods[step..], free))
        else panic("the boat had a berth in this period")
    }

    route.push(berth)
  }

  route
}

// The route with the fewest moves that keeps the boat's promise and uses only free berths, if there
// is one. The boat has to have some way through them.
fn promised_route(boat: Size, puzzle: Puzzle, free: [BitSet]) -> Route? {
  span = puzzle.spans[boat]
  Promise { first_step, berths } = puzzle.promised[boat]
  periods = List<Size>.filled_by(span.size(), step => span.start + step)
  for step, berth in berths {
    if not free[periods[first_step + step]].has(berth) { return none }
  }

  fitting = puzzle.fitting[boat]
  early = extension(berths[0], periods[..first_step].reversed(), fitting, free)
  late = extension(berths[berths.size - 1], periods[first_step + berths.size..], fitting, free)
  early.reversed() + berths + late
}

// Goes on until no boat can have its berths back, since each that does frees others.
pub fn give_back(puzzle: Puzzle, edit routes: [Route]) {
  var free = copy puzzle.open
  for boat, route in routes {
    for step, berth in route { free[puzzle.spans[boat].start + step].remove(berth) }
  }

  var is_settled = false
  while not is_settled {
    is_settled = true
    for boat, span in puzzle.spans {
      if not puzzle.is_changed(boat, routes[boat]) { continue }

      for step, berth in routes[boat] { free[span.start + step].add(berth) }

      start = [puzzle.last_berths[boat]]
      if promised_route(boat, puzzle, free) is some(route)
          and count_moves_from(start, [route]) <= count_moves_from(start, [routes[boat]]) {
        routes[boat] = route
        is_settled = false
      }

      for step, berth in routes[boat] { free[span.start + step].remove(berth) }
    }
  }
}
