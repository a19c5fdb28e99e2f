// The problem of berthing some accepted bookings with few moves, with names, dates and dimensions
// taken out. Its boats and periods are numbered from 0.
import bitset { BitSet }
import ./marina { Booking, Marina, Nights, berth_during }
import ./seating { Seating, fitting_berths, open_berths }
import ./timeline { Span, Timeline }

pub data Puzzle {
  first_period: Size,  // where its period 0 is on the timeline
  berth_count: Size,
  open: List<BitSet>,     // for each period, the berths that visitors may use
  bookings: List<Size>,   // for each boat, its position among the marina's bookings
  spans: List<Span>,      // for each boat, the periods of its stay
  fitting: List<BitSet>,  // for each boat, the berths that it fits
  // For each boat, where it lay just before period 0, if it's in port. That berth may be gone.
  last_berths: List<Size?>,
  promised: List<Promise>,  // for each boat
}

// Where a boat lies in each period of its stay.
pub type Route = List<Size>

// A boat's promised berths, for the periods of its stay from `first_step` on. There are none if it
// couldn't have them all even if it were alone, since they change whatever is done.
pub data Promise { first_step: Size = 0, berths: Route = [] }

pub fn Promise.berth_at(self, step: Int) -> Size? { @berths.get(step - @first_step) }

// The berth that the boat is going to have, if its promise hasn't begun by this step.
fn Promise.berth_if_early(self, step: Int) -> Size? {
  if step < @first_step { @berths.first() } else { none }
}

// `starts` has where each boat lay before its route begins, if anywhere.
pub fn count_moves_from(starts: [Size?], routes: [Route]) -> Int {
  var moves = 0
  for boat, route in routes {
    moves += Int(starts[boat] is some(start) and route[0] != start)
    for step in 1..route.size { moves += Int(route[step] != route[step - 1]) }
  }

  moves
}

pub fn Puzzle.count_moves(self, routes: [Route]) -> Int { count_moves_from(@last_berths, routes) }

pub fn Puzzle.has_promises(self) -> Bool { @promised.any(promise => not promise.berths.is_empty()) }

pub fn Puzzle.is_changed(self, boat: Size, route: Route) -> Bool {
  Promise { first_step, berths } = @promised[boat]
  route[first_step..first_step + berths.size] != berths[..]
}

// What makes some routes better than others: fewer moves, and then fewer boats with changed berths.
pub fn Puzzle.score(self, routes: [Route]) -> (Int, Int) {
  var changed = 0
  for boat, route in routes { changed += Int(@is_changed(boat, route)) }
  (@count_moves(routes), changed)
}

// The best routes that were found for a puzzle, and a number of moves that no routes can beat.
pub data Progress { routes: List<Route>, moves_needed: Int }

pub fn Progress.is_finished(self, puzzle: Puzzle) -> Bool {
  puzzle.count_moves(@routes) == @moves_needed
}

// The nights that were granted to the booking at a position.
pub data Grant { booking: Size, nights: Nights }

fn promise_to(booking: Booking, span: Span, marina: Marina, timeline: Timeline) -> Promise {
  promised = timeline.span(booking.promised else return Promise {})
  var berths = Route()
  for period in promised.start..min(promised.end, span.end) {
    nights = timeline.nights(period)
    position =
      berth_during(booking.previous, nights.start) else panic("a promised night has a berth")
    berth = marina.berths.get(position) else return Promise {}
    if not booking.dimensions.fits_in(berth.limits) or not berth.is_open(nights) {
      return Promise {}
    }

    berths.push(position)
  }

  Promise { first_step: promised.start - span.start, berths }
}

// Splits the accepted bookings at each morning that no visitor stays through. What happens on one
// side of it can't cause a move on the other, and small puzzles are far easier to solve.
pub fn split(marina: Marina, timeline: Timeline, accepted: [Grant]) -> List<Puzzle> {
  var puzzles = List<Puzzle>(), reached = 0
  for grant in accepted.sorted_by(each => each.nights.start) {
    span = timeline.span(grant.nights)
    if span.start >= reached {
      reached = span.start
      puzzles.push(Puzzle {
        first_period: span.start,
        berth_count: marina.berths.size,
        open: [],
        bookings: [],
        spans: [],
        fitting: [],
        last_berths: [],
        promised: [],
      })
    }

    edit puzzle = puzzles[puzzles.size - 1]
    while reached < span.end {
      puzzle.open.push(open_berths(marina.berths, timeline.nights(reached)))
      reached += 1
    }

    offset = puzzle.first_period
    booking = marina.bookings[grant.booking]
    puzzle.bookings.push(grant.booking)
    puzzle.spans.push(Span { start: span.start - offset, end: span.end - offset })
    puzzle.fitting.push(fitting_berths(marina.berths, booking))
    puzzle.last_berths.push(booking.last_berth)
    puzzle.promised.push(promise_to(booking, span, marina, timeline))
  }

  puzzles
}

pub fn Puzzle.period_count(self) -> Size { @open.size }

// The number of periods in all the boats' stays together.
pub fn Puzzle.size(self) -> Int { @spans.sum(span => span.size()) }

// The boats that are staying in each period.
pub fn Puzzle.boats_by_period(self) -> List<List<Size>> {
  var boats = List.filled(@period_count(), List<Size>())
  for boat, span in @spans {
    for period in span.start..span.end { boats[period].push(boat) }
  }

  boats
}

// An answer with no looking ahead. A boat goes to the berth that's `wanted` for it, or else stays
// put, or else tries its `fallback`, and only then has others make room. Both functions are given
// the boat and the step of its stay.
pub fn Puzzle.routes_near(
  self,
  wanted: fn(Size, Size) -> Size?,
  fallback: fn(Size, Size) -> Size?,
) -> List<Route> {
  var routes = List.filled(@spans.size, Route())
  for period, boats in @boats_by_period() {
    var seating = Seating(@berth_count, @open[period])
    var unseated = List<Size>(), waiting = List<Size>()
    for boat in boats {
      if not seating.offer(boat, wanted(boat, routes[boat].size), @fitting) { unseated.push(boat) }
    }

    for boat in unseated {
      if not seating.offer(boat, routes[boat].last() else @last_berths[boat], @fitting) {
        waiting.push(boat)
      }
    }

    for boat in waiting {
      if seating.offer(boat, fallback(boat, routes[boat].size), @fitting) { continue }
      seating.apply(seating.make_room(boat, @fitting) else panic("an accepted booking has room"))
    }

    for berth, occupant in seating.occupants {
      if occupant is some(boat) { routes[boat].push(berth) }
    }
  }

  routes
}

// If the previous plan is still safe and covers the same nights, this is it.
pub fn Puzzle.first_routes(self) -> List<Route> {
  @routes_near(
    wanted: (boat, step) => @promised[boat].berth_at(step),
    fallback: (boat, step) => @promised[boat].berth_if_early(step),
  )
}
