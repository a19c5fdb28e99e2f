// Helpers for testing one part of the search by itself, where the others can't hide its mistakes.
import ./admission
import ./marina { Booking, Marina }
import ./puzzle { Puzzle, Route, split }
import ./timeline { Timeline }

pub fn puzzles_of(marina: Marina) -> List<Puzzle> {
  timeline = Timeline(marina)
  split(marina, timeline, admission.grants(marina, admission.verdicts(marina, timeline)))
}

// Each has just the nights that it was granted.
pub fn bookings_of(puzzle: Puzzle, marina: Marina) -> List<Booking> {
  timeline = Timeline(marina)
  List.filled_by(puzzle.bookings.size, boat => {
    var booking = copy marina.bookings[puzzle.bookings[boat]]
    booking.nights.start = timeline.nights(puzzle.first_period + puzzle.spans[boat].start).start
    booking.nights.end = timeline.nights(puzzle.first_period + puzzle.spans[boat].end - 1).end
    booking
  })
}

pub fn expect_safe(puzzle: Puzzle, routes: [Route]) {
  var taken = Set<(Size, Size)>()
  for boat, route in routes {
    span = puzzle.spans[boat]
    expect route.size == span.size()
    for step, berth in route {
      expect puzzle.fitting[boat].has(berth) and puzzle.open[span.start + step].has(berth)
      expect taken.add((berth, span.start + step))
    }
  }
}
