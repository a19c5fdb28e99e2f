import ./examples {
  ample_work, booking, dimensions, in_port, promised, promised_only, stay, visitor_berth,
}
import ./marina { Booking, Marina, Measure }
import ./replan_model { careless_replan, usual_replan }
import ./replanning
import ./search_parts { expect_safe, puzzles_of }

// Each booking's berths, in a marina whose berths have these lengths.
fn mended_berths(lengths: [Measure], bookings: [Booking]) -> List<List<Size>> {
  berths = lengths.map(length => visitor_berth(dimensions(length)))
  [puzzle] = puzzles_of(Marina { berths, bookings }) else panic("the stays overlap")
  var found = List.filled(bookings.size, List<Size>())
  for boat, route in mend(puzzle, ample_work) {
    found[puzzle.bookings[boat]] = Set.of(route).keys()
  }

  found
}

test "an extension displaces a boat, which displaces a smaller one" {
  bookings = [
    promised(booking(dimensions(20), 0, 4), 2),
    promised(booking(dimensions(15), 2, 4), 2),
    promised_only(booking(dimensions(10), 2, 4), 2, 4, berth: 1),
  ]

  expect mended_berths([20, 15, 10], bookings) == [[0], [1], [2]]
}

test "a boat in port keeps its berth, and the one that comes early goes elsewhere" {
  bookings = [
    promised_only(booking(dimensions(10), 0, 4), 2, 4),
    in_port(promised(booking(dimensions(10), 0, 2), 2), 0),
  ]

  expect mended_berths([10, 10], bookings) == [[1], [0]]
}

test "a promised move is saved, if another boat can make way" {
  wanted = promised(booking(dimensions(15), 0, 4), 4)
  moving = Booking { ..wanted, previous: [stay(0, 0, 2), stay(1, 2, 4)] }
  bookings = [moving, promised(booking(dimensions(10), 2, 4), 2)]
  expect mended_berths([15, 15], bookings) == [[0], [1]]
}

test "whatever the previous plan says, and wherever it stops, the routes are safe" (seed: u32) {
  replan = if each(true, false) { careless_replan(seed) } else { usual_replan(seed) }
  work = each(0, 1_000, 5_000, ample_work)
  for puzzle in puzzles_of(replanning.from_today(replan.marina, replan.previous, replan.today)) {
    expect_safe(puzzle, mend(puzzle, work))
  }
}
