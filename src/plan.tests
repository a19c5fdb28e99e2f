import ./examples { booking, dimensions, held_berth, nights, visitor_berth }

fn sample_marina() -> Marina {
  Marina {
    berths: [
      visitor_berth(dimensions(10)),
      held_berth(dimensions(10), [nights(1, 3)]),
      visitor_berth(dimensions(9)),
      visitor_berth(dimensions(10, beam: 2.9)),
      visitor_berth(dimensions(10, draft: 1.9)),
    ],
    bookings: [booking(dimensions(10), 0, 4), booking(dimensions(10), 1, 3)],
  }
}

// Each stay is a berth, a start and an end.
fn placed(stays: [(Int, Int, Int)]) -> Outcome {
  :placed(stays.map(((berth, start, end)) => Stay { berth, nights: nights(start, end) }))
}

fn moves_if_accepted(outcomes: [Outcome]) -> Int? {
  Plan.checked(sample_marina(), outcomes).map(plan => plan.move_count())
}

// With only the first booking.
fn accepts_alone(stays: [(Int, Int, Int)]) -> Bool {
  var marina = sample_marina()
  marina.bookings.truncate(1)
  Plan.checked(marina, [placed(stays)]) is not none
}

test "accepts good plans, and counts their moves" {
  expect moves_if_accepted([placed([(0, 0, 4)]), placed([(1, 1, 3)])]) == 0
  expect moves_if_accepted([placed([(0, 0, 1), (1, 1, 3), (0, 3, 4)]), placed([(0, 1, 3)])]) == 2
  expect accepts_alone([(0, 0, 4)])
}

test "rejects a berth that's too short, too narrow, too shallow or not there" {
  expect not accepts_alone([(each(2, 3, 4, 5), 0, 4)])
}

test "rejects a holder's berth before they leave, and on the night of their return" {
  expect not accepts_alone([(1, 0, 3), (0, 3, 4)])
  expect not accepts_alone([(0, 0, 1), (1, 1, 4)])
}

test "rejects two boats in one berth" {
  expect moves_if_accepted([placed([(0, 0, 4)]), placed([(1, 1, 2), (0, 2, 3)])]) is none
}

test "rejects a night with no berth or two, and a booking with no answer" {
  expect not accepts_alone([])
  expect not accepts_alone([(0, 0, 3)])
  expect not accepts_alone([(0, 0, 5)])
  expect not accepts_alone([(0, 0, 1), (0, 2, 4)])
  expect not accepts_alone([(0, 0, 4), (1, 1, 2)])
  expect moves_if_accepted([placed([(0, 0, 4)])]) is none
}

test "rejects two stays running in one berth, which would be counted as a move" {
  expect not accepts_alone([(0, 0, 2), (0, 2, 4)])
  expect not accepts_alone([(0, 0, 1), (1, 1, 2), (1, 2, 3), (0, 3, 4)])
}

test "rejects a plan that refuses a booking for a false reason" {
  expect moves_if_accepted([placed([(0, 0, 4)]), :refused(:too_big)]) is none
  expect moves_if_accepted([:refused(:too_big), :refused(:too_big)]) is none
  expect moves_if_accepted([placed([(0, 0, 4)]), :refused(:no_room([], [nights(1, 3)]))]) is none
}
