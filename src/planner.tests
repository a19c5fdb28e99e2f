import ./examples { booking, dimensions, held_berth, nights, small_marina, visitor_berth }

test "a visitor moves out of a holder's berth for their return" {
  size = dimensions(10)
  answer = solve(Marina {
    berths: [held_berth(size, [nights(0, 2)]), held_berth(size, [nights(2, 9)])],
    bookings: [booking(size, 0, 4)],
  })

  expect answer.plan.outcomes
    == [:placed([Stay { berth: 0, nights: nights(0, 2) }, Stay { berth: 1, nights: nights(2, 4) }])]
}

test "a stay of thousands of years is planned like any other" {
  size = dimensions(10)
  answer = solve(Marina { berths: [visitor_berth(size)], bookings: [booking(size, 0, 2_900_000)] })
  expect answer.plan.outcomes == [:placed([Stay { berth: 0, nights: nights(0, 2_900_000) }])]
  expect answer.is_proved_best()
}

test "places just the bookings that were accepted" (seed: u32) {
  marina = small_marina(seed)
  refusals = solve(marina).plan.outcomes.map(outcome => {
    if outcome is :refused(reason) { some(reason) } else { none }
  })

  expect refusals == admission.refusals(marina, Timeline(marina))
}
