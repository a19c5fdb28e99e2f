import ./examples { booking, dimensions, held_berth, nights, visitor_berth }
import ./marina { Measure }

// Whether the reason passes for a boat of this length, which asks for nights 0 to 5.
fn passes_alone(length: Measure, refusal: Refusal) -> Bool {
  marina = Marina {
    berths: [visitor_berth(dimensions(10)), held_berth(dimensions(12), [nights(2, 4)])],
    bookings: [booking(dimensions(length), 0, 6)],
  }

  are_true(marina, [:refused(refusal)])
}

test "a boat is only too big if it fits no berth, open or not" {
  expect passes_alone(12.001, :too_big)
  expect not passes_alone(12, :too_big)
  expect not passes_alone(10, :too_big)
}

test "a night is only closed if it's in the stay, and no berth that the boat fits is open" {
  expect passes_alone(12, :no_room([nights(0, 2), nights(4, 6)], []))
  expect not passes_alone(12, :no_room([nights(0, 3), nights(4, 6)], []))
  expect not passes_alone(12, :no_room([nights(0, 2), nights(3, 6)], []))
  expect not passes_alone(12, :no_room([nights(0, 6)], []))
  expect not passes_alone(12, :no_room([nights(0, 2), nights(4, 7)], []))
  expect not passes_alone(10, :no_room([nights(0, 2)], []))
}

test "a boat that fits no berth can't be told that holders are in its way" {
  expect not passes_alone(13, :no_room([nights(0, 6)], []))
}

test "a refusal for lack of room has to name a night" {
  expect not passes_alone(12, :no_room([], []))
}
