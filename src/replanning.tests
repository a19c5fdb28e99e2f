import ./examples { booking, dimensions, nights, stay, visitor_berth }
import ./marina { Berth, Step }

// A booking for nights `start` to `end`, as it's left on day 10.
fn rest_of(start: Int, end: Int, previous: [Stay]) -> Booking {
  carry_on(booking(dimensions(9), start, end), previous, 10) else panic("it departs after today")
}

fn steps_of(rest: Booking) -> List<Step> {
  List.filled_by(rest.nights.count(), offset => rest.step_on(rest.nights.start + offset))
}

test "a booking that departs by today is left out" {
  expect carry_on(booking(dimensions(9), 5, each(9, 10)), [stay(0, 5, 20)], 10) is none
}

test "a boat is only in port if it was both booked and berthed last night" {
  expect rest_of(9, 12, [stay(4, 5, 9), stay(3, 9, 10), stay(2, 10, 12)]).last_berth == 3
  expect rest_of(10, 12, [stay(3, 5, 12)]).last_berth is none
  expect rest_of(5, 12, [stay(3, 5, 9), stay(3, 10, 12)]).last_berth is none
}

test "promised nights run through changes of berth, and end at the first gap" {
  rest = rest_of(8, 15, [stay(0, 13, 15), stay(1, 11, 12), stay(2, 8, 11)])
  expect steps_of(rest) == [:in_port, :in_port, :unpromised, :unpromised, :unpromised]
  expect steps_of(rest_of(11, 13, [stay(0, 0, 99)])) == [:promised, :promised]
}

test "promised nights may begin after the first, unless the boat is in port" {
  later = [stay(0, 14, 15), stay(1, 12, 13)]
  expect steps_of(rest_of(11, 15, later)) == [:unpromised, :promised, :unpromised, :unpromised]
  expect rest_of(8, 15, later).promised == nights(12, 13)
  expect rest_of(8, 15, [stay(0, 8, 10), stay(1, 12, 13)]).promised is none
}

test "a booking with no promised nights is new, unless it's in port" {
  expect rest_of(11, 14, [stay(0, 10, 11), stay(0, 14, 16)]).is_new()
  expect not rest_of(11, 14, [stay(0, 12, 14)]).is_new()
  expect not rest_of(8, 14, [stay(0, 8, 10)]).is_new()
  expect not rest_of(11, 14, [stay(0, 11, 12)]).is_new()
}

test "only a new booking that was due before today is overdue" {
  expect rest_of(9, 12, []).is_overdue()
  expect not rest_of(10, 12, []).is_overdue()
  expect not rest_of(9, 12, [stay(0, each(9, 10), 11)]).is_overdue()
}

test "berths that are gone keep their names, and bookings that are gone are dropped" {
  marina = Marina {
    berths: [Berth { ..visitor_berth(dimensions(9)), name: "V1" }],
    bookings: [booking(dimensions(9), 0, 4)],
  }

  previous = [
    Spell { booking: "gone", berth: "V8", nights: nights(0, 4) },
    Spell { booking: "booking", berth: "V9", nights: nights(0, 2) },
    Spell { booking: "booking", berth: "V1", nights: nights(2, 3) },
    Spell { booking: "booking", berth: "V8", nights: nights(3, 4) },
  ]

  rest = from_today(marina, previous, 1)
  expect rest.bookings.size == 1
  expect rest.bookings[0].previous.map(each => rest.berth_name(each.berth)) == ["V9", "V1", "V8"]
}
