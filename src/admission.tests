import ./examples {
  booking, dimensions, held_berth, last_night, nights, small_marina, visitor_berth,
}
import ./marina { Berth, Booking }
import ./model

fn answers(berths: [Berth], bookings: [Booking]) -> List<Refusal?> {
  marina = Marina { berths, bookings }
  refusals(marina, Timeline(marina))
}

test "an earlier booking keeps its place, and a berth is free again on the day of departure" {
  size = dimensions(10)
  expect answers(
    [visitor_berth(size)],
    [booking(size, 2, 4), booking(size, 0, 9), booking(size, 4, 5), booking(size, 0, 2)],
  ) == [none, :no_room([], [nights(2, 4)]), none, none]
}

test "a small boat gives up a large berth to make room" {
  expect answers(
    [visitor_berth(dimensions(15)), visitor_berth(dimensions(10))],
    [booking(dimensions(9), 0, 2), booking(dimensions(14), 0, 2), booking(dimensions(16), 5, 6)],
  ) == [none, none, :too_big]
}

test "a boat that only fits a holder's berth is told when the holder is home" {
  size = dimensions(10)
  expect answers([held_berth(size, [nights(2, 4)])], [booking(size, 0, 5)])
    == [:no_room([nights(0, 2), nights(4, 5)], [])]
}

test "an empty marina" {
  expect answers([], []) == []
  expect answers([], [booking(dimensions(10), 0, 1)]) == [:too_big]
}

test "accepts what the model has room for, and gives true reasons for the rest" (seed: u32) {
  marina = small_marina(seed)
  var accepted = List<Booking>()
  for index, answer in refusals(marina, Timeline(marina)) {
    wanted = marina.bookings[index]
    together = accepted + [wanted]
    expect (answer is none) == model.has_room(marina.berths, together)
    expect (answer is some(:too_big)) == not marina.berths.any(berth => model.fits(wanted, berth))

    if answer is some(:no_room(closed, full)) {
      for night in 0..=last_night {
        is_short = model.arrangements(marina.berths, together, night).is_empty()
        is_any_open = marina.berths.any(berth => model.can_take(berth, wanted, night))
        expect closed.any(part => part.has(night)) == (is_short and not is_any_open)
        expect full.any(part => part.has(night)) == (is_short and is_any_open)
      }
    }

    if answer is none { accepted = together }
  }
}
