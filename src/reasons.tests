import random
import ./examples {
  booking, dimensions, held_berth, in_port, last_night, nights, placed, promised, promised_only,
  small_marina, visitor_berth,
}
import ./marina { Measure, Stay }
import ./model

// Whether the reason passes for a boat of this length, which asks for nights 0 to 5.
fn passes_alone(length: Measure, refusal: Refusal) -> Bool {
  marina = Marina {
    berths: [visitor_berth(dimensions(10)), held_berth(dimensions(12), [nights(2, 4)])],
    bookings: [booking(dimensions(length), 0, 6)],
  }

  are_true(Draft { marina, outcomes: [:refused(refusal)] })
}

test "a boat is only too big if it fits no berth, open or not" {
  expect passes_alone(12.001, :too_big)
  expect not passes_alone(12, :too_big)
  expect not passes_alone(10, :too_big)
}

test "a night is only closed if it's in the stay, and no berth that the boat fits is open" {
  expect passes_alone(12, :no_room([nights(0, 2), nights(4, 6)], []))
  expect not passes_alone(12, :no_room([nights(0, 3), nights(4, 6)], []))
  expect not passes_alone(12, :no_room([nights(0, 2), nights(3, 6)], []))
  expect not passes_alone(12, :no_room([nights(0, 6)], []))
  expect not passes_alone(12, :no_room([nights(0, 2), nights(4, 7)], []))
  expect not passes_alone(10, :no_room([nights(0, 2)], []))
}

test "a boat that fits no berth can't be told that holders are in its way" {
  expect not passes_alone(13, :no_room([nights(0, 6)], []))
}

test "a refusal for lack of room has to name a night" {
  expect not passes_alone(12, :no_room([], []))
}

test "a night isn't full if a berth is empty, or if none is open" {
  expect not passes_alone(10, :no_room([], [nights(0, 6)]))
  expect not passes_alone(12, :no_room([], [nights(0, 2)]))
}

fn full(start: Int, end: Int) -> Outcome { :refused(:no_room([], [nights(start, end)])) }

// Berth 0 is 15 long, and berth 1 is 10.
fn passes(bookings: [Booking], outcomes: [Outcome]) -> Bool {
  berths = [visitor_berth(dimensions(15)), visitor_berth(dimensions(10))]
  are_true(Draft { marina: Marina { berths, bookings }, outcomes })
}

test "a booking can be turned away for an earlier one, and not for a later one" {
  large = booking(dimensions(15), 0, 2)
  expect passes([large, large], [placed([(0, 0, 2)]), full(0, 2)])
  expect not passes([large, large], [full(0, 2), placed([(0, 0, 2)])])
  expect not passes([large, large], [full(0, 2), full(0, 2)])
}

test "earlier bookings go by their step, and then by the file" {
  large = booking(dimensions(15), 0, 2)
  by_step = [in_port(promised(large, 2), 0), promised(large, 2), in_port(large, 0), large]
  (a, b) = (each(0..4), each(0..4))
  is_a_earlier = min(a, 2) <= min(b, 2)
  expect passes([by_step[a], by_step[b]], [placed([(0, 0, 2)]), full(0, 2)]) == is_a_earlier
  expect passes([by_step[a], by_step[b]], [full(0, 2), placed([(0, 0, 2)])]) == not is_a_earlier
}

test "a promised night can't be lost to the extension of an earlier booking" {
  first = in_port(promised(booking(dimensions(15), 0, 4), 2), 0)
  second = promised(booking(dimensions(15), 2, 4), 2)
  cut_short: Outcome =
    :cut_short([Stay { berth: 0, nights: nights(0, 2) }], none, :no_room([], [nights(2, 3)]))
  expect passes([first, second], [cut_short, placed([(0, 2, 4)])])
  expect not passes([first, second], [placed([(0, 0, 4)]), full(2, 4)])
}

test "an early night is an extension, and the promised nights after it aren't" {
  early = promised_only(booking(dimensions(15), 0, 4), 2, 4)
  (before, during) = (booking(dimensions(15), 0, 2), booking(dimensions(15), 2, 4))
  expect passes([during, early], [full(2, 4), placed([(0, 0, 4)])])
  expect passes([early, before], [placed([(0, 0, 4)]), full(0, 2)])
  expect not passes([before, early], [full(0, 2), placed([(0, 0, 4)])])
  expect not passes([during, early], [placed([(0, 2, 4)]), full(2, 4)])
}

test "a booking can't be turned away if moving a boat would make room" {
  (small, large) = (booking(dimensions(10), 0, 2), booking(dimensions(15), 0, 2))
  expect not passes([small, large], [placed([(0, 0, 2)]), full(0, 2)])
  expect not passes([small, large, small], [placed([(0, 0, 2)]), full(0, 2), placed([(1, 0, 2)])])
  expect passes([small, small, large], [placed([(0, 0, 2)]), placed([(1, 0, 2)]), full(0, 2)])
}

test "a true refusal doesn't let a false one pass on the same night" {
  (small, large) = (booking(dimensions(10), 0, 2), booking(dimensions(15), 0, 2))
  expect passes([large, large, large], [placed([(0, 0, 2)]), full(0, 2), full(0, 2)])
  expect not passes([large, large, small], [placed([(0, 0, 2)]), full(0, 2), full(0, 2)])
}

test "every night that's named has to be full, and in the stay" {
  bookings = [booking(dimensions(15), 2, 7), booking(dimensions(15), 0, 6)]
  (start, end) = (each(1, 2, 3), each(5, 6, 7))
  expect passes(bookings, [placed([(0, 2, 7)]), full(start, end)]) == (start >= 2 and end <= 6)
}

// Serves the bookings in a random order, and arranges each night at random. Those that are left
// without room are refused for any old reason.
fn unfair_outcomes(marina: Marina, edit rng: random.Rng) -> List<Outcome> {
  var order = List.filled_by(marina.bookings.size, index => index)
  rng.shuffle(edit order)

  var accepted = List<Int>(), bookings = List<Booking>()
  var outcomes = List<Outcome>.filled(order.size, :refused(:too_big))
  for index in order {
    if not model.has_room(marina.berths, bookings + [marina.bookings[index]]) { continue }
    accepted.push(index)
    bookings.push(marina.bookings[index])
    outcomes[index] = :placed([])
  }

  for night in 0..=last_night {
    arrangements = model.arrangements(marina.berths, bookings, night)
    for boat, place in arrangements[rng.below(arrangements.size)] {
      if place is some(berth) and edit outcomes[accepted[boat]] is :placed(stays) {
        stays.push(Stay { berth, nights: nights(night, night + 1) })
      }
    }
  }

  outcomes
}

// The proof would allow a check that rejected everything, so this covers true reasons too.
test "passes a reason just when the model agrees with it" (seed: u32) {
  marina = small_marina(seed)
  var rng = random.new(seed), earlier = List<Booking>()
  outcomes = unfair_outcomes(marina, edit rng)
  draft = Draft { marina, outcomes }
  for index, wanted in marina.bookings {
    if outcomes[index] is :placed(_) {
      earlier.push(wanted)
      continue
    }

    fits_any = marina.berths.any(berth => model.fits(wanted, berth))
    expect passes_afresh(:too_big, index, draft) == not fits_any
    for night in 0..=last_night {
      named = [nights(night, night + 1)]
      is_short =
        fits_any and model.arrangements(marina.berths, earlier + [wanted], night).is_empty()
      is_any_open = marina.berths.any(berth => model.can_take(berth, wanted, night))
      expect passes_afresh(:no_room(named, []), index, draft) == (is_short and not is_any_open)
      expect passes_afresh(:no_room([], named), index, draft) == (is_short and is_any_open)
    }
  }
}

fn passes_afresh(refusal: Refusal, index: Size, draft: Draft) -> Bool {
  var crowds = crowds_of(draft)
  check_refusal(refusal, draft.marina.bookings[index].anchor(), index, draft, edit crowds)
}
