import ./examples {
  booking, dimensions, held_berth, in_port, last_night, nights, promised, promised_only,
  small_marina, visitor_berth,
}
import ./marina { Berth, Booking }
import ./model
import ./replan_model { careless_replan }
import ./replanning

fn answers(berths: [Berth], bookings: [Booking]) -> List<Verdict> {
  marina = Marina { berths, bookings }
  verdicts(marina, Timeline(marina))
}

test "an earlier booking keeps its place, and a berth is free again on the day of departure" {
  size = dimensions(10)
  expect answers(
    [visitor_berth(size)],
    [booking(size, 2, 4), booking(size, 0, 9), booking(size, 4, 5), booking(size, 0, 2)],
  ) == [:accepted, :refused(:no_room([], [nights(2, 4)])), :accepted, :accepted]
}

test "a small boat gives up a large berth to make room" {
  expect answers(
    [visitor_berth(dimensions(15)), visitor_berth(dimensions(10))],
    [booking(dimensions(9), 0, 2), booking(dimensions(14), 0, 2), booking(dimensions(16), 5, 6)],
  ) == [:accepted, :accepted, :refused(:too_big)]
}

test "a boat that only fits a holder's berth is told when the holder is home" {
  size = dimensions(10)
  expect answers([held_berth(size, [nights(2, 4)])], [booking(size, 0, 5)])
    == [:refused(:no_room([nights(0, 2), nights(4, 5)], []))]
}

test "an empty marina" {
  expect answers([], []) == []
  expect answers([], [booking(dimensions(10), 0, 1)]) == [:refused(:too_big)]
}

test "accepts what the model has room for, and gives true reasons for the rest" (seed: u32) {
  marina = small_marina(seed)
  var accepted = List<Booking>()
  for index, answer in verdicts(marina, Timeline(marina)) {
    wanted = marina.bookings[index]
    together = accepted + [wanted]
    expect (answer is :accepted) == model.has_room(marina.berths, together)
    expect (answer is :refused(:too_big))
      == not marina.berths.any(berth => model.fits(wanted, berth))

    if answer is :refused(:no_room(closed, full)) {
      for night in 0..=last_night {
        is_short = model.arrangements(marina.berths, together, night).is_empty()
        is_any_open = marina.berths.any(berth => model.can_take(berth, wanted, night))
        expect closed.any(part => part.has(night)) == (is_short and not is_any_open)
        expect full.any(part => part.has(night)) == (is_short and is_any_open)
      }
    }

    if answer is :accepted { accepted = together }
  }
}

test "room goes to boats in port, then to other promised nights, and then to the rest" {
  wanted = booking(dimensions(10), 0, 2)
  bookings = [wanted, in_port(wanted, 0), promised(wanted, 2), in_port(promised(wanted, 2), 0)]
  count = each(1, 2, 3)
  berths = List.filled(count, visitor_berth(dimensions(10)))
  expect answers(berths, bookings).map(answer => answer is :accepted)
    == [count >= 3, false, count >= 2, true]
}

test "a stay ends at its first night without room, and leaves its later nights to others" {
  size = dimensions(10)
  bookings = [
    promised(booking(size, 2, 4), 2),
    promised(booking(size, 0, 9), 6),
    booking(size, 4, 9),
  ]
  expect answers([visitor_berth(size)], bookings)
    == [:accepted, :cut_short(nights(0, 2), none, :no_room([], [nights(2, 3)])), :accepted]
}

test "a boat whose first promised night has no room gets none, and is told of all without room" {
  size = dimensions(10)
  bookings = [
    promised(booking(size, 1, 5), 4),
    promised_only(booking(size, 0, 6), 2, 4),
    booking(size, 0, 1),
  ]
  expect answers([visitor_berth(size)], bookings)
    == [:accepted, :refused(:no_room([], [nights(1, 5)])), :accepted]
}

fn refusals_in(verdict: Verdict) -> List<Refusal> {
  match verdict {
    :accepted => []
    :cut_short(_, before, after) => [before, after].filter_map(refusal => refusal)
    :refused(refusal) => [refusal]
  }
}

test "when planning again, grants what the model does, for the same reasons" (seed: u32) {
  replan = careless_replan(seed)
  marina = replanning.from_today(replan.marina, replan.previous, replan.today)
  (found, shares) = (verdicts(marina, Timeline(marina)), replan.shares())
  expect found.size == shares.size
  for index, wanted in replan.bookings_left() {
    share = shares[index]
    granted = grants(marina, found).filter(grant => grant.booking == index)
    expect (found[index] is :refused(:overdue)) == share.is_overdue
    expect (found[index] is :accepted) == (share.short.is_empty() and not share.is_overdue)

    named = share.short.filter(night => {
      share.granted.is_empty() or share.granted.has(night - 1) or share.granted.has(night + 1)
    })

    refusals = refusals_in(found[index])
    for night in 0..=last_night {
      expect granted.any(grant => grant.nights.has(night)) == share.granted.has(night)
      if found[index] is :refused(:overdue | :too_big) { continue }

      is_any_open = marina.berths.any(berth => model.can_take(berth, wanted, night))
      expect refusals.any(
        each => each is :no_room(closed, _) and closed.any(part => part.has(night))
      ) == (named.has(night) and not is_any_open)
      expect refusals.any(each => each is :no_room(_, full) and full.any(part => part.has(night)))
        == (named.has(night) and is_any_open)
    }
  }
}
