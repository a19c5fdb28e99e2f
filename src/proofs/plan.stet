// The lemmas that plan.stet's claims need.
part of plan

// Up to the end of the stay at `index`, there's one move for each stay before it.
proof fn moves_so_far(stays: [Stay], nights: Nights, index: Int) {
  require is_itinerary(stays, nights), 0 <= index < stays.size
  claim range_list(nights.start, stays[index].nights.end).count(night => moves_on(stays, night))
    == index

  prove every later in 0..stays.size {
    every earlier in 0..later { stays[earlier].nights.end <= stays[later].nights.start }
  }

  Nights { start, end } = stays[index].nights
  prove every night in start + 1..end { not moves_on(stays, night) }
  prove moves_on(stays, start) == (index > 0)
  prove range_list(start + 1, end).count(night => moves_on(stays, night)) == 0
  range_list_join(nights.start, start + 1, end)
  if index > 0 { moves_so_far(stays, nights, index - 1) }
}

proof fn moves_between_stays(outcome: Outcome, booking: Booking) {
  require if outcome is :placed(stays) { is_itinerary(stays, booking.nights) }
  claim nights_with_a_move(outcome, booking) == max(outcome.stays().size - 1, 0)

  if outcome is :placed(stays) { moves_so_far(stays, booking.nights, stays.size - 1) }
}

// The berth that a booking has on a night, or 0 if it has none.
spec fn berth_at(outcome: Outcome, night: Int) -> Size {
  :placed(stays) = outcome else return 0
  at = stays.find_where(stay => stay.nights.start <= night < stay.nights.end) else return 0
  stays[at].berth
}

proof fn lies_somewhere(outcomes: [Outcome], marina: Marina, boat: Int, night: Int) {
  require is_workable(outcomes, marina), 0 <= boat < outcomes.size, outcomes[boat] is :placed(_)
  require reasons.is_staying(marina.bookings[boat], night)
  claim outcomes[boat] is :placed(stays) and any stay in stays {
    stay.nights.start <= night < stay.nights.end and stay.berth == berth_at(outcomes[boat], night)
  }

  claim marina.berths.get(berth_at(outcomes[boat], night)) is some(berth)
    and reasons.can_take(berth, marina.bookings[boat], night)

  if outcomes[boat] is :placed(stays) {
    prove stays.count(stay => stay.nights.start <= night < stay.nights.end) == 1
  }
}

// A workable plan that places the booking, and all those placed before it, is an arrangement for
// each night of its stay.
proof fn rival_disproves(refusal: Refusal, index: Size, draft: Draft, rival: [Outcome]) {
  require is_workable(rival, draft.marina), index < rival.size, rival[index] is :placed(_)
  require draft.outcomes.size == rival.size
  require every earlier in 0..index {
    draft.outcomes[earlier] is :refused(_) or rival[earlier] is :placed(_)
  }

  claim not reasons.is_true(refusal, index, draft)

  booking = draft.marina.bookings[index]
  lies_somewhere(rival, draft.marina, index, booking.nights.start)
  if refusal is :no_room(closed, full) {
    if closed.size > 0 and reasons.is_staying(booking, closed[0].start) {
      lies_somewhere(rival, draft.marina, index, closed[0].start)
    }

    if full.size > 0 { rival_has_room(full[0].start, index, draft, rival) }
  }
}

proof fn rival_has_room(night: Int, index: Size, draft: Draft, rival: [Outcome]) {
  require is_workable(rival, draft.marina), index < rival.size, rival[index] is :placed(_)
  require draft.outcomes.size == rival.size
  require every earlier in 0..index {
    draft.outcomes[earlier] is :refused(_) or rival[earlier] is :placed(_)
  }

  claim not reasons.is_full_on(night, index, draft)

  berth_of = rival.map(outcome => berth_at(outcome, night))
  prove every boat in 0..index + 1 {
    if reasons.wants_berth(boat, index, night, draft) {
      draft.marina.berths.get(berth_of[boat]) is some(berth)
        and reasons.can_take(berth, draft.marina.bookings[boat], night)
    }
  } by {
    lies_somewhere(rival, draft.marina, boat, night)
  }

  prove every boat in 0..index + 1 {
    every other in 0..boat {
      if reasons.wants_berth(boat, index, night, draft)
          and reasons.wants_berth(other, index, night, draft) {
        berth_of[other] != berth_of[boat]
      }
    }
  } by {
    lies_somewhere(rival, draft.marina, boat, night)
    lies_somewhere(rival, draft.marina, other, night)
  }

  // So the rival's berths for the night are an arrangement, and a full night has none.
  prove reasons.is_arrangement(berth_of, index, night, draft)
}
