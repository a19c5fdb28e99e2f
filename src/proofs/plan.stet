// The lemmas that plan.stet's claims need.
part of plan

// Up to the end of the stay at `index`, there's one move for each stay before it.
proof fn moves_so_far(stays: [Stay], index: Int) {
  require is_itinerary(stays), 0 <= index < stays.size
  claim range_list(stays[0].nights.start, stays[index].nights.end)
      .count(night => moves_on(stays, night))
    == index

  prove every later in 0..stays.size {
    every earlier in 0..later { stays[earlier].nights.end <= stays[later].nights.start }
  }

  // Each stay but the first begins with a move, and has none after that.
  Nights { start, end } = stays[index].nights
  prove moves_on(stays, start) == (index > 0)
  prove range_list(start + 1, end).count(night => moves_on(stays, night)) == 0
  if index > 0 { moves_so_far(stays, index - 1) }
}

proof fn moves_between_stays(outcome: Outcome, booking: Booking) {
  require is_itinerary(outcome.stays()), houses(outcome, booking)
  claim nights_with_a_move(outcome, booking) == count_moves(outcome.stays(), booking)

  stays = outcome.stays()
  if stays.size > 0 { moves_so_far(stays, stays.size - 1) }
}

// The berth that a booking has on a night, or 0 if it has none.
spec fn berth_at(outcome: Outcome, night: Int) -> Size {
  stays = outcome.stays()
  at = stays.find_where(stay => stay.nights.start <= night < stay.nights.end) else return 0
  stays[at].berth
}

proof fn berthed_until_leaving(outcome: Outcome, booking: Booking, night: Int) {
  require houses(outcome, booking)
  claim has_berth(outcome, night) == is_present(outcome, night)
}

proof fn lies_somewhere(outcomes: [Outcome], marina: Marina, boat: Int, night: Int) {
  require is_workable(outcomes, marina), 0 <= boat < outcomes.size, has_berth(outcomes[boat], night)
  claim any stay in outcomes[boat].stays() {
    stay.nights.start <= night < stay.nights.end and stay.berth == berth_at(outcomes[boat], night)
  }

  claim marina.berths.get(berth_at(outcomes[boat], night)) is some(berth)
    and reasons.can_take(berth, marina.bookings[boat], night)
}

// On this night, the rival berths each booking that comes before the one at `index`, if the plan
// does.
spec fn spares_earlier(night: Int, index: Int, plan: Plan, rival: [Outcome]) -> Bool {
  every earlier in 0..rival.size {
    not (reasons.comes_before(earlier, index, night, plan.marina)
      and loses(earlier, night, plan, rival))
  }
}

// If a workable plan places the booking, its refusal can only be true because that plan doesn't
// spare the earlier bookings.
proof fn rival_disproves(refusal: Refusal, index: Size, plan: Plan, rival: [Outcome]) {
  require is_workable(rival, plan.marina), index < rival.size, rival[index] is :placed(_)
  require plan.outcomes[index] == :refused(refusal)
  claim refusal is :overdue
    or (refusal is :no_room(_, full)
      and full.size > 0
      and not spares_earlier(full[0].start, index, plan, rival))

  booking = plan.marina.bookings[index]
  berthed_until_leaving(rival[index], booking, booking.nights.start)
  if refusal is :no_room(closed, full) {
    if closed.size > 0 and reasons.is_staying(booking, closed[0].start) {
      lies_somewhere(rival, plan.marina, index, closed[0].start)
    }

    if full.size > 0 and spares_earlier(full[0].start, index, plan, rival) {
      rival_has_room(full[0].start, index, plan, rival)
    }
  }
}

// A workable plan that berths the booking on a night, and spares those before it, is an arrangement
// for that night.
proof fn rival_has_room(night: Int, index: Size, plan: Plan, rival: [Outcome]) {
  require is_workable(rival, plan.marina), index < rival.size, has_berth(rival[index], night)
  require spares_earlier(night, index, plan, rival)
  claim not reasons.is_full_on(night, index, Draft { marina: plan.marina, outcomes: plan.outcomes })

  draft = Draft { marina: plan.marina, outcomes: plan.outcomes }
  berth_of = rival.map(outcome => berth_at(outcome, night))
  prove every boat in 0..rival.size {
    if reasons.wants_berth(boat, index, night, draft) { has_berth(rival[boat], night) }
  }

  prove every boat in 0..rival.size {
    if reasons.wants_berth(boat, index, night, draft) {
      draft.marina.berths.get(berth_of[boat]) is some(berth)
        and reasons.can_take(berth, draft.marina.bookings[boat], night)
    }
  } by {
    lies_somewhere(rival, draft.marina, boat, night)
  }

  prove every boat in 0..rival.size {
    every other in 0..boat {
      if reasons.wants_berth(boat, index, night, draft)
          and reasons.wants_berth(other, index, night, draft) {
        berth_of[other] != berth_of[boat]
      }
    }
  } by {
    lies_somewhere(rival, draft.marina, boat, night)
    lies_somewhere(rival, draft.marina, other, night)
  }

  // So the rival's berths for the night are an arrangement, and a full night has none.
  prove reasons.is_arrangement(berth_of, index, night, draft)
}
