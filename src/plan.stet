// A plan that keeps the marina's rules. The search only proposes one: the only way to make a Plan
// is `Plan.checked`, so a mistake in the search can't reach the harbormaster as an unsafe plan.
part proofs/plan

import ./marina { Berth, Booking, Marina, Nights, Stay }
import ./reasons { Draft }

pub type Refusal =
  | too_big  // It fits no berth at all.
  // On the `closed` nights, every berth that it fits is kept for its holder. On the `full` ones,
  // earlier bookings need all that are open.
  | no_room(closed: List<Nights>, full: List<Nights>)

// A placed booking's stays are in order of date, with a move between each and the next.
pub type Outcome = placed(List<Stay>) | refused(Refusal)

pub fn Outcome.stays(self) -> [Stay] {
  if self is :placed(stays) { stays } else { [] }
}

pub type Plan { pub readonly marina: Marina, pub readonly outcomes: List<Outcome> }
  // Every booking is answered, each boat has a safe berth on each night, and none shares one.
  claim is_workable(@outcomes, @marina)
  claim every index, outcome in @outcomes {
    if outcome is :placed(stays) { is_itinerary(stays, @marina.bookings[index].nights) }
  }
  // The reason for each refusal is true.
  claim every index, outcome in @outcomes {
    if outcome is :refused(refusal) {
      reasons.is_true(refusal, index, Draft { marina: @marina, outcomes: @outcomes })
    }
  }

// What any plan has to do for the bookings that it places, whoever made it and whomever it refuses.
spec fn is_workable(outcomes: [Outcome], marina: Marina) -> Bool {
  outcomes.size == marina.bookings.size
    and (every index, outcome in outcomes {
      if outcome is :placed(stays) {
        houses(stays, marina.bookings[index])
          and every stay in stays { is_safe(stay, marina.bookings[index], marina.berths) }
      }
    })
    and every later in 0..outcomes.size {
      every earlier in 0..later { never_share(outcomes[earlier], outcomes[later]) }
    }
}

// The boat has exactly one berth on each night of its booking, and none on any other.
spec fn houses(stays: [Stay], booking: Booking) -> Bool {
  every night: Int {
    stays.count(stay => stay.nights.start <= night < stay.nights.end)
      == if booking.nights.start <= night < booking.nights.end { 1 } else { 0 }
  }
}

// The stays run from the arrival to the departure, each in another berth than the one before.
spec fn is_itinerary(stays: [Stay], nights: Nights) -> Bool {
  stays.size > 0
    and stays[0].nights.start == nights.start
    and stays[stays.size - 1].nights.end == nights.end
    and every i in 1..stays.size {
      stays[i].nights.start == stays[i - 1].nights.end and stays[i].berth != stays[i - 1].berth
    }
}

// The boat fits, and the berth's holder is away on every night and returns on none of them.
spec fn is_safe(stay: Stay, booking: Booking, berths: [Berth]) -> Bool {
  berth = berths.get(stay.berth) else return false
  booking.dimensions.length <= berth.limits.length
    and booking.dimensions.beam <= berth.limits.beam
    and booking.dimensions.draft <= berth.limits.draft
    and if berth.holder is some(holder) {
      every night in stay.nights.start..stay.nights.end {
        (any absence in holder.absences { absence.start <= night < absence.end })
          and every absence in holder.absences { night != absence.end }
      }
    } else {
      true
    }
}

spec fn never_share(one: Outcome, other: Outcome) -> Bool {
  :placed(stays) = one else return true
  :placed(other_stays) = other else return true
  every a in stays {
    every b in other_stays {
      if a.berth == b.berth {
        every night in a.nights.start..a.nights.end { not (b.nights.start <= night < b.nights.end) }
      }
    }
  }
}

// Whether the stays follow on from one another, from the booking's arrival to its departure, with a
// real move between each and the next.
fn are_unbroken(stays: [Stay], booking: Booking) -> Bool {
  claim result == is_itinerary(stays, booking.nights)
  claim if result { houses(stays, booking) }

  var reached = booking.nights.start
  for index, stay in stays {
    invariant if index > 0 { stays[0].nights.start == booking.nights.start }
    invariant reached == if index > 0 { stays[index - 1].nights.end } else { booking.nights.start }
    invariant every night: Int {
      stays[..index].count(done => done.nights.start <= night < done.nights.end)
        == if booking.nights.start <= night < reached { 1 } else { 0 }
    }

    if stay.nights.start != reached { return false }
    if index > 0 and stay.berth == stays[index - 1].berth { return false }
    reached = stay.nights.end
  }

  reached == booking.nights.end
}

fn is_allowed(stay: Stay, booking: Booking, berths: [Berth]) -> Bool {
  claim if result { is_safe(stay, booking, berths) }

  berth = berths.get(stay.berth) else return false
  booking.dimensions.fits_in(berth.limits) and berth.is_open(stay.nights)
}

// Whether no two bookings have a berth on the same night.
fn are_apart(outcomes: [Outcome], berth_count: Size) -> Bool {
  require outcomes.all(outcome => outcome.stays().all(stay => stay.berth < berth_count))
  claim if result {
    every later in 0..outcomes.size {
      every earlier in 0..later { never_share(outcomes[earlier], outcomes[later]) }
    }
  }

  var taken = List.filled(berth_count, List<Nights>())
  for index, outcome in outcomes {
    invariant every earlier in 0..index {
      every stay in outcomes[earlier].stays() { taken[stay.berth].has(stay.nights) }
    }

    stays = outcome.stays()
    if stays.any(stay => taken[stay.berth].any(nights => nights.overlaps(stay.nights))) {
      return false
    }

    reserve(stays, edit taken)
  }

  true
}

fn reserve(stays: [Stay], edit taken: [List<Nights>]) {
  require stays.all(stay => stay.berth < taken.size)
  claim every stay in stays { taken[stay.berth].has(stay.nights) }
  claim every berth in 0..taken.size {
    every nights in (old taken)[berth] { taken[berth].has(nights) }
  }

  for stay in stays { taken[stay.berth].push(stay.nights) }
}

// Returns none if the outcomes, one for each booking, break a rule.
pub fn Plan.checked(take marina: Marina, take outcomes: List<Outcome>) -> Plan? {
  claim if result is some(plan) { plan.marina == old marina and plan.outcomes == old outcomes }

  if outcomes.size != marina.bookings.size { return none }
  for index, outcome in outcomes {
    if outcome is :placed(stays) {
      booking = marina.bookings[index]
      if not are_unbroken(stays, booking) { return none }
      if not stays.all(stay => is_allowed(stay, booking, marina.berths)) { return none }
    }
  }

  if not are_apart(outcomes, marina.berths.size) { return none }
  if not reasons.are_true(Draft { marina, outcomes }) { return none }

  Plan { marina, outcomes }
}

// The boat lies in another berth on this night than on the night before.
spec fn moves_on(stays: [Stay], night: Int) -> Bool {
  any before in stays {
    any after in stays {
      before.nights.start <= night - 1 < before.nights.end
        and after.nights.start <= night < after.nights.end
        and before.berth != after.berth
    }
  }
}

spec fn nights_with_a_move(outcome: Outcome, booking: Booking) -> Int {
  :placed(stays) = outcome else return 0
  range_list(booking.nights.start, booking.nights.end).count(night => moves_on(stays, night))
}

pub fn Plan.move_count(self) -> Int {
  // A move is counted for each night on which a boat lies in another berth than the night before.
  claim result == range_list(0, @outcomes.size).sum(index => {
    nights_with_a_move(@outcomes[index], @marina.bookings[index])
  })

  prove every index, outcome in @outcomes {
    nights_with_a_move(outcome, @marina.bookings[index]) == max(outcome.stays().size - 1, 0)
  } by {
    moves_between_stays(outcome, @marina.bookings[index])
  }

  @outcomes.sum(outcome => if outcome is :placed(stays) { stays.size - 1 } else { 0 })
}

// Nobody is turned away who could have been taken. However a rival plan moves the boats around, and
// whichever later bookings it drops, it has to drop an earlier one to place one that was refused.
pub proof fn no_refusal_is_needless(plan: Plan, rival: [Outcome], index: Size) {
  require is_workable(rival, plan.marina), index < rival.size
  require plan.outcomes[index] is :refused(_), rival[index] is :placed(_)
  claim any earlier in 0..index {
    plan.outcomes[earlier] is :placed(_) and rival[earlier] is :refused(_)
  }

  if every earlier in 0..index {
    plan.outcomes[earlier] is :refused(_) or rival[earlier] is :placed(_)
  } {
    if plan.outcomes[index] is :refused(refusal) {
      rival_disproves(refusal, index, Draft { marina: plan.marina, outcomes: plan.outcomes }, rival)
    }
  }
}
