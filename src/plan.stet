// A plan that keeps the marina's rules. The search only proposes one: the only way to make a Plan
// is `Plan.checked`, so a mistake in the search can't reach the harbormaster as an unsafe plan.
part proofs/plan

import ./marina { Berth, Booking, Marina, Night, Nights, Stay }
import ./reasons { Draft }

pub type Refusal =
  | overdue  // It's new, and was due before today.
  | too_big  // It fits no berth at all.
  // On the `closed` nights, every berth that it fits is kept for its holder. On the `full` ones,
  // earlier bookings need all that are open.
  | no_room(closed: List<Nights>, full: List<Nights>)

// A placed booking's stays are in order of date, with a move between each and the next.
pub type Outcome =
  | placed(List<Stay>)
  // The refusals are for the night before the first stay, and the night after the last.
  | cut_short(stays: List<Stay>, before: Refusal?, after: Refusal?)
  | refused(Refusal)

pub fn Outcome.stays(self) -> [Stay] {
  match self {
    :placed(stays) | :cut_short(stays, _, _) => stays
    :refused(_) => []
  }
}

// The nights from when the boat arrives until it leaves. There are none for a refusal, or for stays
// that run backwards, as they may until they've been checked.
pub fn Outcome.nights(self) -> Nights? {
  (some(first), some(last)) = (@stays().first(), @stays().last()) else return none
  if last.nights.end <= first.nights.start { return none }
  Nights { start: first.nights.start, end: last.nights.end }
}

pub type End = arrival | departure

// One end of a stay that's cut short: the day on which the boat has to arrive or leave, and why.
pub data Cut { end: End, day: Night, refusal: Refusal }

// The night beside the stay that the refusal is for.
pub fn Cut.lost_night(self) -> Int {
  match @end {
    :arrival => @day - 1
    :departure => @day
  }
}

// A late arrival comes before an early departure.
pub fn Outcome.cuts(self) -> List<Cut> {
  :cut_short(_, before, after) = self else return []
  granted = @nights() else panic("a stay that's cut short has a night")
  var cuts = List<Cut>()
  if before is some(refusal) {
    cuts.push(Cut { end: :arrival, day: granted.start, refusal })
  }

  if after is some(refusal) {
    cuts.push(Cut { end: :departure, day: granted.end, refusal })
  }

  cuts
}

pub type Plan { pub readonly marina: Marina, pub readonly outcomes: List<Outcome> }
  // Every booking is answered, each boat has a safe berth on each night, and none shares one.
  claim is_workable(@outcomes, @marina)
  claim every outcome in @outcomes { is_itinerary(outcome.stays()) }
  // A new booking gets all its nights or none, and none if it was due before today.
  claim every index, outcome in @outcomes {
    if reasons.is_new(@marina.bookings[index]) {
      outcome is :refused(_)
        or (outcome is :placed(_) and @marina.bookings[index].due_since is none)
    }
  }
  // The reason for each refusal is true, and so is that for each end of a stay that's cut short.
  claim every index in 0..@outcomes.size {
    reasons.is_explained(index, Draft { marina: @marina, outcomes: @outcomes })
  }

// What any plan has to do for the bookings that it places, whoever made it and whomever it refuses.
spec fn is_workable(outcomes: [Outcome], marina: Marina) -> Bool {
  outcomes.size == marina.bookings.size
    and (every index, outcome in outcomes {
      houses(outcome, marina.bookings[index])
        and every stay in outcome.stays() { is_safe(stay, marina.bookings[index], marina.berths) }
    })
    and every later in 0..outcomes.size {
      every earlier in 0..later { never_share(outcomes[earlier], outcomes[later]) }
    }
}

// By this night the boat has arrived, and hasn't yet left.
pub spec fn is_present(outcome: Outcome, night: Int) -> Bool {
  outcome.nights() is some(granted) and granted.start <= night < granted.end
}

// The boat has exactly one berth on each night from when it arrives until it leaves, and none on
// any other. It only arrives late or leaves early if the outcome gives a reason, and it can't
// arrive late if it's in port, or later than it was promised.
spec fn houses(outcome: Outcome, booking: Booking) -> Bool {
  asked = booking.nights
  is_as_said = match outcome {
    :placed(_) => outcome.nights() == asked
    :cut_short(_, before, after) => outcome.nights() is some(granted)
      and asked.start <= granted.start <= booking.anchor() < granted.end <= asked.end
      and (before is none) == (granted.start == asked.start)
      and (after is none) == (granted.end == asked.end)
      and if before is none { after is not none } else { booking.last_berth is none }
    :refused(_) => outcome.nights() is none
  }

  is_as_said and every night: Int {
    outcome.stays().count(stay => stay.nights.start <= night < stay.nights.end)
      == if is_present(outcome, night) { 1 } else { 0 }
  }
}

// Each stay follows on from the one before, in another berth.
spec fn is_itinerary(stays: [Stay]) -> Bool {
  every i in 1..stays.size {
    stays[i].nights.start == stays[i - 1].nights.end and stays[i].berth != stays[i - 1].berth
  }
}

// The boat fits, and the berth's holder is away on every night and returns on none of them.
spec fn is_safe(stay: Stay, booking: Booking, berths: [Berth]) -> Bool {
  berth = berths.get(stay.berth) else return false
  booking.dimensions.length <= berth.limits.length
    and booking.dimensions.beam <= berth.limits.beam
    and booking.dimensions.draft <= berth.limits.draft
    and if berth.holder is some(holder) {
      every night in stay.nights.start..stay.nights.end {
        (any absence in holder.absences { absence.start <= night < absence.end })
          and every absence in holder.absences { night != absence.end }
      }
    } else {
      true
    }
}

spec fn never_share(one: Outcome, other: Outcome) -> Bool {
  every a in one.stays() {
    every b in other.stays() {
      if a.berth == b.berth {
        every night in a.nights.start..a.nights.end { not (b.nights.start <= night < b.nights.end) }
      }
    }
  }
}

// Whether the stays follow on from one another, over the nights that the outcome says, with a real
// move between each and the next.
fn is_unbroken(outcome: Outcome, booking: Booking) -> Bool {
  claim result == (is_itinerary(outcome.stays()) and houses(outcome, booking))

  stays = outcome.stays()
  arrives = outcome.nights()?.start else return outcome is :refused(_)
  var reached = arrives
  for index, stay in stays {
    invariant reached == if index > 0 { stays[index - 1].nights.end } else { arrives }
    invariant every night: Int {
      stays[..index].count(done => done.nights.start <= night < done.nights.end)
        == if arrives <= night < reached { 1 } else { 0 }
    }

    if stay.nights.start != reached { return false }
    if index > 0 and stay.berth == stays[index - 1].berth { return false }
    reached = stay.nights.end
  }

  Nights { start, end } = booking.nights
  match outcome {
    :placed(_) => arrives == start and reached == end
    :cut_short(_, before, after) => start <= arrives <= booking.anchor() < reached <= end
      and (before is none) == (arrives == start)
      and (after is none) == (reached == end)
      and if before is none { after is not none } else { booking.last_berth is none }
    :refused(_) => true
  }
}

fn is_allowed(stay: Stay, booking: Booking, berths: [Berth]) -> Bool {
  claim if result { is_safe(stay, booking, berths) }

  berth = berths.get(stay.berth) else return false
  booking.dimensions.fits_in(berth.limits) and berth.is_open(stay.nights)
}

// Whether no two bookings have a berth on the same night.
fn are_apart(outcomes: [Outcome], berth_count: Size) -> Bool {
  require outcomes.all(outcome => outcome.stays().all(stay => stay.berth < berth_count))
  claim if result {
    every later in 0..outcomes.size {
      every earlier in 0..later { never_share(outcomes[earlier], outcomes[later]) }
    }
  }

  var taken = List.filled(berth_count, List<Nights>())
  for index, outcome in outcomes {
    invariant every earlier in 0..index {
      every stay in outcomes[earlier].stays() { taken[stay.berth].has(stay.nights) }
    }

    stays = outcome.stays()
    if stays.any(stay => taken[stay.berth].any(nights => nights.overlaps(stay.nights))) {
      return false
    }

    reserve(stays, edit taken)
  }

  true
}

fn reserve(stays: [Stay], edit taken: [List<Nights>]) {
  require stays.all(stay => stay.berth < taken.size)
  claim every stay in stays { taken[stay.berth].has(stay.nights) }
  claim every berth in 0..taken.size {
    every nights in (old taken)[berth] { taken[berth].has(nights) }
  }

  for stay in stays { taken[stay.berth].push(stay.nights) }
}

// Returns none if the outcomes, one for each booking, break a rule.
pub fn Plan.checked(take marina: Marina, take outcomes: List<Outcome>) -> Plan? {
  claim if result is some(plan) { plan.marina == old marina and plan.outcomes == old outcomes }

  if outcomes.size != marina.bookings.size { return none }
  for index, outcome in outcomes {
    booking = marina.bookings[index]
    if not is_unbroken(outcome, booking) { return none }
    if not outcome.stays().all(stay => is_allowed(stay, booking, marina.berths)) { return none }
    if booking.is_new() and outcome is :cut_short(_, _, _) { return none }
    if booking.is_overdue() and outcome is not :refused(_) { return none }
  }

  if not are_apart(outcomes, marina.berths.size) { return none }
  if not reasons.are_true(Draft { marina, outcomes }) { return none }

  Plan { marina, outcomes }
}

// The boat lies in another berth on this night than on the night before.
spec fn moves_on(stays: [Stay], night: Int) -> Bool {
  any before in stays {
    any after in stays {
      before.nights.start <= night - 1 < before.nights.end
        and after.nights.start <= night < after.nights.end
        and before.berth != after.berth
    }
  }
}

// The boat is in port, and lies in another berth tonight than last night.
spec fn moves_tonight(stays: [Stay], booking: Booking) -> Bool {
  booking.last_berth is some(berth) and any stay in stays {
    stay.nights.start <= booking.nights.start < stay.nights.end and stay.berth != berth
  }
}

spec fn nights_with_a_move(outcome: Outcome, booking: Booking) -> Int {
  stays = outcome.stays()
  granted = outcome.nights() else return 0
  Int(moves_tonight(stays, booking))
    + range_list(granted.start, granted.end).count(night => moves_on(stays, night))
}

fn count_moves(stays: [Stay], booking: Booking) -> Int {
  first = stays.first() else return 0
  stays.size - 1 + Int(booking.last_berth is some(berth) and berth != first.berth)
}

pub fn Plan.move_count(self) -> Int {
  // A move is counted for each night on which a boat lies in another berth than the night before.
  claim result == range_list(0, @outcomes.size).sum(index => {
    nights_with_a_move(@outcomes[index], @marina.bookings[index])
  })

  var moves = 0
  for index, outcome in @outcomes {
    proof moves_between_stays(outcome, @marina.bookings[index])
    moves += count_moves(outcome.stays(), @marina.bookings[index])
  }

  moves
}

spec fn has_berth(outcome: Outcome, night: Int) -> Bool {
  any stay in outcome.stays() { stay.nights.start <= night < stay.nights.end }
}

// The plan gives the booking a berth on the night, and the rival doesn't.
spec fn loses(boat: Int, night: Int, plan: Plan, rival: [Outcome]) -> Bool {
  plan.outcomes.get(boat) is some(outcome)
    and rival.get(boat) is some(other)
    and has_berth(outcome, night)
    and not has_berth(other, night)
}

// The night is the next that the booking would get: at one end of its stay or the other, or its
// anchor if it was refused.
spec fn is_next_to(night: Int, outcome: Outcome, booking: Booking) -> Bool {
  granted = outcome.nights() else return night == booking.anchor()
  night == granted.start - 1 or night == granted.end
}

// Nobody is turned away who could have been taken. However a rival plan moves the boats around, and
// whichever later bookings it drops, it has to take a night from an earlier one to place a new
// booking that was refused.
pub proof fn no_refusal_is_needless(plan: Plan, rival: [Outcome], index: Size) {
  require is_workable(rival, plan.marina), index < rival.size
  require plan.outcomes[index] is :refused(_), rival[index] is :placed(_)
  require plan.marina.bookings[index].due_since is none
  claim any night: Int {
    any earlier in 0..rival.size {
      reasons.comes_before(earlier, index, night, plan.marina)
        and loses(earlier, night, plan, rival)
    }
  }

  if plan.outcomes[index] is :refused(refusal) { rival_disproves(refusal, index, plan, rival) }
}

// The same goes for giving any other booking even one more night, at either end.
pub proof fn no_stay_ends_needlessly(plan: Plan, rival: [Outcome], index: Size, night: Int) {
  require is_workable(rival, plan.marina), index < rival.size
  require not reasons.is_new(plan.marina.bookings[index])
  require is_next_to(night, plan.outcomes[index], plan.marina.bookings[index])
  require has_berth(rival[index], night)
  claim any earlier in 0..rival.size {
    reasons.comes_before(earlier, index, night, plan.marina) and loses(earlier, night, plan, rival)
  }

  berthed_until_leaving(rival[index], plan.marina.bookings[index], night)
  if spares_earlier(night, index, plan, rival) { rival_has_room(night, index, plan, rival) }
}

// A promised night is never lost to a new booking or an extension. Even if a rival plan drops all
// of those, it can only give the night back by taking a promised night from another booking.
pub proof fn promises_only_yield_to_promises(
  plan: Plan,
  rival: [Outcome],
  index: Size,
  night: Int,
) {
  require is_workable(rival, plan.marina), index < rival.size
  require reasons.is_promised(plan.marina.bookings[index], night)
  require has_berth(rival[index], night), not has_berth(plan.outcomes[index], night)
  claim any taken: Int {
    any other in 0..rival.size {
      other != index
        and reasons.is_promised(plan.marina.bookings[other], taken)
        and loses(other, taken, plan, rival)
    }
  }

  booking = plan.marina.bookings[index]
  first_lost = plan.outcomes[index].nights()?.end else booking.anchor()
  berthed_until_leaving(plan.outcomes[index], booking, night)
  berthed_until_leaving(rival[index], booking, night)
  berthed_until_leaving(rival[index], booking, first_lost)
  no_stay_ends_needlessly(plan, rival, index, first_lost)
}
