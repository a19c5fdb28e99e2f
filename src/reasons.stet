// Checks that the reason for each refusal is true. The rules are stated night by night, and neither
// they nor the check use the code that decides whom to refuse.
part crowd, proofs/reasons

import ./marina { Berth, Booking, Marina, Nights, Step, berth_during }
import ./plan { Outcome, Refusal, is_present }
import ./timeline { Timeline }

// A plan whose refusals are yet to be checked. It has one outcome for each booking, and its stays
// are in berths that exist.
pub data Draft { marina: read Marina, outcomes: [Outcome] }

spec fn fits(booking: Booking, berth: Berth) -> Bool {
  booking.dimensions.length <= berth.limits.length
    and booking.dimensions.beam <= berth.limits.beam
    and booking.dimensions.draft <= berth.limits.draft
}

spec fn is_open_on(berth: Berth, night: Int) -> Bool {
  holder = berth.holder else return true
  any absence in holder.absences { absence.start <= night < absence.end }
}

pub spec fn can_take(berth: Berth, booking: Booking, night: Int) -> Bool {
  fits(booking, berth) and is_open_on(berth, night)
}

pub spec fn is_staying(booking: Booking, night: Int) -> Bool {
  booking.nights.start <= night < booking.nights.end
}

// On these nights of its stay, every berth that the boat fits is kept for its holder.
spec fn is_closed(nights: Nights, booking: Booking, berths: [Berth]) -> Bool {
  every night in nights.start..nights.end {
    is_staying(booking, night) and every berth in berths { not can_take(berth, booking, night) }
  }
}

pub spec fn is_new(booking: Booking) -> Bool {
  booking.promised is none and booking.last_berth is none
}

pub spec fn is_promised(booking: Booking, night: Int) -> Bool {
  booking.promised is some(promised) and promised.start <= night < promised.end
}

// Promised nights of boats in port come first, then other promised nights, and then the rest.
spec fn rank(booking: Booking, night: Int) -> Int {
  if not is_promised(booking, night) { 2 } else if booking.last_berth is none { 1 } else { 0 }
}

// On this night, the boat is an "earlier booking" than the one at `index`.
pub spec fn comes_before(boat: Int, index: Int, night: Int, marina: Marina) -> Bool {
  one = marina.bookings.get(boat) else return false
  other = marina.bookings.get(index) else return false
  rank(one, night) < rank(other, night) or (rank(one, night) == rank(other, night) and boat < index)
}

// The boat is either the booking at `index`, or an earlier one that was given a berth that night.
pub spec fn wants_berth(boat: Int, index: Int, night: Int, draft: Draft) -> Bool {
  if draft.marina.bookings.get(boat) is none { return false }
  boat == index
    or (comes_before(boat, index, night, draft.marina)
      and draft.outcomes.get(boat) is some(outcome)
      and is_present(outcome, night))
}

// For one night, `berth_of` gives a berth each to the booking at `index` and all placed before it.
pub spec fn is_arrangement(berth_of: [Size], index: Int, night: Int, draft: Draft) -> Bool {
  berth_of.size == draft.marina.bookings.size and every boat in 0..berth_of.size {
    if wants_berth(boat, index, night, draft) {
      draft.marina.berths.get(berth_of[boat]) is some(berth)
        and can_take(berth, draft.marina.bookings[boat], night)
        and every other in 0..boat {
          if wants_berth(other, index, night, draft) { berth_of[other] != berth_of[boat] }
        }
    }
  }
}

// On this night of its stay, the boat fits an open berth, but there's no way to arrange it along
// with the bookings that were placed before it. Later bookings don't come into it.
pub spec fn is_full_on(night: Int, index: Int, draft: Draft) -> Bool {
  booking = draft.marina.bookings.get(index) else return false
  is_staying(booking, night)
    and (any berth in draft.marina.berths { can_take(berth, booking, night) })
    and every berth_of: List<Size> { not is_arrangement(berth_of, index, night, draft) }
}

spec fn is_full(nights: Nights, index: Int, draft: Draft) -> Bool {
  every night in nights.start..nights.end { is_full_on(night, index, draft) }
}

spec fn names(list: [Nights], night: Int) -> Bool {
  any nights in list { nights.start <= night < nights.end }
}

// A booking that isn't new is stopped by one `night` without room, so that has to be named.
pub spec fn is_true(refusal: Refusal, night: Int, index: Int, draft: Draft) -> Bool {
  booking = draft.marina.bookings.get(index) else return false
  fits_any = any berth in draft.marina.berths { fits(booking, berth) }
  match refusal {
    :overdue => is_new(booking) and booking.due_since is not none
    :too_big => not fits_any
    :no_room(closed, full) => fits_any
      and closed.size + full.size > 0
      and (is_new(booking) or names(closed, night) or names(full, night))
      and (every nights in closed { is_closed(nights, booking, draft.marina.berths) })
      and every nights in full { is_full(nights, index, draft) }
  }
}

spec fn is_true_if_given(given: Refusal?, night: Int, index: Int, draft: Draft) -> Bool {
  refusal = given else return true
  is_true(refusal, night, index, draft)
}

pub spec fn is_explained(index: Int, draft: Draft) -> Bool {
  booking = draft.marina.bookings.get(index) else return false
  outcome = draft.outcomes.get(index) else return false
  match outcome {
    :placed(_) => true
    :cut_short(_, before, after) => outcome.nights() is some(granted)
      and is_true_if_given(before, granted.start - 1, index, draft)
      and is_true_if_given(after, granted.end, index, draft)
    :refused(refusal) => is_true(refusal, booking.anchor(), index, draft)
  }
}

// Whether the berth is open on at least one of the nights.
fn is_ever_open(berth: Berth, nights: Nights) -> Bool {
  claim result or every night in nights.start..nights.end { not is_open_on(berth, night) }

  holder = berth.holder else return true
  holder.absences.any(absence => absence.overlaps(nights))
}

fn check_closed(nights: Nights, booking: Booking, berths: [Berth]) -> Bool {
  claim if result { is_closed(nights, booking, berths) }

  booking.nights.includes(nights)
    and not berths.any(
      berth => booking.dimensions.fits_in(berth.limits) and is_ever_open(berth, nights)
    )
}

fn fits_open_berth(nights: Nights, booking: Booking, berths: [Berth]) -> Bool {
  berths.any(berth => booking.dimensions.fits_in(berth.limits) and berth.is_open(nights))
}

spec fn are_packed(crowds: [Crowd], index: Int, draft: Draft) -> Bool {
  every crowd in crowds { is_packed(crowd, index, [], draft) }
}

fn check_full(nights: Nights, index: Size, draft: Draft, edit crowds: [Crowd]) -> Bool {
  proved require are_packed(crowds, index, draft)
  claim if result { is_full(nights, index, draft) }
  claim if result { are_packed(crowds, index, draft) }

  booking = draft.marina.bookings[index]
  if not booking.nights.includes(nights) { return false }

  var reached = nights.start
  while reached < nights.end {
    // The nights are shown to be full a period at a time, so a stay of years costs no more.
    invariant every night in nights.start..min(reached, nights.end) {
      is_full_on(night, index, draft)
    }

    step = booking.step_on(reached)
    period =
      crowds.partition_point(crowd => (Int(crowd.step), crowd.nights.end) <= (Int(step), reached))
    period_nights = crowds[period].nights
    if crowds[period].step != step or not period_nights.has(reached) { return false }

    // The crowd is for the booking's step on the night `reached`. If its promised nights began
    // later in the period, it would outrank some of the crowd from then on. That doesn't happen
    // with a real previous plan, whose stays begin periods, but the check doesn't rely on that.
    if reached < booking.anchor() < period_nights.end { return false }

    if not fits_open_berth(period_nights, booking, draft.marina.berths) { return false }
    if not crowds[period].shuts_out(index, draft) { return false }

    prove every night in reached..min(period_nights.end, nights.end) {
      is_full_on(night, index, draft)
    } by {
      prove every berth_of: List<Size> { not is_arrangement(berth_of, index, night, draft) } by {
        leaves_one_over(crowds[period], index, night, berth_of, draft)
      }
    }

    reached = period_nights.end
  }

  true
}

fn check_refusal(
  refusal: Refusal,
  night: Int,
  index: Size,
  draft: Draft,
  edit crowds: [Crowd],
) -> Bool {
  proved require are_packed(crowds, index, draft)
  claim if result { is_true(refusal, night, index, draft) }
  claim if result { are_packed(crowds, index, draft) }

  booking = draft.marina.bookings[index]
  if refusal is :overdue { return booking.is_overdue() }

  fits_any = draft.marina.berths.any(berth => booking.dimensions.fits_in(berth.limits))
  :no_room(closed, full) = refusal else return not fits_any
  if not fits_any or (closed.is_empty() and full.is_empty()) { return false }

  is_named = closed.any(nights => nights.has(night)) or full.any(nights => nights.has(night))
  if not booking.is_new() and not is_named { return false }
  if not closed.all(nights => check_closed(nights, booking, draft.marina.berths)) { return false }
  for nights in full {
    if not check_full(nights, index, draft, edit crowds) { return false }
  }

  true
}

fn check_outcome(index: Size, draft: Draft, edit crowds: [Crowd]) -> Bool {
  proved require are_packed(crowds, index, draft)
  claim if result { is_explained(index, draft) }
  claim if result { are_packed(crowds, index, draft) }

  (booking, outcome) = (draft.marina.bookings[index], draft.outcomes[index])
  if outcome is :refused(refusal) {
    return check_refusal(refusal, booking.anchor(), index, draft, edit crowds)
  }

  for cut in outcome.cuts() {
    if not check_refusal(cut.refusal, cut.lost_night(), index, draft, edit crowds) { return false }
  }

  true
}

pub fn are_true(draft: Draft) -> Bool {
  claim if result {
    every index in 0..draft.outcomes.size { is_explained(index, draft) }
  }

  var crowds = crowds_of(draft)
  for index in 0..draft.outcomes.size {
    if not check_outcome(index, draft, edit crowds) { return false }
  }

  true
}
