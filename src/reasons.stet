// Checks that the reason for each refusal is true. The rules are stated night by night, and neither
// they nor the check use the code that decides whom to refuse.
import ./marina { Berth, Booking, Marina, Nights }
import ./plan { Outcome, Refusal }

spec fn fits(booking: Booking, berth: Berth) -> Bool {
  booking.dimensions.length <= berth.limits.length
    and booking.dimensions.beam <= berth.limits.beam
    and booking.dimensions.draft <= berth.limits.draft
}

spec fn is_open_on(berth: Berth, night: Int) -> Bool {
  holder = berth.holder else return true
  any absence in holder.absences { absence.start <= night < absence.end }
}

spec fn can_take(berth: Berth, booking: Booking, night: Int) -> Bool {
  fits(booking, berth) and is_open_on(berth, night)
}

spec fn is_staying(booking: Booking, night: Int) -> Bool {
  booking.nights.start <= night < booking.nights.end
}

// On these nights of its stay, every berth that the boat fits is kept for its holder.
spec fn is_closed(nights: Nights, booking: Booking, berths: [Berth]) -> Bool {
  every night in nights.start..nights.end {
    is_staying(booking, night) and every berth in berths { not can_take(berth, booking, night) }
  }
}

pub spec fn is_true(refusal: Refusal, index: Int, marina: Marina) -> Bool {
  booking = marina.bookings.get(index) else return false
  fits_any = any berth in marina.berths { fits(booking, berth) }
  match refusal {
    :too_big => not fits_any
    :no_room(closed, full) => fits_any
      and closed.size + full.size > 0
      and every nights in closed { is_closed(nights, booking, marina.berths) }
  }
}

// Whether the berth is open on at least one of the nights.
fn is_ever_open(berth: Berth, nights: Nights) -> Bool {
  claim result or every night in nights.start..nights.end { not is_open_on(berth, night) }

  holder = berth.holder else return true
  holder.absences.any(absence => absence.overlaps(nights))
}

fn check_closed(nights: Nights, booking: Booking, berths: [Berth]) -> Bool {
  claim if result { is_closed(nights, booking, berths) }

  booking.nights.includes(nights)
    and not berths.any(
      berth => booking.dimensions.fits_in(berth.limits) and is_ever_open(berth, nights)
    )
}

fn check_refusal(refusal: Refusal, index: Size, marina: Marina) -> Bool {
  claim if result { is_true(refusal, index, marina) }

  booking = marina.bookings[index]
  fits_any = marina.berths.any(berth => booking.dimensions.fits_in(berth.limits))
  :no_room(closed, full) = refusal else return not fits_any
  if not fits_any or (closed.is_empty() and full.is_empty()) { return false }
  closed.all(nights => check_closed(nights, booking, marina.berths))
}

// There's one outcome for each booking.
pub fn are_true(marina: Marina, outcomes: [Outcome]) -> Bool {
  claim if result {
    every index, outcome in outcomes {
      if outcome is :refused(refusal) { is_true(refusal, index, marina) }
    }
  }

  for index, outcome in outcomes {
    :refused(refusal) = outcome else continue
    if not check_refusal(refusal, index, marina) { return false }
  }

  true
}
