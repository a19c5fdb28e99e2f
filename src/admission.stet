// Decides which bookings to accept: first come, first served. A boat can move between any two
// nights, so there's room for a booking exactly when each of its periods, taken alone, has a berth
// for it and for every booking accepted before it. That's a bipartite matching.
import bitset { BitSet }
import ./marina { Marina, Nights }
import ./plan { Refusal }
import ./seating { Seating, Shift, fitting_berths, open_berths }
import ./timeline { Timeline }

// Adds nights to a list that's in order, and joins them to the last if they follow on from it.
fn add_nights(edit list: List<Nights>, nights: Nights) {
  if edit list.last() is some(last) and last.end == nights.start {
    last.end = nights.end
  } else {
    list.push(nights)
  }
}

// Gives the booking a berth in each of its periods, or in none of them and says why.
fn seat(
  booking: Size,
  stay: Nights,
  fitting: [BitSet],
  timeline: Timeline,
  edit seatings: [Seating],
) -> Refusal? {
  if fitting[booking].is_empty() { return :too_big }

  span = timeline.span(stay)
  var closed = List<Nights>(), full = List<Nights>(), chains = List<(Size, List<Shift>)>()
  for period in span.start..span.end {
    if not seatings[period].open.has_any(fitting[booking]) {
      add_nights(edit closed, timeline.nights(period))
    } else if seatings[period].make_room(booking, fitting) is some(chain) {
      chains.push((period, chain))
    } else {
      add_nights(edit full, timeline.nights(period))
    }
  }

  if not closed.is_empty() or not full.is_empty() { return :no_room(closed, full) }

  for (period, chain) in chains { seatings[period].apply(chain) }

  none
}

// Returns why each booking is refused, or none if it's accepted.
pub fn refusals(marina: Marina, timeline: Timeline) -> List<Refusal?> {
  fitting = marina.bookings.map(booking => fitting_berths(marina.berths, booking))

  // These only show that there's room, and take no account of moves.
  var seatings = List.filled_by(timeline.period_count(), period => {
    Seating(marina.berths.size, open_berths(marina.berths, timeline.nights(period)))
  })

  var answers = List<Refusal?>()
  for index, booking in marina.bookings {
    answers.push(seat(index, booking.nights, fitting, timeline, edit seatings))
  }

  answers
}
