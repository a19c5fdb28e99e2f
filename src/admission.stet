// Decides which nights to grant: first come, first served, within each step of the order. A boat
// can move between any two nights, so there's room for it in a period exactly when that period,
// taken alone, has a berth for it and for every boat that was seated before it. That's a bipartite
// matching.
import bitset { BitSet }
import ./marina { Booking, Marina, Night, Nights, Step }
import ./plan { Refusal }
import ./puzzle { Grant }
import ./seating { Seating, Shift, fitting_berths, open_berths }
import ./timeline { Timeline }

// Adds nights to a list that's in order, and joins them to the last if they follow on from it.
fn add_nights(edit list: List<Nights>, nights: Nights) {
  if edit list.last() is some(last) and last.end == nights.start {
    last.end = nights.end
  } else {
    list.push(nights)
  }
}

// A booking's nights without room, in order. Refusal says what the two kinds are.
data Shortage { closed: List<Nights> = [], full: List<Nights> = [] }

fn Shortage.is_empty(self) -> Bool { @closed.is_empty() and @full.is_empty() }

fn first_night(closed: [Nights], full: [Nights]) -> Night? {
  (closed + full).map(nights => nights.start).min()
}

// The nights that a booking gets, given the answer that it had from `refusals`.
fn granted_nights(booking: Booking, refusal: Refusal?) -> Nights? {
  reason = refusal else return booking.nights
  :no_room(closed, full) = reason else return none
  end = try first_night(closed, full)
  if booking.is_new() or end == booking.nights.start { return none }
  Nights { start: booking.nights.start, end }
}

// Seats the booking for its nights in one step. A new one gets all of them or none, and any other
// gets those before its first night without room. Those without room are added to `shortage`.
fn seat(
  index: Size,
  booking: Booking,
  step: Step,
  fitting: [BitSet],
  timeline: Timeline,
  edit seatings: [Seating],
  edit shortage: Shortage,
) {
  span = timeline.span(booking.nights)
  var chains = List<(Size, List<Shift>)>()
  for period in span.start..span.end {
    nights = timeline.nights(period)
    if booking.step_on(nights.start) != step { continue }

    if not seatings[period].open.has_any(fitting[index]) {
      add_nights(edit shortage.closed, nights)
    } else if seatings[period].make_room(index, fitting) is some(chain) {
      if shortage.is_empty() { chains.push((period, chain)) }
    } else {
      add_nights(edit shortage.full, nights)
    }
  }

  if booking.is_new() and not shortage.is_empty() { return }

  for (period, chain) in chains { seatings[period].apply(chain) }
}

fn refusal_of(booking: Booking, fitting: BitSet, shortage: Shortage) -> Refusal? {
  if booking.is_overdue() { return :overdue }
  if fitting.is_empty() { return :too_big }
  if shortage.is_empty() { return none }

  refusal: Refusal = :no_room(shortage.closed, shortage.full)
  granted = granted_nights(booking, refusal) else return refusal

  // A stay that's cut short is only told about the night that ends it.
  night = Nights { start: granted.end, end: granted.end + 1 }
  is_closed = shortage.closed.any(nights => nights.includes(night))
  if is_closed { :no_room([night], []) } else { :no_room([], [night]) }
}

// Returns why each booking is refused or cut short, or none if it gets all its nights.
pub fn refusals(marina: Marina, timeline: Timeline) -> List<Refusal?> {
  fitting = marina.bookings.map(booking => fitting_berths(marina.berths, booking))

  // These only show that there's room, and take no account of moves.
  var seatings = List.filled_by(timeline.period_count(), period => {
    Seating(marina.berths.size, open_berths(marina.berths, timeline.nights(period)))
  })

  var shortages = List.filled(marina.bookings.size, Shortage {})
  for step in Step.all {
    for index, booking in marina.bookings {
      if booking.is_overdue() or fitting[index].is_empty() { continue }
      seat(index, booking, step, fitting, timeline, edit seatings, edit shortages[index])
    }
  }

  List.filled_by(shortages.size, index => {
    refusal_of(marina.bookings[index], fitting[index], shortages[index])
  })
}

pub fn grants(marina: Marina, answers: [Refusal?]) -> List<Grant> {
  var granted = List<Grant>()
  for booking, refusal in answers {
    nights = granted_nights(marina.bookings[booking], refusal) else continue
    granted.push(Grant { booking, nights })
  }

  granted
}
