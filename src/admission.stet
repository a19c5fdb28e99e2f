// Decides which nights to grant: first come, first served, within each step of the order. A boat
// can move between any two nights, so there's room for it in a period exactly when that period,
// taken alone, has a berth for it and for every boat that was seated before it. That's a bipartite
// matching.
import bitset { BitSet }
import ./marina { Booking, Marina, Nights, Step }
import ./plan { Refusal }
import ./puzzle { Grant }
import ./seating { Seating, Shift, fitting_berths, open_berths }
import ./timeline { Timeline }

// What a booking gets. Outcome has the same cases, once there are berths for the nights.
pub type Verdict =
  | accepted
  | cut_short(nights: Nights, before: Refusal?, after: Refusal?)
  | refused(Refusal)

// Puts the nights in order, and joins those that follow on.
fn joined(parts: [Nights]) -> List<Nights> {
  var list = List<Nights>()
  for nights in parts.sorted_by(part => part.start) {
    if edit list.last() is some(last) and last.end == nights.start {
      last.end = nights.end
    } else {
      list.push(nights)
    }
  }

  list
}

// A booking's periods without room. Refusal says what the two kinds are.
data Shortage { closed: List<Nights> = [], full: List<Nights> = [] }

// A new booking gets all its nights or none. Any other gets those around its anchor, as far as the
// nearest night without room on each side.
fn Shortage.nights_left(self, booking: Booking) -> Nights? {
  var nights = booking.nights
  for short in @closed + @full {
    if booking.is_new() or short.has(booking.anchor()) { return none }

    if short.start < booking.anchor() {
      nights.start = max(nights.start, short.end)
    } else {
      nights.end = min(nights.end, short.start)
    }
  }

  nights
}

// Returns none if the night wasn't short of room.
fn Shortage.refusal_on(self, night: Int) -> Refusal? {
  is_closed = @closed.any(nights => nights.has(night))
  if not is_closed and not @full.any(nights => nights.has(night)) { return none }

  named = Nights { start: night, end: night + 1 }
  if is_closed { :no_room([named], []) } else { :no_room([], [named]) }
}

// Seats the booking for the nights that it gets in one step. Those without room are added to
// `shortage`.
fn seat(
  index: Size,
  booking: Booking,
  step: Step,
  fitting: [BitSet],
  timeline: Timeline,
  edit seatings: [Seating],
  edit shortage: Shortage,
) {
  span = timeline.span(booking.nights)
  var chains = List<(Size, List<Shift>)>()
  for period in span.start..span.end {
    nights = timeline.nights(period)
    if booking.step_on(nights.start) != step { continue }

    if not seatings[period].open.has_any(fitting[index]) {
      shortage.closed.push(nights)
    } else if seatings[period].make_room(index, fitting) is some(chain) {
      chains.push((period, chain))
    } else {
      shortage.full.push(nights)
    }
  }

  granted = shortage.nights_left(booking) else return
  for (period, chain) in chains {
    if granted.includes(timeline.nights(period)) { seatings[period].apply(chain) }
  }
}

fn verdict_of(booking: Booking, fitting: BitSet, shortage: Shortage) -> Verdict {
  if booking.is_overdue() { return :refused(:overdue) }
  if fitting.is_empty() { return :refused(:too_big) }

  granted = shortage.nights_left(booking)
    else return :refused(:no_room(joined(shortage.closed), joined(shortage.full)))
  if granted == booking.nights { return :accepted }

  // A stay that's cut short is only told about the night that stops it at each end.
  :cut_short(granted, shortage.refusal_on(granted.start - 1), shortage.refusal_on(granted.end))
}

pub fn verdicts(marina: Marina, timeline: Timeline) -> List<Verdict> {
  fitting = marina.bookings.map(booking => fitting_berths(marina.berths, booking))

  // These only show that there's room, and take no account of moves.
  var seatings = List.filled_by(timeline.period_count(), period => {
    Seating(marina.berths.size, open_berths(marina.berths, timeline.nights(period)))
  })

  var shortages = List.filled(marina.bookings.size, Shortage {})
  for step in Step.all {
    for index, booking in marina.bookings {
      if booking.is_overdue() or fitting[index].is_empty() { continue }
      seat(index, booking, step, fitting, timeline, edit seatings, edit shortages[index])
    }
  }

  List.filled_by(shortages.size, index => {
    verdict_of(marina.bookings[index], fitting[index], shortages[index])
  })
}

pub fn grants(marina: Marina, answers: [Verdict]) -> List<Grant> {
  var granted = List<Grant>()
  for booking, verdict in answers {
    match verdict {
      :accepted => granted.push(Grant { booking, nights: marina.bookings[booking].nights })
      :cut_short(nights, _, _) => granted.push(Grant { booking, nights })
      :refused(_) => {}
    }
  }

  granted
}
