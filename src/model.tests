// The planner's job, done by trying everything, one night at a time. It's written from SPEC.md, and
// shares only types with the code that it checks.
import ./examples { last_night }
import ./marina { Berth, Booking, Marina }

pub fn fits(booking: Booking, berth: Berth) -> Bool {
  booking.dimensions.length <= berth.limits.length
    and booking.dimensions.beam <= berth.limits.beam
    and booking.dimensions.draft <= berth.limits.draft
}

pub fn can_take(berth: Berth, booking: Booking, night: Int) -> Bool {
  is_lent = match berth.holder {
    some(holder) => holder.absences.any(absence => absence.start <= night < absence.end)
    none => true
  }

  is_lent and fits(booking, berth)
}

// Every way to give each booking a berth for the night, or none if it isn't staying then.
pub fn arrangements(berths: [Berth], bookings: [Booking], night: Int) -> List<List<Size?>> {
  var found: List<List<Size?>> = [[]]
  for booking in bookings {
    var longer = List<List<Size?>>()
    for start in found {
      if not (booking.nights.start <= night < booking.nights.end) {
        longer.push(start + [none])
        continue
      }

      for index, berth in berths {
        if can_take(berth, booking, night) and not start.has(index) { longer.push(start + [index]) }
      }
    }

    found = longer
  }

  found
}

pub fn has_room(berths: [Berth], bookings: [Booking]) -> Bool {
  for night in 0..=last_night {
    if arrangements(berths, bookings, night).is_empty() { return false }
  }

  true
}

fn moves_between(before: [Size?], after: [Size?]) -> Int {
  var moves = 0
  for index, berth in before {
    if berth is not none and after[index] is not none and berth != after[index] { moves += 1 }
  }

  moves
}

// There has to be room for the bookings.
pub fn fewest_moves(berths: [Berth], bookings: [Booking]) -> Int {
  // Each of last night's arrangements, with the fewest moves that lead to it.
  var reached: List<(List<Size?>, Int)> = [(bookings.map(booking => booking.last_berth), 0)]
  for night in (bookings.map(booking => booking.nights.start).min() else 0)..=last_night {
    reached = arrangements(berths, bookings, night).map(tonight => {
      totals = reached.map(((before, moves)) => moves + moves_between(before, tonight))
      (tonight, totals.min() else panic("there's room"))
    })
  }

  reached.map(((_, moves)) => moves).min() else panic("there's room")
}
