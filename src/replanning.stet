// Carries on from a previous plan: works out what's left of each booking, and what it was promised.
import ./marina { Booking, Marina, Night, Nights, Stay, berth_during }
import ./spells { Spell }

spec fn is_berthed(stays: [Stay], night: Int) -> Bool {
  any stay in stays { stay.nights.start <= night < stay.nights.end }
}

// The first of the nights that's berthed.
fn first_berthed(nights: Nights, previous: [Stay]) -> Night? {
  claim if result is some(first) { nights.has(first) and is_berthed(previous, first) }
  claim every night in nights.start..(result else nights.end) { not is_berthed(previous, night) }

  var first = nights.end
  for stay in previous {
    if stay.nights.overlaps(nights) { first = min(first, max(stay.nights.start, nights.start)) }
  }

  if first < nights.end { first } else { none }
}

// The nights from the first that's berthed, up to the next that isn't.
fn promised_nights(nights: Nights, previous: [Stay]) -> Nights? {
  claim every night in nights.start..(result?.start else nights.end) {
    not is_berthed(previous, night)
  }

  claim if result is some(promised) {
    nights.includes(promised)
      and (every night in promised.start..promised.end { is_berthed(previous, night) })
      and (promised.end == nights.end or not is_berthed(previous, promised.end))
  }

  start = try first_berthed(nights, previous)
  var end = start
  while end < nights.end {
    stay = previous.first_where(each => each.nights.has(end)) else break
    end = min(stay.nights.end, nights.end)
  }

  Nights { start, end }
}

// What's left of a booking from today on, given its stays in the previous plan.
fn carry_on(booking: Booking, previous: [Stay], today: Night) -> Booking? {
  claim (result is none) == (booking.nights.end <= today)
  claim if result is some(rest) {
    rest.dimensions == booking.dimensions
      and rest.nights.start == max(booking.nights.start, today)
      and rest.nights.end == booking.nights.end
      and (rest.due_since is none) == (today <= booking.nights.start)
  }

  // A boat is in port if its booking includes last night, and the previous plan berthed it then.
  claim if result is some(rest) {
    match rest.last_berth {
      some(berth) => booking.nights.start < today and any stay in previous {
        stay.berth == berth and stay.nights.start <= today - 1 < stay.nights.end
      }
      none => today <= booking.nights.start or not is_berthed(previous, today - 1)
    }
  }

  // Promised nights begin at the first that the previous plan berths, which has to be tonight for a
  // boat in port. They run for as long as it berths the boat.
  claim if result is some(rest) {
    match rest.promised {
      some(promised) => rest.nights.start <= promised.start
        and promised.end <= rest.nights.end
        and (rest.last_berth is none or promised.start == today)
        and (promised.end == rest.nights.end or not is_berthed(previous, promised.end))
        and every night in rest.nights.start..promised.end {
          is_berthed(previous, night) == (promised.start <= night)
        }
      none if rest.last_berth is not none => not is_berthed(previous, today)
      none => every night in rest.nights.start..rest.nights.end { not is_berthed(previous, night) }
    }
  }

  // However its dates have changed, a boat that was given a night that it still wants isn't new.
  claim if result is some(rest) {
    every night in rest.nights.start..rest.nights.end {
      if is_berthed(previous, night) { not rest.is_new() }
    }
  }

  if booking.nights.end <= today { return none }

  nights = Nights { start: max(booking.nights.start, today), end: booking.nights.end }
  was_due = booking.nights.start < today
  last_berth = if was_due { berth_during(previous, today - 1) } else { none }
  promised = promised_nights(nights, previous)
  Booking {
    ..booking,
    nights,
    due_since: if was_due { booking.nights.start } else { none },
    last_berth,
    previous: previous.filter(stay => stay.nights.overlaps(nights)),
    promised: if last_berth is none or promised?.start == today { promised } else { none },
  }
}

// The names in the previous plan have to be spelled as they are in the marina.
pub fn from_today(take marina: Marina, previous: [Spell], today: Night) -> Marina {
  // Whatever the previous plan says, the berths and their holders' absences stay as they are.
  claim result.berths == (old marina).berths

  var positions = Map<Text, Size>(), former_berths = List<Text>()
  for position, berth in marina.berths { positions[berth.name] = position }

  var stays = Map<Text, List<Stay>>()
  for spell in previous {
    berth = positions.get_or_insert_by(spell.berth, () => {
      former_berths.push(spell.berth)
      marina.berths.size + former_berths.size - 1
    })

    stays.get_or_insert(spell.booking, []).push(Stay { berth, nights: spell.nights })
  }

  bookings = marina.bookings.filter_map(booking => {
    carry_on(booking, stays.get(booking.reference) else [], today)
  })

  Marina { berths: marina.berths, bookings, today, former_berths }
}

spec fn is_booked(reference: Text, bookings: [Booking]) -> Bool {
  any booking in bookings { booking.reference == reference }
}

// The positions of the rows that have a night from today on and no booking. `bookings` has to be
// the whole file, with those that are over.
pub fn unbooked_rows(previous: [Spell], bookings: [Booking], today: Night) -> List<Size> {
  // No night is dropped unannounced because its booking is missing.
  claim every row, spell in previous {
    if today < spell.nights.end and not is_booked(spell.booking, bookings) { result.has(row) }
  }

  claim every row in result {
    previous.get(row) is some(spell)
      and today < spell.nights.end
      and not is_booked(spell.booking, bookings)
  }

  references = Set.of(bookings.map(booking => booking.reference))
  var rows = List<Size>()
  for row, spell in previous {
    if today < spell.nights.end and not references.has(spell.booking) { rows.push(row) }
  }

  rows
}
