// Carries on from a previous plan: works out what's left of each booking, and what it was promised.
import ./marina { Booking, Marina, Night, Nights, Stay, berth_during }
import ./spells { Spell }

spec fn is_berthed(stays: [Stay], night: Int) -> Bool {
  any stay in stays { stay.nights.start <= night < stay.nights.end }
}

// How many of the nights are berthed, from the first up to the first that isn't.
fn count_promised(nights: Nights, previous: [Stay]) -> Size {
  claim nights.start + result <= nights.end
  claim every night in nights.start..nights.start + result { is_berthed(previous, night) }
  claim nights.start + result == nights.end or not is_berthed(previous, nights.start + result)

  var reached = nights.start
  while reached < nights.end {
    stay = previous.first_where(each => each.nights.has(reached)) else break
    reached = min(stay.nights.end, nights.end)
  }

  reached - nights.start
}

// What's left of a booking from today on, given its stays in the previous plan.
fn carry_on(booking: Booking, previous: [Stay], today: Night) -> Booking? {
  claim (result is none) == (booking.nights.end <= today)
  claim if result is some(rest) {
    rest.dimensions == booking.dimensions
      and rest.nights.start == max(booking.nights.start, today)
      and rest.nights.end == booking.nights.end
      and (rest.due_since is none) == (today <= booking.nights.start)
  }

  // A boat is in port if its booking includes last night, and the previous plan berthed it then.
  claim if result is some(rest) {
    match rest.last_berth {
      some(berth) => booking.nights.start < today and any stay in previous {
        stay.berth == berth and stay.nights.start <= today - 1 < stay.nights.end
      }
      none => today <= booking.nights.start or not is_berthed(previous, today - 1)
    }
  }

  // A night is promised just if the previous plan berths the boat on it, and on all from today up
  // to it.
  claim if result is some(rest) {
    every night in rest.nights.start..rest.nights.end {
      (night < rest.nights.start + rest.promised_count)
        == every earlier in rest.nights.start..night + 1 { is_berthed(previous, earlier) }
    }
  }

  // However its dates have changed, a boat that was given a night that it still wants isn't new.
  claim if result is some(rest) {
    every night in rest.nights.start..rest.nights.end {
      if is_berthed(previous, night) { not rest.is_new() }
    }
  }

  if booking.nights.end <= today { return none }

  nights = Nights { start: max(booking.nights.start, today), end: booking.nights.end }
  was_due = booking.nights.start < today
  Booking {
    ..booking,
    nights,
    due_since: if was_due { booking.nights.start } else { none },
    last_berth: if was_due { berth_during(previous, today - 1) } else { none },
    previous: previous.filter(stay => stay.nights.overlaps(nights)),
    promised_count: count_promised(nights, previous),
  }
}

// The names in the previous plan have to be spelled as they are in the marina.
pub fn from_today(take marina: Marina, previous: [Spell], today: Night) -> Marina {
  // Whatever the previous plan says, the berths and their holders' absences stay as they are.
  claim result.berths == (old marina).berths

  var positions = Map<Text, Size>(), former_berths = List<Text>()
  for position, berth in marina.berths { positions[berth.name] = position }

  var stays = Map<Text, List<Stay>>()
  for spell in previous {
    berth = positions.get_or_insert_by(spell.berth, () => {
      former_berths.push(spell.berth)
      marina.berths.size + former_berths.size - 1
    })

    stays.get_or_insert(spell.booking, []).push(Stay { berth, nights: spell.nights })
  }

  bookings = marina.bookings.filter_map(booking => {
    carry_on(booking, stays.get(booking.reference) else [], today)
  })

  Marina { berths: marina.berths, bookings, today, former_berths }
}
