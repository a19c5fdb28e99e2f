// Berths and bookings, and the two rules about where a visitor may lie: the boat has to fit, and
// the berth has to be open to visitors.
import time

// A night goes by the date of its evening.
pub type Night = time.DayNumber

// The nights from `start` up to `end`, which is the day of leaving and isn't one of them.
pub data Nights { start: Night, end: Night } where start < end

pub fn Nights.between(first_day: time.Date, last_day: time.Date) -> Nights {
  Nights { start: first_day.day_number(), end: last_day.day_number() }
}

pub fn Nights.has(self, night: Int) -> Bool { @start <= night < @end }

pub fn Nights.count(self) -> Int { @end - @start }

pub fn Nights.overlaps(self, other: Nights) -> Bool { @start < other.end and other.start < @end }

pub fn Nights.includes(self, other: Nights) -> Bool { @start <= other.start and other.end <= @end }

// Whether there's at least one night between the two.
pub fn Nights.is_apart_from(self, other: Nights) -> Bool {
  @end < other.start or other.end < @start
}

// In any unit, as long as berths and boats use the same one.
pub type Measure = Decimal(3) where it > 0, "has to be more than 0"

pub data Dimensions { length: Measure, beam: Measure, draft: Measure }

pub fn Dimensions.fits_in(self, limits: Dimensions) -> Bool {
  @length <= limits.length and @beam <= limits.beam and @draft <= limits.draft
}

// An absence starts on the day that the holder leaves, and ends on the day that they return.
pub type Holder { pub readonly name: Text, pub readonly absences: List<Nights> }
  // No absence covers the return from another.
  claim every one in @absences {
    every other in @absences { not other.has(one.end) }
  }

pub fn Holder.new(take name: Text) -> Holder { Holder { name, absences: [] } }

// Returns false, and changes nothing, if the absence overlaps or touches another.
pub fn Holder.declare(edit self, absence: Nights) -> Bool {
  claim result == (old @absences).all(other => other.is_apart_from(absence))
  claim @absences == if result { old @absences + [absence] } else { old @absences }

  if not @absences.all(other => other.is_apart_from(absence)) { return false }
  @absences.push(absence)
  true
}

// A berth with no holder is kept for visitors.
pub data Berth { name: Text, limits: Dimensions, holder: Holder? = none }

pub fn Berth.is_open(self, nights: Nights) -> Bool {
  holder = @holder else return true
  holder.absences.any(absence => absence.includes(nights))
}

// Some of a booking's nights, all in one berth.
pub data Stay { berth: Size, nights: Nights }

pub fn berth_during(stays: [Stay], night: Int) -> Size? {
  stays[try stays.find_where(stay => stay.nights.has(night))].berth
}

// The fields with defaults are only set when planning again, and `nights` is then from today on.
pub data Booking {
  reference: Text,
  boat: Text,
  nights: Nights,
  dimensions: Dimensions,
  due_since: Night? = none,   // its day of arrival, if that's before today
  last_berth: Size? = none,   // where it lay last night, if it's in port
  previous: List<Stay> = [],  // its stays in the previous plan that have any of its nights
  promised: Nights? = none,   // any nights before or after these are an extension
}

// The day in the bookings file, which may be before today, or before the plan has room.
pub fn Booking.requested_arrival(self) -> Night { @due_since else @nights.start }

// A stay is granted outwards from this night, so a boat that can't have it has none.
pub fn Booking.anchor(self) -> Night { @promised?.start else @nights.start }

pub fn Booking.is_new(self) -> Bool { @promised is none and @last_berth is none }

pub fn Booking.is_overdue(self) -> Bool { @is_new() and @due_since is not none }

// Room goes to nights in this order, and by the order of the bookings within each step.
pub type Step =
  | in_port     // promised nights of boats in port
  | promised    // other promised nights
  | unpromised  // extensions and new bookings

pub fn Booking.step_on(self, night: Night) -> Step {
  if not (@promised is some(promised) and promised.has(night)) {
    :unpromised
  } else if @last_berth is none {
    :promised
  } else {
    :in_port
  }
}

// The bookings are in order of priority. Other modules refer to berths and bookings by position.
pub data Marina {
  berths: List<Berth>,
  bookings: List<Booking>,
  today: Night? = none,  // when planning again
  // The names of berths that only the previous plan has. Their positions follow on from `berths`.
  former_berths: List<Text> = [],
}

pub fn Marina.berth_name(self, position: Size) -> Str {
  if @berths.get(position) is some(berth) {
    berth.name
  } else {
    @former_berths[position - @berths.size]
  }
}
