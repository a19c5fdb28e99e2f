// Short ways to write a marina, its files and its plan in a test. Nights are numbered from 0.
import random
import ./marina { Berth, Booking, Dimensions, Holder, Marina, Measure, Nights, Stay }
import ./plan { Outcome }

// The first line of each kind of file.
pub const berths_header = "berth,length,beam,draft,holder\n"
pub const absences_header = "berth,leaves,returns\n"
pub const bookings_header = "booking,boat,arrives,departs,length,beam,draft\n"
pub const plan_header = "booking,berth,from,to\n"

// More than any search in the tests needs.
pub const ample_work = 1_000_000_000_000

pub fn dimensions(length: Measure, beam: Measure = 3, draft: Measure = 2) -> Dimensions {
  Dimensions { length, beam, draft }
}

pub fn nights(start: Int, end: Int) -> Nights { Nights { start, end } }

pub fn stay(berth: Size, start: Int, end: Int) -> Stay {
  Stay { berth, nights: nights(start, end) }
}

// Each stay is a berth, a start and an end.
pub fn placed(stays: [(Int, Int, Int)]) -> Outcome {
  :placed(stays.map(((berth, start, end)) => stay(berth, start, end)))
}

pub fn visitor_berth(limits: Dimensions) -> Berth { Berth { name: "berth", limits } }

pub fn held_berth(limits: Dimensions, absences: [Nights]) -> Berth {
  var holder = Holder("holder")
  for absence in absences {
    if not holder.declare(absence) { panic("the absences are apart") }
  }

  Berth { name: "berth", limits, holder }
}

pub fn booking(size: Dimensions, start: Int, end: Int) -> Booking {
  Booking { reference: "booking", boat: "boat", nights: nights(start, end), dimensions: size }
}

// The booking as it's left by a previous plan that had its first nights in berth 0.
pub fn promised(wanted: Booking, count: Size) -> Booking {
  promised_only(wanted, wanted.nights.start, wanted.nights.start + count)
}

// The same, for any of its nights and any berth.
pub fn promised_only(wanted: Booking, start: Int, end: Int, berth: Size = 0) -> Booking {
  Booking { ..wanted, promised: nights(start, end), previous: [stay(berth, start, end)] }
}

pub fn in_port(wanted: Booking, last_berth: Size) -> Booking {
  Booking { ..wanted, due_since: wanted.nights.start - 1, last_berth }
}

pub const last_night = 8

// A marina that's small enough for the model, and crowded enough to need moves and refusals.
pub fn small_marina(seed: u32) -> Marina {
  var rng = random.new(seed), marina = Marina { berths: [], bookings: [] }
  for _ in 0..rng.between(2, 5) {
    limits = random_dimensions(edit rng, 2, 4)
    marina.berths.push(
      if rng.chance(0.5) {
        visitor_berth(limits)
      } else {
        held_berth(limits, random_absences(edit rng, last_night))
      }
    )
  }

  for _ in 0..rng.between(3, 16) {
    start = rng.between(0, last_night)
    end = min(start + rng.between(1, 5), last_night + 1)
    marina.bookings.push(booking(random_dimensions(edit rng, 1, 3), start, end))
  }

  marina
}

// An overbooked season of 30 to 60 nights, at a marina of 6 to 10 berths in rows of identical ones.
// A row is for visitors, or its holders go away together, or all but one of it is for visitors.
pub fn marina_in_rows(seed: u32) -> Marina {
  var rng = random.new(seed), marina = Marina { berths: [], bookings: [] }
  (berth_count, night_count) = (rng.between(6, 10), rng.between(30, 60))
  while marina.berths.size < berth_count {
    limits = random_dimensions(edit rng, 2, 4)
    held = held_berth(limits, random_absences(edit rng, night_count - 1))
    kind = rng.below(3)
    for place in 0..min(rng.between(2, 5), berth_count - marina.berths.size) {
      is_held = kind == 1 or (kind == 2 and place == 0)
      marina.berths.push(if is_held { held } else { visitor_berth(limits) })
    }
  }

  rng.shuffle(edit marina.berths)
  for _ in 0..berth_count * night_count / 3 {
    start = rng.below(night_count)
    end = min(start + rng.between(1, 10), night_count)
    marina.bookings.push(booking(random_dimensions(edit rng, 1, 3), start, end))
  }

  marina
}

fn random_dimensions(edit rng: random.Rng, low: Int, high: Int) -> Dimensions {
  sizes = List.filled_by(3, _ => Measure.units(1000 * rng.between(low, high)))
  dimensions(sizes[0], sizes[1], sizes[2])
}

fn random_absences(edit rng: random.Rng, last: Int) -> List<Nights> {
  var absences = List<Nights>(), start = rng.between(-1, 3)
  while start <= last {
    end = start + rng.between(1, 6)
    absences.push(nights(start, end))
    start = end + rng.between(1, 2)
  }

  absences
}
