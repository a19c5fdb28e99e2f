// Short ways to write a marina in a test. Nights are numbered from 0.
import random
import ./marina { Berth, Booking, Dimensions, Holder, Marina, Measure, Nights }

pub fn dimensions(length: Measure, beam: Measure = 3, draft: Measure = 2) -> Dimensions {
  Dimensions { length, beam, draft }
}

pub fn nights(start: Int, end: Int) -> Nights { Nights { start, end } }

pub fn visitor_berth(limits: Dimensions) -> Berth { Berth { name: "berth", limits } }

pub fn held_berth(limits: Dimensions, absences: [Nights]) -> Berth {
  var holder = Holder("holder")
  for absence in absences {
    if not holder.declare(absence) { panic("the absences are apart") }
  }

  Berth { name: "berth", limits, holder }
}

pub fn booking(size: Dimensions, start: Int, end: Int) -> Booking {
  Booking { reference: "booking", boat: "boat", nights: nights(start, end), dimensions: size }
}

pub const last_night = 8

// A marina that's small enough for the model, and crowded enough to need moves and refusals.
pub fn small_marina(seed: u32) -> Marina {
  var rng = random.new(seed), marina = Marina { berths: [], bookings: [] }
  for _ in 0..rng.between(2, 5) {
    limits = random_dimensions(edit rng, 2, 4)
    marina.berths.push(
      if rng.chance(0.5) {
        visitor_berth(limits)
      } else {
        held_berth(limits, random_absences(edit rng))
      }
    )
  }

  for _ in 0..rng.between(3, 16) {
    start = rng.between(0, last_night)
    end = min(start + rng.between(1, 5), last_night + 1)
    marina.bookings.push(booking(random_dimensions(edit rng, 1, 3), start, end))
  }

  marina
}

fn random_dimensions(edit rng: random.Rng, low: Int, high: Int) -> Dimensions {
  sizes = List.filled_by(3, _ => Measure.units(1000 * rng.between(low, high)))
  dimensions(sizes[0], sizes[1], sizes[2])
}

fn random_absences(edit rng: random.Rng) -> List<Nights> {
  var absences = List<Nights>(), start = rng.between(-1, 3)
  while start <= last_night {
    end = start + rng.between(1, 6)
    absences.push(nights(start, end))
    start = end + rng.between(1, 2)
  }

  absences
}
