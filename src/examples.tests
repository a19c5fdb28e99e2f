// Short ways to write a marina in a test. Nights are numbered from 0.
import ./marina { Berth, Booking, Dimensions, Holder, Measure, Nights }

pub fn dimensions(length: Measure, beam: Measure = 3, draft: Measure = 2) -> Dimensions {
  Dimensions { length, beam, draft }
}

pub fn nights(start: Int, end: Int) -> Nights { Nights { start, end } }

pub fn visitor_berth(limits: Dimensions) -> Berth { Berth { name: "berth", limits } }

pub fn held_berth(limits: Dimensions, absences: [Nights]) -> Berth {
  var holder = Holder("holder")
  for absence in absences {
    if not holder.declare(absence) { panic("the absences are apart") }
  }

  Berth { name: "berth", limits, holder }
}

pub fn booking(size: Dimensions, start: Int, end: Int) -> Booking {
  Booking { reference: "booking", boat: "boat", nights: nights(start, end), dimensions: size }
}
