// Cuts the calendar into periods in which no boat or holder comes or goes, and no stay in the
// previous plan begins or ends. All the nights of a period are alike, and a move inside one could
// be put off to its end or dropped, so the planner works in periods. A stay of years then costs it
// no more than a stay of one night.
import ./marina { Marina, Night, Nights }

pub type Timeline { cuts: List<Night> }

// The periods from `start` up to `end`, by number.
pub data Span { start: Size, end: Size } where start < end

pub fn Span.size(self) -> Size { @end - @start }

pub fn Timeline.new(marina: Marina) -> Timeline {
  var cuts = List<Night>()
  for booking in marina.bookings {
    cuts.extend([booking.nights.start, booking.nights.end])
    for stay in booking.previous { cuts.extend([stay.nights.start, stay.nights.end]) }
  }

  for berth in marina.berths {
    holder = berth.holder else continue
    for absence in holder.absences { cuts.extend([absence.start, absence.end]) }
  }

  cuts.sort()
  cuts.dedup()
  Timeline { cuts }
}

pub fn Timeline.period_count(self) -> Size {
  if @cuts.is_empty() { 0 } else { @cuts.size - 1 }
}

pub fn Timeline.nights(self, period: Size) -> Nights {
  Nights { start: @cuts[period], end: @cuts[period + 1] }
}

// The nights have to be whole periods, as those of the marina's bookings are.
pub fn Timeline.span(self, nights: Nights) -> Span {
  Span {
    start: @cuts.partition_point(cut => cut < nights.start),
    end: @cuts.partition_point(cut => cut < nights.end),
  }
}
