// Decides which bookings to accept: first come, first served. A boat can move between any two
// nights, so there's room for a booking exactly when each of its periods, taken alone, has a berth
// for it and for every booking accepted before it. That's a bipartite matching.
import bitset { BitSet }
import ./marina { Berth, Marina, Nights }
import ./plan { Refusal }
import ./timeline { Timeline }

// One way to berth the accepted bookings in one period. It only shows that there's room, and takes
// no account of moves.
type Seating { open: BitSet, occupants: List<Size?> }

// A booking takes a berth, from whoever has it.
data Shift { booking: Size, berth: Size }

fn berths_where(berths: [Berth], is_wanted: fn(Berth) -> Bool) -> BitSet {
  var found = BitSet.new()
  for index, berth in berths {
    if is_wanted(berth) { found.add(index) }
  }

  found
}

// Searches breadth first for a chain of boats that can each give way to the one before, and ends at
// an empty berth. `fitting` has the berths that each booking fits.
fn Seating.make_room(self, newcomer: Size, fitting: [BitSet]) -> List<Shift>? {
  // Each step is a shift, and the position of the step that displaced its booking.
  var steps = List<(Shift, Size?)>(), unseen = copy @open
  var displaced: List<(Size, Size?)> = [(newcomer, none)]
  var next = 0
  while displaced.get(next) is some((booking, cause)) {
    next += 1
    var choices = copy unseen
    choices.retain_all(fitting[booking])
    unseen.remove_all(choices)
    for berth in choices.iter() {
      steps.push((Shift { booking, berth }, cause))
      occupant = @occupants[berth] else return chain_to_last(steps)
      displaced.push((occupant, steps.size - 1))
    }
  }

  none
}

fn chain_to_last(steps: [(Shift, Size?)]) -> List<Shift> {
  var chain = List<Shift>(), position: Size? = steps.size - 1
  while position is some(at) {
    chain.push(steps[at].0)
    position = steps[at].1
  }

  chain
}

// Adds nights to a list that's in order, and joins them to the last if they follow on from it.
fn add_nights(edit list: List<Nights>, nights: Nights) {
  if edit list.last() is some(last) and last.end == nights.start {
    last.end = nights.end
  } else {
    list.push(nights)
  }
}

// Gives the booking a berth in each of its periods, or in none of them and says why.
fn seat(
  booking: Size,
  stay: Nights,
  fitting: [BitSet],
  timeline: Timeline,
  edit seatings: [Seating],
) -> Refusal? {
  if fitting[booking].is_empty() { return :too_big }

  span = timeline.span(stay)
  var closed = List<Nights>(), full = List<Nights>(), chains = List<(Size, List<Shift>)>()
  for period in span.start..span.end {
    if not seatings[period].open.has_any(fitting[booking]) {
      add_nights(edit closed, timeline.nights(period))
    } else if seatings[period].make_room(booking, fitting) is some(chain) {
      chains.push((period, chain))
    } else {
      add_nights(edit full, timeline.nights(period))
    }
  }

  if not closed.is_empty() or not full.is_empty() { return :no_room(closed, full) }

  for (period, chain) in chains {
    for shift in chain { seatings[period].occupants[shift.berth] = shift.booking }
  }

  none
}

// Returns why each booking is refused, or none if it's accepted.
pub fn refusals(marina: Marina, timeline: Timeline) -> List<Refusal?> {
  fitting = marina.bookings.map(booking => {
    berths_where(marina.berths, berth => booking.dimensions.fits_in(berth.limits))
  })

  var seatings = List.filled_by(timeline.period_count(), period => Seating {
    open: berths_where(marina.berths, berth => berth.is_open(timeline.nights(period))),
    occupants: List<Size?>.filled(marina.berths.size, none),
  })

  var answers = List<Refusal?>()
  for index, booking in marina.bookings {
    answers.push(seat(index, booking.nights, fitting, timeline, edit seatings))
  }

  answers
}
