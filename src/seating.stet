// Matches boats to berths within one period. The caller numbers the boats.
import bitset { BitSet }
import ./marina { Berth, Booking, Nights }

pub type Seating { pub readonly open: BitSet, pub readonly occupants: List<Size?> }

// A boat takes a berth, from whoever has it.
pub data Shift { boat: Size, berth: Size }

pub fn fitting_berths(berths: [Berth], booking: Booking) -> BitSet {
  berths_where(berths, berth => booking.dimensions.fits_in(berth.limits))
}

pub fn open_berths(berths: [Berth], nights: Nights) -> BitSet {
  berths_where(berths, berth => berth.is_open(nights))
}

fn berths_where(berths: [Berth], is_wanted: fn(Berth) -> Bool) -> BitSet {
  var found = BitSet.new()
  for index, berth in berths {
    if is_wanted(berth) { found.add(index) }
  }

  found
}

pub fn Seating.new(berth_count: Size, take open: BitSet) -> Seating {
  Seating { open, occupants: List<Size?>.filled(berth_count, none) }
}

pub fn Seating.apply(edit self, chain: [Shift]) {
  for shift in chain { @occupants[shift.berth] = shift.boat }
}

// Gives the boat the berth, if there's one and it's open, empty and large enough.
pub fn Seating.offer(edit self, boat: Size, wanted: Size?, fitting: [BitSet]) -> Bool {
  berth = wanted else return false
  is_usable = @open.has(berth) and fitting[boat].has(berth) and @occupants[berth] is none
  if is_usable { @occupants[berth] = boat }
  is_usable
}

// Searches breadth first for a chain of boats that can each give way to the one before, and ends at
// an empty berth. `fitting` has the berths that each boat fits.
pub fn Seating.make_room(self, newcomer: Size, fitting: [BitSet]) -> List<Shift>? {
  // Each step is a shift, and the position of the step that displaced its boat.
  var steps = List<(Shift, Size?)>(), unseen = copy @open
  var displaced: List<(Size, Size?)> = [(newcomer, none)]
  var next = 0
  while displaced.get(next) is some((boat, cause)) {
    next += 1
    var choices = copy unseen
    choices.retain_all(fitting[boat])
    unseen.remove_all(choices)
    for berth in choices.iter() {
      steps.push((Shift { boat, berth }, cause))
      occupant = @occupants[berth] else return chain_to_last(steps)
      displaced.push((occupant, steps.size - 1))
    }
  }

  none
}

fn chain_to_last(steps: [(Shift, Size?)]) -> List<Shift> {
  var chain = List<Shift>(), position: Size? = steps.size - 1
  while position is some(at) {
    chain.push(steps[at].0)
    position = steps[at].1
  }

  chain
}
