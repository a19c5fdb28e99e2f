// Shows that no moving of boats would make room for a booking. If every berth that it could use has
// an earlier booking in it, and so has every berth that those could use, and so on, then all those
// boats have one berth too few, however they're arranged.
part of reasons

// One period of a plan, as it looks to the bookings at one step of the order. The check tests what
// it reads from `step`, `nights` and `occupants`, so a mistake in them could make it reject a true
// reason, but not pass a false one.
data Crowd {
  step: Step,
  nights: Nights,
  occupants: List<Size?>,  // for each berth, the booking that has it on the first night
  spare: List<Size>,       // the open berths that haven't been shown to be needed
}

spec fn fits_none(boat: Int, spare: [Size], draft: Draft) -> Bool {
  booking = draft.marina.bookings.get(boat) else return false
  every position in spare {
    draft.marina.berths.get(position) is some(berth) and not fits(booking, berth)
  }
}

// The boat has a berth on all of the nights, and has this one on the first.
spec fn is_occupant(boat: Int, berth: Int, nights: Nights, draft: Draft) -> Bool {
  draft.marina.bookings.get(boat) is not none
    and draft.outcomes.get(boat) is some(outcome)
    and outcome.nights() is some(granted)
    and granted.start <= nights.start
    and nights.end <= granted.end
    and berth_during(outcome.stays(), nights.start) == berth
}

// On all of the nights, the boat comes before the booking at `index` in this step.
spec fn is_ahead(boat: Int, index: Int, step: Step, nights: Nights, draft: Draft) -> Bool {
  booking = draft.marina.bookings.get(boat) else return false

  // Promised nights are unbroken, so no night in between comes later in the order than both ends.
  latest = max(rank(booking, nights.start), rank(booking, nights.end - 1))
  latest < Int(step) or (latest == Int(step) and boat < index)
}

// The berth is open, and isn't spare.
spec fn is_needed(position: Int, crowd: Crowd, berths: [Berth]) -> Bool {
  berths.get(position) is some(berth)
    and is_ever_open(berth, crowd.nights)
    and not crowd.spare.has(position)
}

// Each needed berth has a booking from before `index` in it, which fits no spare berth, or else is
// waiting to be looked at.
spec fn is_packed(crowd: Crowd, index: Int, waiting: [Size], draft: Draft) -> Bool {
  every berth in 0..draft.marina.berths.size {
    if is_needed(berth, crowd, draft.marina.berths) {
      crowd.occupants.get(berth) is some(some(boat))
        and is_ahead(boat, index, crowd.step, crowd.nights, draft)
        and is_occupant(boat, berth, crowd.nights, draft)
        and (waiting.has(boat) or fits_none(boat, crowd.spare, draft))
    }
  }
}

fn Crowd.new(step: Step, nights: Nights, berths: [Berth]) -> Crowd {
  claim every berth in 0..berths.size { not is_needed(berth, result, berths) }

  var spare = List<Size>()
  for position, berth in berths {
    if is_ever_open(berth, nights) { spare.push(position) }
  }

  Crowd { step, nights, occupants: List<Size?>.filled(berths.size, none), spare }
}

// One for each step and period, in that order.
fn crowds_of(draft: Draft) -> List<Crowd> {
  claim every crowd in result { is_packed(crowd, 0, [], draft) }

  timeline = Timeline(draft.marina)
  var crowds = List<Crowd>()
  for step in Step.all { crowds.append(crowds_at(step, timeline, draft)) }
  crowds
}

fn crowds_at(step: Step, timeline: Timeline, draft: Draft) -> List<Crowd> {
  claim every crowd in result { is_packed(crowd, 0, [], draft) }

  var crowds = List<Crowd>()
  for period in 0..timeline.period_count() {
    crowds.push(Crowd(step, timeline.nights(period), draft.marina.berths))
  }

  for boat, outcome in draft.outcomes {
    for stay in outcome.stays() {
      var period = crowds.partition_point(crowd => crowd.nights.start < stay.nights.start)
      while period < crowds.size and crowds[period].nights.start < stay.nights.end {
        crowds[period].occupants[stay.berth] = boat
        period += 1
      }
    }
  }

  crowds
}

// Whether earlier bookings need every berth that the one at `index` fits. A berth that's needed by
// the bookings before one refusal is needed for all later ones too, so each is followed just once.
fn Crowd.shuts_out(edit self, index: Size, draft: Draft) -> Bool {
  proved require is_packed(self, index, [], draft)
  claim @step == old @step and @nights == old @nights
  claim if result {
    is_packed(self, index, [], draft) and fits_none(index, @spare, draft)
  }

  var waiting: List<Size> = [index]
  while not waiting.is_empty() {
    invariant is_packed(self, index, waiting, draft)
    invariant waiting.has(index) or fits_none(index, @spare, draft)

    spec was_waiting = waiting
    boat = waiting.pop() else panic("there's a boat waiting")
    size = draft.marina.bookings[boat].dimensions
    var left = List<Size>()
    for at, berth in @spare {
      invariant every other in was_waiting { other == boat or waiting.has(other) }
      invariant fits_none(boat, left, draft)
      invariant every other in left { @spare.has(other) }
      invariant every other in @spare[..at] {
        left.has(other)
          or (@occupants.get(other) is some(some(occupant))
            and is_ahead(occupant, index, @step, @nights, draft)
            and waiting.has(occupant)
            and is_occupant(occupant, other, @nights, draft))
      }

      if not size.fits_in(draft.marina.berths[berth].limits) {
        left.push(berth)
        continue
      }

      occupant = @occupants[berth] else return false
      booking = draft.marina.bookings[occupant]
      outcome = draft.outcomes[occupant]
      latest = max(Int(booking.step_on(@nights.start)), Int(booking.step_on(@nights.end - 1)))
      if (latest, occupant) >= (Int(@step), index) { return false }
      granted = outcome.nights() else return false
      if not granted.includes(@nights) { return false }
      if berth_during(outcome.stays(), @nights.start) != berth { return false }
      waiting.push(occupant)
    }

    @spare = left
  }

  true
}
