// The lemmas that reasons.stet's claims need.
part of reasons

// An arrangement would put the boats from the needed berths back in needed berths, and so fill them
// all. The newcomer can only go in one of those too.
proof fn leaves_one_over(crowd: Crowd, index: Size, night: Int, berth_of: [Size], draft: Draft) {
  require is_packed(crowd, index, [], draft), fits_none(index, crowd.spare, draft)
  require crowd.nights.start <= night < crowd.nights.end, index < draft.marina.bookings.size
  require Int(crowd.step) <= rank(draft.marina.bookings[index], night)
  claim not is_arrangement(berth_of, index, night, draft)

  if is_arrangement(berth_of, index, night, draft) {
    needed = range_list(0, draft.marina.berths.size)
      .filter(berth => is_needed(berth, crowd, draft.marina.berths))
    prove every berth in needed {
      occupant_of(berth, crowd) != index
        and wants_berth(occupant_of(berth, crowd), index, night, draft)
        and fits_none(occupant_of(berth, crowd), crowd.spare, draft)
        and is_occupant(occupant_of(berth, crowd), berth, crowd.nights, draft)
    }

    prove every berth in 0..draft.marina.berths.size {
      if is_needed(berth, crowd, draft.marina.berths) { needed.has(berth) }
    }

    prove every boat in 0..berth_of.size {
      if wants_berth(boat, index, night, draft) and fits_none(boat, crowd.spare, draft) {
        is_needed(berth_of[boat], crowd, draft.marina.berths) and needed.has(berth_of[boat])
      }
    }

    pigeonhole(needed, berth => berth_in(berth_of, occupant_of(berth, crowd)), needed)
  }
}

spec fn occupant_of(berth: Int, crowd: Crowd) -> Int {
  if crowd.occupants.get(berth) is some(some(boat)) { boat } else { -1 }
}

spec fn berth_in(berth_of: [Size], boat: Int) -> Int {
  if berth_of.get(boat) is some(berth) { berth } else { -1 }
}
