// The lemmas that plan.stet's claims need.
part of plan

proof fn stays_are_in_order(stays: [Stay], nights: Nights, later: Int) {
  require is_itinerary(stays, nights), 0 <= later < stays.size
  claim every earlier in 0..later { stays[earlier].nights.end <= stays[later].nights.start }

  if later > 0 { stays_are_in_order(stays, nights, later - 1) }
}

// Up to the end of the stay at `index`, there's one move for each stay before it.
proof fn moves_so_far(stays: [Stay], nights: Nights, index: Int) {
  require is_itinerary(stays, nights), 0 <= index < stays.size
  claim range_list(nights.start, stays[index].nights.end).count(night => moves_on(stays, night))
    == index

  prove every later in 0..stays.size {
    every earlier in 0..later { stays[earlier].nights.end <= stays[later].nights.start }
  } by {
    stays_are_in_order(stays, nights, later)
  }

  Nights { start, end } = stays[index].nights
  prove every night in start + 1..end { not moves_on(stays, night) }
  prove moves_on(stays, start) == (index > 0)
  prove range_list(start + 1, end).count(night => moves_on(stays, night)) == 0
  range_list_join(nights.start, start + 1, end)
  if index > 0 { moves_so_far(stays, nights, index - 1) }
}

proof fn moves_between_stays(outcome: Outcome, booking: Booking) {
  require if outcome is :placed(stays) { is_itinerary(stays, booking.nights) }
  claim nights_with_a_move(outcome, booking) == max(outcome.stays().size - 1, 0)

  if outcome is :placed(stays) { moves_so_far(stays, booking.nights, stays.size - 1) }
}
