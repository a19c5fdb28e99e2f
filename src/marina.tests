const limits = Dimensions { length: 10, beam: 3.5, draft: 2 }

test "a boat fits up to the limit in each dimension, and no further" {
  expect limits.fits_in(limits)
  expect not Dimensions { ..limits, length: 10.001 }.fits_in(limits)
  expect not Dimensions { ..limits, beam: 3.501 }.fits_in(limits)
  expect not Dimensions { ..limits, draft: 2.001 }.fits_in(limits)
}

test "a holder's berth is open from the night that they leave to the night before they return" {
  var holder = Holder("Ada")
  expect holder.declare(Nights { start: 10, end: 13 })

  berth = Berth { name: "P1", limits, holder }
  night = each(8..16)
  expect berth.is_open(Nights { start: night, end: night + 1 }) == [10, 11, 12].has(night)
  expect not berth.is_open(Nights { start: 10, end: 14 })
}

test "a berth is always open if it has no holder, and never if they aren't away" (nights: Nights) {
  expect Berth { name: "V1", limits }.is_open(nights)
  expect not Berth { name: "P1", limits, holder: Holder("Ada") }.is_open(nights)
}

test "absences can't overlap or touch" {
  var holder = Holder("Ada")
  expect holder.declare(Nights { start: 10, end: 13 })
  expect not holder.declare(Nights { start: 11, end: 12 })
  expect not holder.declare(Nights { start: 13, end: 15 })
  expect not holder.declare(Nights { start: 8, end: 10 })
  expect holder.declare(Nights { start: 14, end: 15 })
  expect holder.declare(Nights { start: 8, end: 9 })
}
