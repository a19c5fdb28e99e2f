import random
import ./examples {
  ample_work, booking, dimensions, held_berth, in_port, marina_in_rows, nights, small_marina,
  visitor_berth,
}
import ./marina { Booking }
import ./model
import ./replan_model { careless_replan }
import ./row_model

const a_little_work = 1_000_000

test "a visitor moves out of a holder's berth for their return" {
  size = dimensions(10)
  marina = Marina {
    berths: [held_berth(size, [nights(0, 2)]), held_berth(size, [nights(2, 9)])],
    bookings: [booking(size, 0, 4)],
  }

  expect solve(marina, a_little_work).plan.outcomes
    == [:placed([Stay { berth: 0, nights: nights(0, 2) }, Stay { berth: 1, nights: nights(2, 4) }])]
}

test "a stay of thousands of years is planned like any other" {
  size = dimensions(10)
  marina = Marina { berths: [visitor_berth(size)], bookings: [booking(size, 0, 2_900_000)] }
  answer = solve(marina, a_little_work)
  expect answer.plan.outcomes == [:placed([Stay { berth: 0, nights: nights(0, 2_900_000) }])]
  expect answer.is_proved_best()
}

test "places just the bookings that were accepted" (seed: u32) {
  marina = small_marina(seed)
  verdicts = solve(marina, a_little_work).plan.outcomes.map(outcome => {
    if outcome is :refused(reason) { Verdict.refused(reason) } else { Verdict.accepted }
  })

  expect verdicts == admission.verdicts(marina, Timeline(marina))
}

test "finds a plan with no moves that's hidden in a full marina" {
  var rng = random.new(each(1, 2, 3)), marina = Marina { berths: [], bookings: [] }
  for limits in [
    dimensions(20),
    dimensions(15),
    dimensions(12),
    dimensions(12, beam: 4),
    dimensions(9),
  ] {
    for _ in 0..2 {
      marina.berths.push(visitor_berth(limits))
      var start = 0
      while start < 30 {
        end = min(start + rng.between(1, 6), 30)
        marina.bookings.push(
          booking(if rng.chance(0.5) { limits } else { dimensions(9) }, start, end)
        )
        start = end
      }
    }
  }

  rng.shuffle(edit marina.bookings)
  expect solve(marina, 0).plan.move_count() > 0

  plan = solve(marina, ample_work).plan
  expect plan.outcomes.all(outcome => outcome is :placed(_))
  expect plan.move_count() == 0
}

fn placed_bookings(plan: Plan) -> List<Booking> {
  var placed = List<Booking>()
  for index, outcome in plan.outcomes {
    last = outcome.stays().last() else continue
    granted = nights(outcome.stays()[0].nights.start, last.nights.end)
    placed.push(Booking { ..plan.marina.bookings[index], nights: granted })
  }

  placed
}

fn fewest_moves_by_model(plan: Plan) -> Int {
  model.fewest_moves(plan.marina.berths, placed_bookings(plan))
}

test "however early it's cut short, it never says that more moves are needed than are" (seed: u32) {
  answer = solve(small_marina(seed), each(0, 10_000, a_little_work))
  expect answer.moves_needed <= fewest_moves_by_model(answer.plan) <= answer.plan.move_count()
}

// The large boats leave the small one only the first berth on one night, and the second on another.
test "shows that a move is needed when only other boats force it" {
  marina = Marina {
    berths: [visitor_berth(dimensions(20)), visitor_berth(dimensions(10, beam: 6))],
    bookings: [
      booking(dimensions(9), 0, 4),
      booking(dimensions(20), 0, 1),
      booking(dimensions(10, beam: 6), 3, 4),
    ],
  }

  expect not solve(marina, 0).is_proved_best()

  answer = solve(marina, ample_work)
  expect answer.plan.move_count() == 1 and answer.is_proved_best()
}

test "given time, it finds the model's fewest moves and shows that they're needed" (seed: u32) {
  answer = solve(small_marina(seed), ample_work)
  expect answer.plan.move_count() == fewest_moves_by_model(answer.plan)
  expect answer.is_proved_best()
}

// Each boat fits just two of the berths. Whichever the two long stays take, one of the short ones
// finds both of its own taken. No prices show that, since half of each boat could lie in each
// berth.
test "shows that a move is needed when only branching can" {
  (a, b, c, d) =
    (dimensions(1, 4, 3), dimensions(3, 1, 4), dimensions(4, 3, 1), dimensions(2, 2, 2))
  marina = Marina {
    berths: [visitor_berth(a), visitor_berth(b), visitor_berth(c), visitor_berth(d)],
    bookings: [
      booking(dimensions(1, 1, 3), 0, 4),  // a or b
      booking(dimensions(2, 2, 1), 0, 4),  // c or d
      booking(dimensions(1, 3, 1), 0, 1),  // a or c
      booking(dimensions(1, 2, 2), 1, 2),  // a or d
      booking(dimensions(3, 1, 1), 2, 3),  // b or c
      booking(dimensions(2, 1, 2), 3, 4),  // b or d
    ],
  }

  answer = solve(marina, ample_work)
  expect answer.plan.move_count() == 1 and fewest_moves_by_model(answer.plan) == 1
  expect answer.is_proved_best()
}

test "a boat's two bookings back to back may get two berths, and that isn't a move" {
  size = dimensions(10)
  marina = Marina {
    berths: [held_berth(size, [nights(0, 2)]), held_berth(size, [nights(2, 4)])],
    bookings: [booking(size, 0, 2), booking(size, 2, 4)],
  }

  plan = solve(marina, a_little_work).plan
  expect plan.outcomes.all(outcome => outcome is :placed(_))
  expect plan.move_count() == 0
}

test "in rows of identical berths, finds the fewest moves, or a range that has them" (seed: u32) {
  set_time_limit(120s)
  marina = marina_in_rows(seed)
  answer = solve(marina, ample_work)
  fewest = row_model.fewest_moves(marina.berths, placed_bookings(answer.plan))
  expect answer.plan.move_count() == fewest and answer.is_proved_best()

  for work in [0, 10_000, a_little_work, 30 * a_little_work] {
    hurried = solve(marina, work)
    expect hurried.moves_needed <= fewest <= hurried.plan.move_count()
  }
}

test "whatever the previous plan says, the new one passes the check with the model's nights" (
  seed: u32,
) {
  replan = careless_replan(seed)
  plan = replan.solve(0).plan
  expect plan.outcomes.map(outcome => outcome.stays().sum(stay => stay.nights.count()))
    == replan.shares().map(share => Int(share.granted.size))
}

test "with boats in port, finds the fewest moves, or a range that has them" (seed: u32) {
  replan = careless_replan(seed)
  answer = replan.solve(ample_work)
  fewest = fewest_moves_by_model(answer.plan)
  expect answer.plan.move_count() == fewest and answer.is_proved_best()

  for work in [0, 10_000, a_little_work] {
    hurried = replan.solve(work)
    expect hurried.moves_needed <= fewest <= hurried.plan.move_count()
  }
}

test "of two boats that shared a berth last night, one has to move, even to an identical berth" {
  size = dimensions(10)
  boat = in_port(booking(size, 0, 2), 1)
  marina = Marina { berths: List.filled(3, visitor_berth(size)), bookings: [boat, boat] }
  answer = solve(marina, ample_work)
  expect answer.plan.move_count() == 1 and answer.is_proved_best()
}
