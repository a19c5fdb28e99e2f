import ./examples {
  booking, dimensions, held_berth, last_night, nights, small_marina, stay, visitor_berth,
}
import ./marina { Booking, Marina }
import ./planner
import ./replan_model { careless_replan }

const size = dimensions(10)

fn plan_for(berths: List<Berth>, bookings: List<Booking>) -> Plan {
  planner.solve(Marina { berths, bookings }, 0).plan
}

fn vacancy(berth: Size, leave_by: Night?) -> Vacancy { Vacancy { berth, leave_by } }

test "a berth is free from the day that one visitor leaves until the day that the next arrives" {
  plan = plan_for([visitor_berth(size)], [booking(size, 5, 6), booking(size, 1, 3)])
  expect on_night(plan, 0) == [vacancy(0, 1)]
  expect on_night(plan, each(1, 2, 5)).is_empty()
  expect on_night(plan, each(3, 4)) == [vacancy(0, 5)]
  expect on_night(plan, 6) == [vacancy(0, none)]
}

test "a holder's berth is free only while they're away, and until that return" {
  plan = plan_for([held_berth(size, []), held_berth(size, [nights(4, 6), nights(1, 3)])], [])
  expect on_night(plan, each(0, 3, 6)).is_empty()
  expect on_night(plan, each(1, 2)) == [vacancy(1, 3)]
  expect on_night(plan, each(4, 5)) == [vacancy(1, 6)]
}

test "a lent berth is left for its holder or its next visitor, whoever comes first" {
  plan = plan_for([held_berth(size, [nights(1, 3), nights(4, 9)])], [booking(size, 6, 7)])
  expect on_night(plan, 1) == [vacancy(0, 3)]
  expect on_night(plan, 4) == [vacancy(0, 6)]
  expect on_night(plan, 7) == [vacancy(0, 9)]
}

test "a move frees one berth that night, and needs the other" {
  plan = plan_for(
    [visitor_berth(dimensions(20)), visitor_berth(dimensions(10, beam: 6))],
    [booking(size, 0, 4), booking(dimensions(10, beam: 6), 0, 1), booking(dimensions(20), 3, 4)],
  )

  var outcomes = plan.outcomes
  outcomes[0] = :placed([stay(0, 0, 2), stay(1, 2, 4)])
  moved = Plan.checked(plan.marina, outcomes) else panic("both berths are empty for the move")
  expect on_night(moved, 1) == [vacancy(1, 2)]
  expect on_night(moved, 2) == [vacancy(0, 3)]
}

// Whether the plan still passes its check with the smallest of boats added to it.
fn has_room(plan: Plan, berth: Size, start: Int, end: Int) -> Bool {
  var marina = plan.marina, outcomes = plan.outcomes
  marina.bookings.push(booking(dimensions(1, 1, 1), start, end))
  outcomes.push(:placed([stay(berth, start, end)]))
  Plan.checked(marina, outcomes) is not none
}

test "offers just the stays that could be added to the plan" (seed: u32, is_fresh: Bool) {
  answer = if is_fresh {
    planner.solve(small_marina(seed), 0)
  } else {
    careless_replan(seed).solve(0)
  }

  plan = answer.plan
  horizon = 2 * last_night  // Every stay and absence is over by then.
  for night in (plan.marina.today else -2)..horizon {
    var expected = List<Vacancy>()
    for berth in 0..plan.marina.berths.size {
      var leaves = night
      while leaves < horizon and has_room(plan, berth, night, leaves + 1) { leaves += 1 }
      if leaves > night {
        expected.push(vacancy(berth, if leaves < horizon { leaves } else { none }))
      }
    }

    expect on_night(plan, night) == expected
  }
}
