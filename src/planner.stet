// Makes the plan: decides which bookings to accept, and then where they lie.
import ./admission
import ./marina { Marina, Stay }
import ./plan { Outcome, Plan }
import ./puzzle { Route, split }
import ./search
import ./timeline { Timeline }

// No plan for the accepted bookings has fewer moves than `moves_needed`.
pub data Answer { plan: Plan, moves_needed: Int } where moves_needed <= plan.move_count()

pub fn Answer.is_proved_best(self) -> Bool { @plan.move_count() == @moves_needed }

fn stays_along(route: Route, first_period: Size, timeline: Timeline) -> List<Stay> {
  var stays = List<Stay>()
  for step, berth in route {
    nights = timeline.nights(first_period + step)
    if edit stays.last() is some(last) and last.berth == berth {
      last.nights.end = nights.end
    } else {
      stays.push(Stay { berth, nights })
    }
  }

  stays
}

pub fn solve(take marina: Marina, work: search.Work) -> Answer {
  // The plan is for the berths and bookings that were given.
  claim result.plan.marina == old marina

  timeline = Timeline(marina)
  var outcomes = List<Outcome>(), accepted = List<Size>()
  for index, refusal in admission.refusals(marina, timeline) {
    if refusal is some(reason) {
      outcomes.push(:refused(reason))
    } else {
      outcomes.push(:placed([]))
      accepted.push(index)
    }
  }

  puzzles = split(marina, timeline, accepted)
  progress = search.run(puzzles, work)
  for index, puzzle in puzzles {
    for boat, route in progress[index].routes {
      first_period = puzzle.first_period + puzzle.spans[boat].start
      outcomes[puzzle.bookings[boat]] = :placed(stays_along(route, first_period, timeline))
    }
  }

  plan = Plan.checked(marina, outcomes) else panic("the search keeps the marina's rules")
  Answer { plan, moves_needed: progress.sum(each => each.moves_needed) }
}
