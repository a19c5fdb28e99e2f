// Makes the plan: decides which bookings to accept, and then where they lie.
import ./admission { Verdict }
import ./marina { Marina, Stay }
import ./plan { Outcome, Plan }
import ./puzzle { Route, split }
import ./search
import ./timeline { Timeline }

// No plan for the accepted bookings has fewer moves than `moves_needed`.
pub data Answer { plan: Plan, moves_needed: Int } where moves_needed <= plan.move_count()

pub fn Answer.is_proved_best(self) -> Bool { @plan.move_count() == @moves_needed }

fn stays_along(route: Route, first_period: Size, timeline: Timeline) -> List<Stay> {
  var stays = List<Stay>()
  for step, berth in route {
    nights = timeline.nights(first_period + step)
    if edit stays.last() is some(last) and last.berth == berth {
      last.nights.end = nights.end
    } else {
      stays.push(Stay { berth, nights })
    }
  }

  stays
}

fn outcome_of(stays: [Stay], verdict: Verdict) -> Outcome {
  match verdict {
    :accepted => :placed(stays)
    :cut_short(_, before, after) => :cut_short(stays, before, after)
    :refused(refusal) => :refused(refusal)
  }
}

pub fn solve(take marina: Marina, work: search.Work) -> Answer {
  // The plan is for the berths and bookings that were given.
  claim result.plan.marina == old marina

  timeline = Timeline(marina)
  verdicts = admission.verdicts(marina, timeline)
  puzzles = split(marina, timeline, admission.grants(marina, verdicts))
  progress = search.run(puzzles, work)
  var stays = List.filled(verdicts.size, List<Stay>())
  for index, puzzle in puzzles {
    for boat, route in progress[index].routes {
      first_period = puzzle.first_period + puzzle.spans[boat].start
      stays[puzzle.bookings[boat]] = stays_along(route, first_period, timeline)
    }
  }

  outcomes = List.filled_by(verdicts.size, index => outcome_of(stays[index], verdicts[index]))
  plan = Plan.checked(marina, outcomes) else panic("the search keeps the marina's rules")
  Answer { plan, moves_needed: progress.sum(each => each.moves_needed) }
}
