// The berths that a passing boat could have, without any change to the plan.
import ./marina { Berth, Night, Stay }
import ./plan { Plan }

// `leave_by` is none if the berth is never needed again.
pub data Vacancy { berth: Size, leave_by: Night? }

spec fn has_visitor(plan: Plan, berth: Int, night: Int) -> Bool {
  any outcome in plan.outcomes {
    any stay in outcome.stays() {
      stay.berth == berth and stay.nights.start <= night < stay.nights.end
    }
  }
}

// The berth has a holder who hasn't said that they're away, or who returns that day.
spec fn is_kept(berth: Berth, night: Int) -> Bool {
  holder = berth.holder else return false
  (every absence in holder.absences { not (absence.start <= night < absence.end) })
    or any absence in holder.absences { night == absence.end }
}

spec fn is_free(plan: Plan, position: Int, night: Int) -> Bool {
  berth = plan.marina.berths.get(position) else return false
  not has_visitor(plan, position, night) and not is_kept(berth, night)
}

spec fn is_before(night: Int, limit: Night?) -> Bool {
  day = limit else return true
  night < day
}

// The first night, from this one on, on which the berth is kept for a holder.
fn next_kept(berth: Berth, night: Night) -> Night? {
  claim if result is some(day) { night <= day and is_kept(berth, day) }
  claim every later: Int {
    if night <= later and is_before(later, result) { not is_kept(berth, later) }
  }

  holder = try berth.holder
  absence = holder.absences.first_where(each => each.has(night)) else return night
  absence.end
}

// Each berth is really needed on its day, and isn't kept for a holder any sooner.
spec fn are_needed_by(needed: [Night?], plan: Plan, night: Int) -> Bool {
  needed.size == plan.marina.berths.size and every berth, next in needed {
    (if next is some(day) { night <= day and not is_free(plan, berth, day) } else { true })
      and every later: Int {
        if night <= later and is_before(later, next) {
          not is_kept(plan.marina.berths[berth], later)
        }
      }
  }
}

// The stay is over by this night, or its berth is needed in time for it.
spec fn allows_for(needed: [Night?], stay: Stay, night: Int) -> Bool {
  stay.nights.end <= night
    or (needed.get(stay.berth) is some(some(day)) and day <= max(stay.nights.start, night))
}

// For each berth, the first night from this one on when a visitor or its holder needs it.
fn next_needed(plan: Plan, night: Night) -> List<Night?> {
  claim result.size == plan.marina.berths.size
  claim every berth, next in result {
    if next is some(day) { night <= day and not is_free(plan, berth, day) }
  }

  claim every berth, next in result {
    every later: Int {
      if night <= later and is_before(later, next) { is_free(plan, berth, later) }
    }
  }

  var needed = plan.marina.berths.map(berth => next_kept(berth, night))
  for index, outcome in plan.outcomes {
    invariant are_needed_by(needed, plan, night)
    invariant every earlier in 0..index {
      every stay in plan.outcomes[earlier].stays() { allows_for(needed, stay, night) }
    }

    for stay in outcome.stays() {
      if stay.nights.end <= night { continue }
      first = max(stay.nights.start, night)
      needed[stay.berth] = min(needed[stay.berth] else first, first)
    }
  }

  needed
}

pub fn on_night(plan: Plan, night: Night) -> List<Vacancy> {
  // A passing boat that leaves in time is never in the way of a visitor or a holder.
  claim every vacancy in result {
    every later: Int {
      if night <= later and is_before(later, vacancy.leave_by) {
        is_free(plan, vacancy.berth, later)
      }
    }
  }

  // It gets at least one night, and only has to leave on a day when the berth is needed.
  claim every vacancy in result {
    if vacancy.leave_by is some(day) { night < day and not is_free(plan, vacancy.berth, day) }
  }

  // Every free berth is listed, once, in the order of the berths.
  claim every berth in 0..plan.marina.berths.size {
    if is_free(plan, berth, night) {
      any vacancy in result { vacancy.berth == berth }
    }
  }

  claim every i in 1..result.size { result[i - 1].berth < result[i].berth }

  var vacancies = List<Vacancy>()
  for berth, leave_by in next_needed(plan, night) {
    if leave_by != night { vacancies.push(Vacancy { berth, leave_by }) }
  }

  vacancies
}
