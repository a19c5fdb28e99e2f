// The berths that a passing boat could have, without any change to the plan.
import ./marina { Berth, Night }
import ./plan { Plan }

// `leave_by` is none if the berth is never needed again.
pub data Vacancy { berth: Size, leave_by: Night? }

// The first night, from this one on, on which the berth is kept for a holder.
fn next_kept(berth: Berth, night: Night) -> Night? {
  holder = try berth.holder
  absence = holder.absences.first_where(each => each.has(night)) else return night
  absence.end
}

// For each berth, the first night from this one on when a visitor or its holder needs it.
fn next_needed(plan: Plan, night: Night) -> List<Night?> {
  var needed = plan.marina.berths.map(berth => next_kept(berth, night))
  for outcome in plan.outcomes {
    for stay in outcome.stays() {
      if stay.nights.end <= night { continue }
      first = max(stay.nights.start, night)
      needed[stay.berth] = min(needed[stay.berth] else first, first)
    }
  }

  needed
}

pub fn on_night(plan: Plan, night: Night) -> List<Vacancy> {
  var vacancies = List<Vacancy>()
  for berth, leave_by in next_needed(plan, night) {
    if leave_by != night { vacancies.push(Vacancy { berth, leave_by }) }
  }

  vacancies
}
