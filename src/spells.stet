// The plan as it's saved. It goes by names, so it still makes sense when the other files change.
import ./marina { Night, Nights }
import ./plan { Plan }

// One row of the file: a booking's unbroken nights in one berth.
pub data Spell { booking: Text, berth: Text, nights: Nights }

spec fn lies(spells: [Spell], booking: Text, berth: Text, night: Int) -> Bool {
  any spell in spells {
    spell.booking == booking
      and spell.berth == berth
      and spell.nights.start <= night < spell.nights.end
  }
}

fn spells_of(plan: Plan) -> List<Spell> {
  var spells = List<Spell>()
  for index, outcome in plan.outcomes {
    for stay in outcome.stays() {
      spells.push(Spell {
        booking: plan.marina.bookings[index].reference,
        berth: plan.marina.berths[stay.berth].name,
        nights: stay.nights,
      })
    }
  }

  spells
}

fn spells_before(today: Night, spells: [Spell]) -> List<Spell> {
  claim every booking: Text, berth: Text, night: Int {
    lies(result, booking, berth, night) == (night < today and lies(spells, booking, berth, night))
  }

  spells.filter_map(spell => {
    if spell.nights.start >= today { return none }
    Spell { ..spell, nights: Nights { ..spell.nights, end: min(spell.nights.end, today) } }
  })
}

// Joins each spell to its booking's one before, if it follows on from that in the same berth.
fn joined(spells: [Spell]) -> List<Spell> {
  claim every booking: Text, berth: Text, night: Int {
    lies(result, booking, berth, night) == lies(spells, booking, berth, night)
  }

  var done = List<Spell>(), latest = Map<Text, Size>()
  for index, spell in spells {
    invariant every booking, at in latest { at < done.size and done[at].booking == booking }
    invariant every booking: Text, berth: Text, night: Int {
      lies(done, booking, berth, night) == lies(spells[..index], booking, berth, night)
    }

    if latest.get(spell.booking) is some(at)
        and done[at].berth == spell.berth
        and done[at].nights.end == spell.nights.start {
      done[at].nights.end = spell.nights.end
    } else {
      latest[spell.booking] = done.size
      done.push(spell)
    }
  }

  done
}

// The previous plan up to today and the new one from then on, in order of their first nights.
pub fn to_save(plan: Plan, previous: [Spell]) -> List<Spell> {
  // No night before today is rewritten, even for a booking or a berth that's gone.
  claim if plan.marina.today is some(today) {
    every booking: Text, berth: Text, night: Int {
      if night < today {
        lies(result, booking, berth, night) == lies(previous, booking, berth, night)
      }
    }
  }

  var spells = spells_of(plan)
  if plan.marina.today is some(today) {
    if spells.any(spell => spell.nights.start < today) { panic("the plan begins today") }
    spells = spells_before(today, previous) + spells
  }

  joined(spells.sorted_by(spell => spell.nights.start))
}
