// The plan as it's saved. It goes by names, so it still makes sense when the other files change.
import csv
import time
import ./marina { Nights }
import ./plan { Plan }

// One row of the file: a booking's unbroken nights in one berth.
pub data Spell { booking: Text, berth: Text, nights: Nights }

// Returns them in order of their first nights.
pub fn to_save(plan: Plan) -> List<Spell> {
  var spells = List<Spell>()
  for index, outcome in plan.outcomes {
    for stay in outcome.stays() {
      spells.push(Spell {
        booking: plan.marina.bookings[index].reference,
        berth: plan.marina.berths[stay.berth].name,
        nights: stay.nights,
      })
    }
  }

  spells.sorted_by(spell => spell.nights.start)
}

pub fn csv_text(spells: [Spell]) -> Text {
  var writer = csv.Writer.for_programs(',', line_ending: :lf)
  writer.write_row(["booking", "berth", "from", "to"])
  for spell in spells {
    from = time.Date.from_day_number(spell.nights.start)
    to = time.Date.from_day_number(spell.nights.end)
    writer.write_row([spell.booking, spell.berth, "{from}", "{to}"])
  }

  writer.take_text()
}
