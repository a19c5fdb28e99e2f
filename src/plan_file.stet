// Reads and writes the CSV file of a saved plan.
import csv
import time
import ./csv_rows { mistake_on, read_rows }
import ./marina { Marina, Nights }
import ./names { Name, key_of }
import ./spells { Spell }

// The file's columns. Outside this module, a row is a Spell.
data Row { booking: Name, berth: Name, from: time.Date, to: time.Date }
  where from < to, "the day of leaving has to be after the first night"

Row is csv.Csv

pub fn text_of(spells: [Spell]) -> Text {
  var writer = csv.Writer.for_programs(',', line_ending: :lf)
  writer.write_header<Row>()
  for spell in spells {
    from = time.Date.from_day_number(spell.nights.start)
    to = time.Date.from_day_number(spell.nights.end)
    writer.write_row([spell.booking, spell.berth, "{from}", "{to}"])
  }

  writer.take_text()
}

// Returns the rows as they're written. They needn't keep the marina's rules.
pub fn read_spells(text: Str) -> List<Spell> {
  var spells = List<Spell>(), berthed = Map<Text, List<Nights>>()
  for (line, row) in read_rows<Row>(text) {
    nights = Nights.between(row.from, row.to)
    edit earlier = berthed.get_or_insert(key_of(row.booking), [])
    if earlier.any(other => other.overlaps(nights)) {
      fail mistake_on(line, "two rows for booking {row.booking} overlap")
    }

    earlier.push(nights)
    spells.push(Spell { booking: row.booking, berth: row.berth, nights })
  }

  spells
}

// Gives all the ways to write a name one spelling, so that names can be compared exactly. It's the
// marina's, or for a name that's gone, the first in the file.
pub fn respelled(spells: [Spell], marina: Marina) -> List<Spell> {
  var berths = Map.of(marina.berths, berth => (key_of(berth.name), berth.name))
  var references = Map.of(marina.bookings, each => (key_of(each.reference), each.reference))
  spells.map(spell => Spell {
    booking: references.get_or_insert(key_of(spell.booking), spell.booking),
    berth: berths.get_or_insert(key_of(spell.berth), spell.berth),
    nights: spell.nights,
  })
}
