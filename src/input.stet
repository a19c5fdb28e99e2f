// Reads the harbormaster's files of berths, absences and bookings.
import csv
import time
import ./csv_rows { mistake_on, read_rows }
import ./marina { Berth, Booking, Dimensions, Holder, Measure, Nights }
import ./names { Name, key_of, looks_blank }

data BerthRow { berth: Name, length: Measure, beam: Measure, draft: Measure, holder: Text? }
BerthRow is csv.Csv

data AbsenceRow { berth: Name, leaves: time.Date, returns: time.Date }
  where leaves < returns, "the return has to be after the day of leaving"

AbsenceRow is csv.Csv

data BookingRow {
  booking: Name,
  boat: Name,
  arrives: time.Date,
  departs: time.Date,
  length: Measure,
  beam: Measure,
  draft: Measure,
} where arrives < departs, "the departure has to be after the day of arrival"

BookingRow is csv.Csv

fn holder_named(cell: Text?) -> Holder? {
  name = try cell
  if looks_blank(name) { none } else { Holder(name) }
}

pub fn read_berths(text: Str) -> List<Berth> {
  var berths = List<Berth>(), keys = Set<Text>()
  for (line, row) in read_rows<BerthRow>(text) {
    if not keys.add(key_of(row.berth)) {
      fail mistake_on(line, "berth {row.berth} is listed twice")
    }

    berths.push(Berth {
      name: row.berth,
      limits: Dimensions { length: row.length, beam: row.beam, draft: row.draft },
      holder: holder_named(row.holder),
    })
  }

  berths
}

// Adds each absence to the holder of its berth.
pub fn read_absences(text: Str, edit berths: [Berth]) {
  var positions = Map<Text, Size>()
  for position, berth in berths { positions[key_of(berth.name)] = position }

  for (line, row) in read_rows<AbsenceRow>(text) {
    position = positions.get(key_of(row.berth))
      else fail mistake_on(line, "there's no berth called {row.berth}")
    edit holder =
      berths[position].holder else fail mistake_on(line, "berth {row.berth} has no holder")
    if not holder.declare(Nights.between(row.leaves, row.returns)) {
      fail mistake_on(
        line,
        "two absences from berth {row.berth} overlap or touch "
          + "(join them, or keep a night between them)",
      )
    }
  }
}

pub fn read_bookings(text: Str) -> List<Booking> {
  var bookings = List<Booking>(), references = Set<Text>()
  for (line, row) in read_rows<BookingRow>(text) {
    if not references.add(key_of(row.booking)) {
      fail mistake_on(line, "booking {row.booking} is listed twice")
    }

    bookings.push(Booking {
      reference: row.booking,
      boat: row.boat,
      nights: Nights.between(row.arrives, row.departs),
      dimensions: Dimensions { length: row.length, beam: row.beam, draft: row.draft },
    })
  }

  bookings
}
