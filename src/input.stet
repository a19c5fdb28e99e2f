// Reads the harbormaster's CSV files.
import csv
import time
import unicode
import ./marina { Berth, Booking, Dimensions, Holder, Marina, Measure, Nights }
import ./spells { PreviousRow, Spell }

pub data Mistake { message: Text }

// Names, headings and blank cells go by how they read. Pasted text often has a no-break space or an
// invisible character, and a berth that passed for two would be given two boats.
fn key_of(cell: Str) -> Text {
  var seen = ""
  for c in cell.chars {
    if not unicode.is_default_ignorable(c) { seen.push_char(c) }
  }

  unicode.name_key(unicode.words(seen).join(" "))
}

fn looks_blank(cell: Str) -> Bool { key_of(cell).is_empty() }

type Name = Text where not looks_blank(it), "can't be blank"

data BerthRow { berth: Name, length: Measure, beam: Measure, draft: Measure, holder: Text? }
BerthRow is csv.Csv

data AbsenceRow { berth: Name, leaves: time.Date, returns: time.Date }
  where leaves < returns, "the return has to be after the day of leaving"

AbsenceRow is csv.Csv

data BookingRow {
  booking: Name,
  boat: Name,
  arrives: time.Date,
  departs: time.Date,
  length: Measure,
  beam: Measure,
  draft: Measure,
} where arrives < departs, "the departure has to be after the day of arrival"

BookingRow is csv.Csv

data SpellRow { booking: Name, berth: Name, from: time.Date, to: time.Date }
  where from < to, "the day of leaving has to be after the first night"

SpellRow is csv.Csv

// This is worded as the CSV library words its own failures.
fn mistake_on(line: Int, message: Str) -> Mistake {
  Mistake { message: "{message}, on line {line}" }
}

// Returns the position of each of Row's columns. Every one has to be there, even `holder`: if a
// misspelled heading passed for a missing one, the holders' berths would be lent all year.
fn find_columns<Row: csv.Csv + Owned>(headings: [Text], line: Size) -> List<Size> {
  names = headings.map(heading => key_of(heading))
  csv.column_names<Row>().map(column => {
    if names.count(name => name == column) > 1 {
      fail csv.ParseError { line, kind: :duplicate_column }
    }

    names.find(column) else fail mistake_on(line, "there's no column called {column}")
  })
}

// The library only decodes what it has read itself, so this makes a file of the one row.
fn decode_row<Row: csv.Csv + Owned>(cells: [Text], line: Size) -> Row {
  var writer = csv.Writer.for_programs(',')
  writer.write_header<Row>()
  writer.write_row(cells)
  file = writer.take_text()

  var reader = csv.named_reader(file, ',')
  if not reader.next() { panic("a row was written") }
  reader.decode<Row>(csv.RecordOptions { trim_cells: true }) catch e {
    fail csv.RecordError { ..e, line }
  }
}

// Whether the first line of a cell has a quote, and then nothing but spaces before any comma.
fn is_lone_quote(first_line: Str) -> Bool {
  (before, some(after)) = first_line.cut('"') else return false
  looks_blank(before) and looks_blank(after.cut(',').0)
}

// A quote that's typed as a ditto mark opens a cell, which swallows the rows up to the next quote.
// Returns the rows before the first such mark, and its line if there is one.
fn cut_at_ditto(text: Str) -> (Str, Int?) {
  var line = 1, row_start = 0, is_quoted = false
  var cell_start: Size? = 0  // none after a cell's first line
  for at, byte in text.bytes {
    match byte {
      '"' => is_quoted = not is_quoted
      ',' if not is_quoted => cell_start = at + 1
      '\n' if not is_quoted => (row_start, cell_start) = (at + 1, at + 1)
      '\n' => if cell_start.take() is some(start) and is_lone_quote(text[start..at]) {
        return (text[..row_start], line)
      }
      else => {}
    }

    line += Int(byte == '\n')
  }

  (text, none)
}

// Moves on to the next row that isn't empty. Spreadsheets write an empty one as a line of commas.
// A ditto mark is only reported once the rows before it have been read.
fn next_row(edit reader: csv.Reader, ditto_line: Int?) -> Bool {
  while reader.next() {
    if not reader.row.all(cell => looks_blank(cell)) { return true }
  }

  line = ditto_line else return false
  fail mistake_on(line, "a quote looks like a ditto mark (write the value out)")
}

// Returns each row with its line number. The library's `named_reader` won't do, since it refuses a
// heading that's repeated even among the columns that are ignored.
fn read_rows<Row: csv.Csv + Owned>(text: Str) -> List<(Int, Row)> {
  var rows = List<(Int, Row)>()
  {
    (readable, ditto_line) = cut_at_ditto(text)
    var reader = csv.reader(readable, ',')
    headings: List<Text> = if next_row(edit reader, ditto_line) { reader.row } else { [] }
    columns = find_columns<Row>(headings, reader.line)
    while next_row(edit reader, ditto_line) {
      line = reader.line
      if reader.row.size != headings.size { fail csv.ParseError { line, kind: :wrong_cell_count } }
      rows.push((line, decode_row<Row>(columns.map(column => reader.row[column]), line)))
    }
  } catch e {
    fail match e {
      csv.ParseError(reason) => Mistake { message: "{reason}" }
      csv.RecordError(reason) => Mistake { message: "{reason}" }
      Mistake(mistake) => mistake
    }
  }

  rows
}

fn nights_between(first_day: time.Date, last_day: time.Date) -> Nights {
  Nights { start: first_day.day_number(), end: last_day.day_number() }
}

fn holder_named(cell: Text?) -> Holder? {
  name = try cell
  if looks_blank(name) { none } else { Holder(name) }
}

pub fn read_berths(text: Str) -> List<Berth> {
  var berths = List<Berth>(), names = Set<Text>()
  for (line, row) in read_rows<BerthRow>(text) {
    if not names.add(key_of(row.berth)) {
      fail mistake_on(line, "berth {row.berth} is listed twice")
    }

    berths.push(Berth {
      name: row.berth,
      limits: Dimensions { length: row.length, beam: row.beam, draft: row.draft },
      holder: holder_named(row.holder),
    })
  }

  berths
}

// Adds each absence to the holder of its berth.
pub fn read_absences(text: Str, edit berths: [Berth]) {
  var positions = Map<Text, Size>()
  for position, berth in berths { positions[key_of(berth.name)] = position }

  for (line, row) in read_rows<AbsenceRow>(text) {
    position = positions.get(key_of(row.berth))
      else fail mistake_on(line, "there's no berth called {row.berth}")
    edit holder =
      berths[position].holder else fail mistake_on(line, "berth {row.berth} has no holder")
    if not holder.declare(nights_between(row.leaves, row.returns)) {
      fail mistake_on(
        line,
        "two absences from berth {row.berth} overlap or touch "
          + "(join them, or keep a night between them)",
      )
    }
  }
}

pub fn read_bookings(text: Str) -> List<Booking> {
  var bookings = List<Booking>(), references = Set<Text>()
  for (line, row) in read_rows<BookingRow>(text) {
    if not references.add(key_of(row.booking)) {
      fail mistake_on(line, "booking {row.booking} is listed twice")
    }

    bookings.push(Booking {
      reference: row.booking,
      boat: row.boat,
      nights: nights_between(row.arrives, row.departs),
      dimensions: Dimensions { length: row.length, beam: row.beam, draft: row.draft },
    })
  }

  bookings
}

// Gives all the ways to write a name one spelling, which is the first that was seen.
fn respell(name: Text, edit spellings: Map<Text, Text>) -> Text {
  spellings.get_or_insert(key_of(name), name)
}

// Reads a previous plan, which needn't keep the marina's rules. Its names are respelled as the
// marina has them, or for those that are gone as the file first does.
pub fn read_previous(text: Str, marina: Marina) -> List<PreviousRow> {
  var berths = Map.of(marina.berths, berth => (key_of(berth.name), berth.name))
  var references = Map.of(marina.bookings, each => (key_of(each.reference), each.reference))
  var rows = List<PreviousRow>(), berthed = Map<Text, List<Nights>>()
  for (line, row) in read_rows<SpellRow>(text) {
    spell = Spell {
      booking: respell(row.booking, edit references),
      berth: respell(row.berth, edit berths),
      nights: nights_between(row.from, row.to),
    }

    edit earlier = berthed.get_or_insert(spell.booking, [])
    if earlier.any(nights => nights.overlaps(spell.nights)) {
      fail mistake_on(line, "two rows for booking {row.booking} overlap")
    }

    earlier.push(spell.nights)
    as_written = Spell { booking: row.booking, berth: row.berth, nights: spell.nights }
    rows.push(PreviousRow { spell, as_written })
  }

  rows
}
