// Reads a CSV file into records, as people and their spreadsheets write it: with its columns in any
// order, some to spare, and empty rows. It knows nothing of marinas.
import csv
import ./names { key_of, looks_blank }

pub data Mistake { message: Text }

// This is worded as the CSV library words its own failures.
pub fn mistake_on(line: Int, message: Str) -> Mistake {
  Mistake { message: "{message}, on line {line}" }
}

// Returns the position of each of Row's columns. Every one has to be there, even `holder`: if a
// misspelled heading passed for a missing one, the holders' berths would be lent all year.
fn find_columns<Row: csv.Csv + Owned>(headings: [Text], line: Size) -> List<Size> {
  keys = headings.map(heading => key_of(heading))
  csv.column_names<Row>().map(column => {
    if keys.count(key => key == column) > 1 {
      fail csv.ParseError { line, kind: :duplicate_column }
    }

    keys.find(column) else fail mistake_on(line, "there's no column called {column}")
  })
}

// The library only decodes what it has read itself, so this makes a file of the one row.
fn decode_row<Row: csv.Csv + Owned>(cells: [Text], line: Size) -> Row {
  var writer = csv.Writer.for_programs(',')
  writer.write_header<Row>()
  writer.write_row(cells)
  file = writer.take_text()

  var reader = csv.named_reader(file, ',')
  if not reader.next() { panic("a row was written") }
  reader.decode<Row>(csv.RecordOptions { trim_cells: true }) catch e {
    fail csv.RecordError { ..e, line }
  }
}

// Whether the first line of a cell has a quote, and then nothing but spaces before any comma.
fn is_lone_quote(first_line: Str) -> Bool {
  (before, some(after)) = first_line.cut('"') else return false
  looks_blank(before) and looks_blank(after.cut(',').0)
}

// A quote that's typed as a ditto mark opens a cell, which swallows the rows up to the next quote.
// Returns the rows before the first such mark, and its line if there is one.
fn cut_at_ditto(text: Str) -> (Str, Int?) {
  var line = 1, row_start = 0, is_quoted = false
  var cell_start: Size? = 0  // none after a cell's first line
  for at, byte in text.bytes {
    match byte {
      '"' => is_quoted = not is_quoted
      ',' if not is_quoted => cell_start = at + 1
      '\n' if not is_quoted => (row_start, cell_start) = (at + 1, at + 1)
      '\n' => if cell_start.take() is some(start) and is_lone_quote(text[start..at]) {
        return (text[..row_start], line)
      }
      else => {}
    }

    line += Int(byte == '\n')
  }

  (text, none)
}

// Goes through the rows that aren't empty. A ditto mark is only reported once the rows before it
// have been read.
type RowReader { source: csv.Reader, ditto_line: Int? }

fn RowReader.new(text: Str) -> RowReader {
  (readable, ditto_line) = cut_at_ditto(text)
  RowReader { source: csv.reader(readable, ','), ditto_line }
}

// Spreadsheets write an empty row as a line of commas.
fn RowReader.next(edit self) -> Bool {
  while @source.next() {
    if not @row().all(cell => looks_blank(cell)) { return true }
  }

  line = @ditto_line else return false
  fail mistake_on(line, "a quote looks like a ditto mark (write the value out)")
}

fn RowReader.row(self) -> [Text] { @source.row }

fn RowReader.line(self) -> Size { @source.line }

// Returns each row with its line number. The library's `named_reader` won't do, since it refuses a
// heading that's repeated even among the columns that are ignored.
pub fn read_rows<Row: csv.Csv + Owned>(text: Str) -> List<(Int, Row)> {
  var rows = List<(Int, Row)>()
  {
    var reader = RowReader(text)
    headings: List<Text> = if reader.next() { reader.row() } else { [] }
    columns = find_columns<Row>(headings, reader.line())
    while reader.next() {
      (cells, line) = (reader.row(), reader.line())
      if cells.size != headings.size { fail csv.ParseError { line, kind: :wrong_cell_count } }
      rows.push((line, decode_row<Row>(columns.map(column => cells[column]), line)))
    }
  } catch e {
    fail match e {
      csv.ParseError(reason) => Mistake { message: "{reason}" }
      csv.RecordError(reason) => Mistake { message: "{reason}" }
      Mistake(mistake) => mistake
    }
  }

  rows
}
