// The reader is tested through the marina's files.
import random
import ./examples { absences_header, berths_header, bookings_header, plan_header }
import ./input { berths_mistake, read_absences, read_berths, read_bookings, two_berths }
import ./plan_file { read_spells }

test "two spare columns may have the same heading" {
  spare = each("Phone,Phone", "Notes,notes", " , ")
  text = "berth,length,beam,draft,holder,{spare}\nV1,10,3.5,2,,a,b\nP1,12,4,2.25,Ada,c,d\n"
  expect read_berths(text) == read_berths(two_berths)
}

// Writes a file from its columns, each of which begins with its heading.
fn file_of(columns: [List<Text>]) -> Text {
  var writer = csv.Writer.for_programs(',')
  for row in 0..columns[0].size { writer.write_row(columns.map(column => column[row])) }
  writer.take_text()
}

// The columns of `two_berths`.
const berth_columns: List<List<Text>> = [
  ["berth", "V1", "P1"],
  ["length", "10", "12"],
  ["beam", "3.5", "4"],
  ["draft", "2", "2.25"],
  ["holder", "", "Ada"],
]

// A cell of several lines is taken for a ditto mark if it begins, spaces aside, with a comma or a
// line break.
pub fn is_ditto(cell: Str) -> Bool {
  first = cell.char_list().first_where(c => c == '\n' or not looks_blank("{c}"))
  cell.contains("\n") and first is some(',' | '\n')
}

test "spare columns change nothing, unless they have a ditto mark" (texts: List<Text>, seed: u32) {
  var rng = random.new(seed), columns = copy berth_columns
  headings: List<Text> = ["", " ", "Notes", "notes", "holder's phone", "Length\n(feet)"]
  for text in texts {
    heading = if rng.chance(0.5) { "x{text}" } else { headings[rng.below(headings.size)] }
    columns.push([heading, text, "9"])
  }

  rng.shuffle(edit columns)
  if texts.any(text => is_ditto(text)) {
    expect berths_mistake(file_of(columns)).contains("ditto mark")
  } else {
    expect read_berths(file_of(columns)) == read_berths(two_berths)
  }
}

test "a column that's read can't be there twice, since either could be the right one" (seed: u32) {
  var rng = random.new(seed), columns = copy berth_columns
  heading = berth_columns[rng.below(berth_columns.size)][0]
  columns.push([each(heading, " {heading.upper_ascii()}"), "9", "9"])
  rng.shuffle(edit columns)
  expect berths_mistake(file_of(columns)) == "two columns have the same name, on line 1"
}

test "a row with only a spare cell filled in is a mistake" {
  expect berths_mistake("berth,length,beam,draft,holder,notes\n,,,,,North pontoon\n")
    == "berth: can't be blank, on line 2"
}

test "the headings may be below an empty row" {
  expect berths_mistake(",,,,\n" + two_berths) == "none"
  expect berths_mistake("\n\nberth,length\n") == "there's no column called beam, on line 3"
}

// Returns the file with empty rows before its lines, and the line number that each then has.
fn with_empty_rows(lines: [Str], edit rng: random.Rng) -> (Text, List<Int>) {
  empty_rows: List<Text> = ["", " ", ",,,,", ",", " , ,,,,,"]
  var text = "", numbers = List<Int>()
  for line in lines {
    for _ in 0..rng.below(3) { text.add("{empty_rows[rng.below(empty_rows.size)]}\n") }
    text.add("{line}\n")
    numbers.push(text.count("\n"))
  }

  (text, numbers)
}

test "empty rows change nothing, apart from the line that a mistake is on" (seed: u32) {
  var rng = random.new(seed)
  (text, numbers) = with_empty_rows(two_berths.lines(), edit rng)
  expect read_berths(text) == read_berths(two_berths)

  (right, wrong, line) =
    each(("beam", "width", 0), ("3.5", "wide", 1), ("3.5,", "", 1), ("P1", "V1", 2))
  expect berths_mistake(text.replace(right, wrong)).ends_with(", on line {numbers[line]}")
}

// Each kind of file, as a heading and four rows. All have a column of notes.
fn lines_of(heading: Str, row: fn(Int) -> Text) -> List<Text> {
  List.filled_by(5, line => if line == 0 { "{heading.trim()},notes" } else { "{row(line)},x" })
}

type FileKind = berths | absences | bookings | plan

fn FileKind.lines(self) -> List<Text> {
  match self {
    :berths => lines_of(berths_header, n => "V{n},10,3,2,Ada")
    :absences => lines_of(absences_header, n => "P1,2027-0{n}-01,2027-0{n}-02")
    :bookings => lines_of(bookings_header, n => "{n},Tern,2027-07-01,2027-07-02,9,3,1")
    :plan => lines_of(plan_header, n => "{n},V1,2027-07-01,2027-07-02")
  }
}

fn FileKind.count_rows(self, text: Str) -> Int {
  match self {
    :berths => read_berths(text).size
    :absences => {
      var berths = read_berths(two_berths)
      read_absences(text, edit berths)
      berths[1].holder?.absences.size else 0
    }
    :bookings => read_bookings(text).size
    :plan => read_spells(text).size
  }
}

// Returns the file with these cells in one column of some lines, which are counted from 0.
fn FileKind.with_cells(self, cells: [(Int, Text)], edit rng: random.Rng) -> Text {
  var rows = @lines().map(line => line.split(',').map(cell => Text(cell)))
  column = rng.below(rows[0].size)
  for (line, cell) in cells { rows[line][column] = cell }

  ending = if rng.chance(0.5) { "\n" } else { "\r\n" }
  rows.map(row => row.join(",") + ending).join("")
}

test "ditto marks in any file, column and rows are refused at the first" (seed: u32) {
  var rng = random.new(seed), marks = List<(Int, Text)>()
  forms: List<Text> = ["\"", "\"", "\"", "\" ", "\"\t\u{a0}"]
  for line in 0..5 {
    if rng.chance(0.4) { marks.push((line, forms[rng.below(forms.size)])) }
  }

  kind = each(FileKind.all)
  count = kind.count_rows(kind.with_cells(marks, edit rng)) catch e {
    expect e.message.contains("ditto mark") and e.message.ends_with("line {marks[0].0 + 1}")
    return
  }

  expect count == 4 and marks.is_empty()
}

fn notes_mistake(cells: Str) -> Text {
  berths_mistake("berth,length,beam,draft,holder,a,b\nV1,10,3,2,,{cells}\n")
}

test "other cells of several lines, and cells of one that begin with a comma, are read" {
  cell = each("x\n", "x,\n,\n", "\"\"\n", "x\"\"\n\"\",\n", ",", " , x", "")
  expect notes_mistake("\"{cell}\",\"{cell}\"") == "none"
}

test "a ditto mark has its own line, even in a row that's empty, unless a mistake comes first" {
  expect notes_mistake("\"a\nb\",\" \nc\"").ends_with("ditto mark (write the value out), on line 3")
  expect berths_mistake(two_berths + ",,,,\"\n\"\n").contains("ditto mark")
  expect berths_mistake("\u{feff}\",x\n\"," + two_berths).contains("ditto mark")
  expect berths_mistake(berths_header + "V1,0,3,2,\nV2,9,3,2,\"\n").ends_with("than 0, on line 2")
}
