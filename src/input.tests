import random
import ./examples { absences_header, berths_header, bookings_header, plan_header }
import ./spells { csv_text }

const two_berths = berths_header + "V1,10,3.5,2,\nP1,12,4,2.25,Ada\n"

fn berths_mistake(text: Str) -> Text {
  _ = read_berths(text) catch e { return e.message }
  "none"
}

fn absences_mistake(rows: Str) -> Text {
  var berths = read_berths(two_berths)
  read_absences(absences_header + rows, edit berths) catch e { return e.message }
  "none"
}

fn bookings_mistake(rows: Str) -> Text {
  _ = read_bookings(bookings_header + rows) catch e { return e.message }
  "none"
}

test "reads berths, and gives each absence to its holder" {
  var berths = read_berths(two_berths)
  read_absences(absences_header + "p1,1970-01-03,1970-01-06\n", edit berths)

  expect berths[0] == Berth { name: "V1", limits: Dimensions { length: 10, beam: 3.5, draft: 2 } }
  expect berths[1].limits == Dimensions { length: 12, beam: 4, draft: 2.25 }
  expect berths[1].holder?.absences == [Nights { start: 2, end: 5 }]
}

test "reads a spreadsheet's file, with its own order of columns and some to spare" {
  text = "\u{feff}Boat, Booking ,Phone,Draft,Beam,Length,Departs,Arrives\r\n"
    + "\"Tern, II\", 7 ,555,1.5,3,9.75,1970-01-04,1970-01-02\r\n,,,,,,,\r\n"
  expect read_bookings(text) == [
    Booking {
      reference: "7",
      boat: "Tern, II",
      nights: Nights { start: 1, end: 3 },
      dimensions: Dimensions { length: 9.75, beam: 3, draft: 1.5 },
    },
  ]
}

test "two spare columns may have the same heading" {
  spare = each("Phone,Phone", "Notes,notes", " , ")
  text = "berth,length,beam,draft,holder,{spare}\nV1,10,3.5,2,,a,b\nP1,12,4,2.25,Ada,c,d\n"
  expect read_berths(text) == read_berths(two_berths)
}

// Writes a file from its columns, each of which begins with its heading.
fn file_of(columns: [List<Text>]) -> Text {
  var writer = csv.Writer.for_programs(',')
  for row in 0..columns[0].size { writer.write_row(columns.map(column => column[row])) }
  writer.take_text()
}

// The columns of `two_berths`.
const berth_columns: List<List<Text>> = [
  ["berth", "V1", "P1"],
  ["length", "10", "12"],
  ["beam", "3.5", "4"],
  ["draft", "2", "2.25"],
  ["holder", "", "Ada"],
]

// A cell of several lines is taken for a ditto mark if it begins, spaces aside, with a comma or a
// line break.
fn is_ditto(cell: Str) -> Bool {
  first = cell.char_list().first_where(c => c == '\n' or not looks_blank("{c}"))
  cell.contains("\n") and first is some(',' | '\n')
}

test "spare columns change nothing, unless they have a ditto mark" (texts: List<Text>, seed: u32) {
  var rng = random.new(seed), columns = copy berth_columns
  headings: List<Text> = ["", " ", "Notes", "notes", "holder's phone", "Length\n(feet)"]
  for text in texts {
    heading = if rng.chance(0.5) { "x{text}" } else { headings[rng.below(headings.size)] }
    columns.push([heading, text, "9"])
  }

  rng.shuffle(edit columns)
  if texts.any(text => is_ditto(text)) {
    expect berths_mistake(file_of(columns)).contains("ditto mark")
  } else {
    expect read_berths(file_of(columns)) == read_berths(two_berths)
  }
}

test "a column that's read can't be there twice, since either could be the right one" (seed: u32) {
  var rng = random.new(seed), columns = copy berth_columns
  heading = berth_columns[rng.below(berth_columns.size)][0]
  columns.push([each(heading, " {heading.upper_ascii()}"), "9", "9"])
  rng.shuffle(edit columns)
  expect berths_mistake(file_of(columns)) == "two columns have the same name, on line 1"
}

test "a row with only a spare cell filled in is a mistake" {
  expect berths_mistake("berth,length,beam,draft,holder,notes\n,,,,,North pontoon\n")
    == "berth: can't be blank, on line 2"
}

test "the headings may be below an empty row" {
  expect berths_mistake(",,,,\n" + two_berths) == "none"
  expect berths_mistake("\n\nberth,length\n") == "there's no column called beam, on line 3"
}

// Returns the file with empty rows before its lines, and the line number that each then has.
fn with_empty_rows(lines: [Str], edit rng: random.Rng) -> (Text, List<Int>) {
  empty_rows: List<Text> = ["", " ", ",,,,", ",", " , ,,,,,"]
  var text = "", numbers = List<Int>()
  for line in lines {
    for _ in 0..rng.below(3) { text.add("{empty_rows[rng.below(empty_rows.size)]}\n") }
    text.add("{line}\n")
    numbers.push(text.count("\n"))
  }

  (text, numbers)
}

test "empty rows change nothing, apart from the line that a mistake is on" (seed: u32) {
  var rng = random.new(seed)
  (text, numbers) = with_empty_rows(two_berths.lines(), edit rng)
  expect read_berths(text) == read_berths(two_berths)

  (right, wrong, line) =
    each(("beam", "width", 0), ("3.5", "wide", 1), ("3.5,", "", 1), ("P1", "V1", 2))
  expect berths_mistake(text.replace(right, wrong)).ends_with(", on line {numbers[line]}")
}

test "a holder of only spaces is no holder" {
  spaces = each("  ", "\u{a0}")
  expect read_berths(berths_header + "V1,10,3,2,{spaces}\n")[0].holder is none
}

test "names are compared without regard to case or to spaces at either end, in any alphabet" {
  (name, same) = ("Å1", each("å1", " Å1 ", "\u{a0}å1\u{a0}"))
  berth_rows = berths_header + "{name},10,3,2,Ada\n"
  expect berths_mistake(berth_rows + "{same},9,3,2,\n").contains("is listed twice")

  stay = "Tern,2027-07-01,2027-07-02,9,3,1\n"
  expect bookings_mistake("{name},{stay}{same},{stay}").contains("is listed twice")

  var berths = read_berths(berth_rows)
  read_absences(absences_header + "{same},1970-01-03,1970-01-06\n", edit berths)
  expect berths[0].holder?.absences == [Nights { start: 2, end: 5 }]
}

test "a character that can't be seen doesn't make a second berth, or a holder" {
  twin = each("A 1\u{200e}", "\u{feff}A 1", "A\u{a0}1")
  expect berths_mistake(berths_header + "A 1,10,3,2,\n{twin},10,3,2,\n").contains("listed twice")
  expect read_berths(berths_header + "V1,10,3,2,\u{200b}\n")[0].holder is none
}

// Draws a character that has one of Unicode's properties.
fn char_with(property: Str, edit rng: random.Rng) -> Char {
  ranges = unicode.property_ranges(property) else panic("Unicode has that property")
  at = 2 * rng.below(ranges.size / 2)
  Char.of(u32(rng.between(ranges[at], ranges[at + 1]))) else panic("it's a character")
}

// Returns a quoted cell that reads as `text` does, with invisible characters anywhere in it, and
// any kinds of space at its ends and between its words. It can't begin with a line break.
fn disguised(text: Str, edit rng: random.Rng) -> Text {
  var cell = ""
  for c in " {text} ".chars {
    if c == ' ' {
      for _ in 0..rng.between(1, 2) {
        space = char_with("White_Space", edit rng)
        if not is_ditto("{cell}{space}") { cell.push_char(space) }
      }
    } else {
      cell.push_char(c)
    }

    if rng.chance(0.3) {
      cell.push_char(char_with("Default_Ignorable_Code_Point", edit rng))
    }
  }

  "\"{cell}\""
}

test "names that read the same are one berth, or one booking" (seed: u32) {
  var rng = random.new(seed)
  (name, same) = (disguised("Quay 1", edit rng), disguised("Quay 1", edit rng))
  berth_rows = berths_header + "{name},10,3,2,Ada\n"
  expect berths_mistake(berth_rows + "{same},9,3,2,\n").contains("is listed twice")

  stay = "Tern,2027-07-01,2027-07-02,9,3,1\n"
  expect bookings_mistake("{name},{stay}{same},{stay}").contains("is listed twice")

  // Names that read differently stay apart, and the absence finds the right one.
  other = disguised(each("Quay 2", "Quay1", "Qua y 1", "Quäy 1"), edit rng)
  var berths = read_berths(berth_rows + "{other},9,3,2,Ben\n")
  read_absences(absences_header + "{same},1970-01-03,1970-01-06\n", edit berths)
  expect berths[0].holder?.absences == [Nights { start: 2, end: 5 }]
}

test "a cell that looks blank is blank, and a heading is what it reads as" (seed: u32) {
  var rng = random.new(seed)
  (blank, holder) = (disguised("", edit rng), disguised("Holder", edit rng))
  text = "berth,length,beam,draft,{holder}\nV1,10,3.5,2,{blank}\n{blank},,,,\nP1,12,4,2.25,Ada\n"
  expect read_berths(text) == read_berths(two_berths)
  expect berths_mistake(berths_header + "{blank},9,3,2,\n") == "berth: can't be blank, on line 2"
}

test "mistakes in the berths" {
  expect berths_mistake("") == "there's no column called berth, on line 1"
  expect berths_mistake("berth,length,beam,draft,owner\nP1,9,3,2,Ada\n")
    == "there's no column called holder, on line 1"
  expect berths_mistake(two_berths + "v1,9,3,2,\n") == "berth v1 is listed twice, on line 4"
  expect berths_mistake(berths_header + "V1,0,3,2,\n") == "length: has to be more than 0, on line 2"
  expect berths_mistake(berths_header + " ,9,3,2,\n") == "berth: can't be blank, on line 2"
  expect berths_mistake(berths_header + "V1,9,3\n")
    == "a row has a different number of cells than the header, on line 2"
}

test "mistakes in the absences" {
  expect absences_mistake("P2,2027-07-01,2027-07-02\n") == "there's no berth called P2, on line 2"
  expect absences_mistake("V1,2027-07-01,2027-07-02\n") == "berth V1 has no holder, on line 2"
  expect absences_mistake("P1,2027-07-02,2027-07-02\n")
    == "the return has to be after the day of leaving, on line 2"
  expect absences_mistake("P1,2027-07-01,2027-07-03\nP1,2027-07-03,2027-07-05\n")
    == "two absences from berth P1 overlap or touch (join them, or keep a night between them), "
      + "on line 3"
}

test "mistakes in the bookings" {
  expect bookings_mistake("1,Tern,2027-07-02,2027-07-01,9,3,1\n")
    == "the departure has to be after the day of arrival, on line 2"
  expect bookings_mistake("1,Tern,2027-02-28,2027-02-30,9,3,1\n")
    == "departs: must be a date, such as 2026-01-02, on line 2"
  expect bookings_mistake("1,Tern,2027-07-01,2027-07-02,9,3,-1\n")
    == "draft: has to be more than 0, on line 2"
  expect bookings_mistake("1,Tern,2027-07-01,2027-07-02,9.0001,3,1\n")
    == "length: must be a number with at most 3 decimal places, on line 2"
  expect bookings_mistake("a,Tern,2027-07-01,2027-07-02,9,3,1\nA,Auk,2027-07-01,2027-07-02,9,3,1\n")
    == "booking A is listed twice, on line 3"
}

test "a damaged file is read or refused, and never causes a panic" (position: u8, new_byte: u8?) {
  var bytes = copy (bookings_header + "1,\"Tern\",2027-07-01,2027-07-02,9.5,3,1\n").bytes
  index = Int(position) % bytes.size
  if new_byte is some(byte) { bytes[index] = byte } else { bytes.truncate(index) }
  _ = read_bookings(bytes.utf8_lossy()) catch _ { return }
}

fn spells_in(text: Str) -> List<Spell> {
  bookings = read_bookings(bookings_header + "Ab 1,Tern,1970-01-02,1970-01-04,9,3,2\n")
  read_previous(text, Marina { berths: read_berths(two_berths), bookings }).map(row => row.spell)
}

fn spells_mistake(text: Str) -> Text {
  _ = spells_in(text) catch e { return e.message }
  "none"
}

test "reads a previous plan like the other files, and gives each name one spelling" {
  text = "\u{feff},,,,\r\nTo,Notes, Berth ,From,BOOKING\r\n1970-01-03,x,v1,1970-01-02,ab\u{a0}1\r\n"
    + "1970-01-02,,Old,1970-01-01,Gone\r\n1970-01-03,,OLD,1970-01-02,gone\u{200b}\r\n"
  expect spells_in(text) == [
    Spell { booking: "Ab 1", berth: "V1", nights: Nights { start: 1, end: 2 } },
    Spell { booking: "Gone", berth: "Old", nights: Nights { start: 0, end: 1 } },
    Spell { booking: "Gone", berth: "Old", nights: Nights { start: 1, end: 2 } },
  ]
}

test "rows that overlap are a mistake for one booking, even one that's gone, but not for two" {
  text = plan_header + "x,V1,2027-07-03,2027-07-05\ny,V1,2027-07-01,2027-07-09\n"
  expect spells_mistake(text + "x,P1,2027-07-01,2027-07-03\n") == "none"
  expect spells_mistake(text + "X,{each("V1", "P1")},2027-07-01,2027-07-04\n")
    == "two rows for booking X overlap, on line 4"
}

test "a previous plan needs its columns, both names and at least a night in each row" {
  expect spells_mistake(plan_header) == "none"
  expect spells_mistake("booking,berth,from\n") == "there's no column called to, on line 1"

  row = each(",V1,2027-07-01,2027-07-02", "1, ,2027-07-01,2027-07-02", "1,V1,2027-07-02,2027-07-02")
  expect spells_mistake("{plan_header}{row}\n").contains("line 2")
}

test "what's saved reads back the same, whatever the names and dates" (name: Text, nights: Nights) {
  spell = Spell { booking: "<{name}>", berth: "\"a\",\n{name}.", nights }
  expect spells_in(csv_text([spell])) == [spell]
}

// Each kind of file, as a heading and four rows. All have a column of notes.
fn lines_of(heading: Str, row: fn(Int) -> Text) -> List<Text> {
  List.filled_by(5, line => if line == 0 { "{heading.trim()},notes" } else { "{row(line)},x" })
}

type FileKind = berths | absences | bookings | plan

fn FileKind.lines(self) -> List<Text> {
  match self {
    :berths => lines_of(berths_header, n => "V{n},10,3,2,Ada")
    :absences => lines_of(absences_header, n => "P1,2027-0{n}-01,2027-0{n}-02")
    :bookings => lines_of(bookings_header, n => "{n},Tern,2027-07-01,2027-07-02,9,3,1")
    :plan => lines_of(plan_header, n => "{n},V1,2027-07-01,2027-07-02")
  }
}

fn FileKind.count_rows(self, text: Str) -> Int {
  match self {
    :berths => read_berths(text).size
    :absences => {
      var berths = read_berths(two_berths)
      read_absences(text, edit berths)
      berths[1].holder?.absences.size else 0
    }
    :bookings => read_bookings(text).size
    :plan => spells_in(text).size
  }
}

// Returns the file with these cells in one column of some lines, which are counted from 0.
fn FileKind.with_cells(self, cells: [(Int, Text)], edit rng: random.Rng) -> Text {
  var rows = @lines().map(line => line.split(',').map(cell => Text(cell)))
  column = rng.below(rows[0].size)
  for (line, cell) in cells { rows[line][column] = cell }

  ending = if rng.chance(0.5) { "\n" } else { "\r\n" }
  rows.map(row => row.join(",") + ending).join("")
}

test "ditto marks in any file, column and rows are refused at the first" (seed: u32) {
  var rng = random.new(seed), marks = List<(Int, Text)>()
  forms: List<Text> = ["\"", "\"", "\"", "\" ", "\"\t\u{a0}"]
  for line in 0..5 {
    if rng.chance(0.4) { marks.push((line, forms[rng.below(forms.size)])) }
  }

  kind = each(FileKind.all)
  count = kind.count_rows(kind.with_cells(marks, edit rng)) catch e {
    expect e.message.contains("ditto mark") and e.message.ends_with("line {marks[0].0 + 1}")
    return
  }

  expect count == 4 and marks.is_empty()
}

fn notes_mistake(cells: Str) -> Text {
  berths_mistake("berth,length,beam,draft,holder,a,b\nV1,10,3,2,,{cells}\n")
}

test "other cells of several lines, and cells of one that begin with a comma, are read" {
  cell = each("x\n", "x,\n,\n", "\"\"\n", "x\"\"\n\"\",\n", ",", " , x", "")
  expect notes_mistake("\"{cell}\",\"{cell}\"") == "none"
}

test "a ditto mark has its own line, even in a row that's empty, unless a mistake comes first" {
  expect notes_mistake("\"a\nb\",\" \nc\"").ends_with("ditto mark (write the value out), on line 3")
  expect berths_mistake(two_berths + ",,,,\"\n\"\n").contains("ditto mark")
  expect berths_mistake("\u{feff}\",x\n\"," + two_berths).contains("ditto mark")
  expect berths_mistake(berths_header + "V1,0,3,2,\nV2,9,3,2,\"\n").ends_with("than 0, on line 2")
}
