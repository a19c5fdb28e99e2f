import random
import unicode
import ./csv_rows { is_ditto }
import ./examples { absences_header, berths_header, bookings_header }

pub const two_berths = berths_header + "V1,10,3.5,2,\nP1,12,4,2.25,Ada\n"

pub fn berths_mistake(text: Str) -> Text {
  _ = read_berths(text) catch e { return e.message }
  "none"
}

fn absences_mistake(rows: Str) -> Text {
  var berths = read_berths(two_berths)
  read_absences(absences_header + rows, edit berths) catch e { return e.message }
  "none"
}

fn bookings_mistake(rows: Str) -> Text {
  _ = read_bookings(bookings_header + rows) catch e { return e.message }
  "none"
}

test "reads berths, and gives each absence to its holder" {
  var berths = read_berths(two_berths)
  read_absences(absences_header + "p1,1970-01-03,1970-01-06\n", edit berths)

  expect berths[0] == Berth { name: "V1", limits: Dimensions { length: 10, beam: 3.5, draft: 2 } }
  expect berths[1].limits == Dimensions { length: 12, beam: 4, draft: 2.25 }
  expect berths[1].holder?.absences == [Nights { start: 2, end: 5 }]
}

test "reads a spreadsheet's file, with its own order of columns and some to spare" {
  text = "\u{feff}Boat, Booking ,Phone,Draft,Beam,Length,Departs,Arrives\r\n"
    + "\"Tern, II\", 7 ,555,1.5,3,9.75,1970-01-04,1970-01-02\r\n,,,,,,,\r\n"
  expect read_bookings(text) == [
    Booking {
      reference: "7",
      boat: "Tern, II",
      nights: Nights { start: 1, end: 3 },
      dimensions: Dimensions { length: 9.75, beam: 3, draft: 1.5 },
    },
  ]
}

test "a holder of only spaces is no holder" {
  spaces = each("  ", "\u{a0}")
  expect read_berths(berths_header + "V1,10,3,2,{spaces}\n")[0].holder is none
}

test "names are compared without regard to case or to spaces at either end, in any alphabet" {
  (name, same) = ("Å1", each("å1", " Å1 ", "\u{a0}å1\u{a0}"))
  berth_rows = berths_header + "{name},10,3,2,Ada\n"
  expect berths_mistake(berth_rows + "{same},9,3,2,\n").contains("is listed twice")

  stay = "Tern,2027-07-01,2027-07-02,9,3,1\n"
  expect bookings_mistake("{name},{stay}{same},{stay}").contains("is listed twice")

  var berths = read_berths(berth_rows)
  read_absences(absences_header + "{same},1970-01-03,1970-01-06\n", edit berths)
  expect berths[0].holder?.absences == [Nights { start: 2, end: 5 }]
}

test "a character that can't be seen doesn't make a second berth, or a holder" {
  twin = each("A 1\u{200e}", "\u{feff}A 1", "A\u{a0}1")
  expect berths_mistake(berths_header + "A 1,10,3,2,\n{twin},10,3,2,\n").contains("listed twice")
  expect read_berths(berths_header + "V1,10,3,2,\u{200b}\n")[0].holder is none
}

// Draws a character that has one of Unicode's properties.
fn char_with(property: Str, edit rng: random.Rng) -> Char {
  ranges = unicode.property_ranges(property) else panic("Unicode has that property")
  at = 2 * rng.below(ranges.size / 2)
  Char.of(u32(rng.between(ranges[at], ranges[at + 1]))) else panic("it's a character")
}

// Returns a quoted cell that reads as `text` does, with invisible characters anywhere in it, and
// any kinds of space at its ends and between its words. It can't begin with a line break.
fn disguised(text: Str, edit rng: random.Rng) -> Text {
  var cell = ""
  for c in " {text} ".chars {
    if c == ' ' {
      for _ in 0..rng.between(1, 2) {
        space = char_with("White_Space", edit rng)
        if not is_ditto("{cell}{space}") { cell.push_char(space) }
      }
    } else {
      cell.push_char(c)
    }

    if rng.chance(0.3) {
      cell.push_char(char_with("Default_Ignorable_Code_Point", edit rng))
    }
  }

  "\"{cell}\""
}

test "names that read the same are one berth, or one booking" (seed: u32) {
  var rng = random.new(seed)
  (name, same) = (disguised("Quay 1", edit rng), disguised("Quay 1", edit rng))
  berth_rows = berths_header + "{name},10,3,2,Ada\n"
  expect berths_mistake(berth_rows + "{same},9,3,2,\n").contains("is listed twice")

  stay = "Tern,2027-07-01,2027-07-02,9,3,1\n"
  expect bookings_mistake("{name},{stay}{same},{stay}").contains("is listed twice")

  // Names that read differently stay apart, and the absence finds the right one.
  other = disguised(each("Quay 2", "Quay1", "Qua y 1", "Quäy 1"), edit rng)
  var berths = read_berths(berth_rows + "{other},9,3,2,Ben\n")
  read_absences(absences_header + "{same},1970-01-03,1970-01-06\n", edit berths)
  expect berths[0].holder?.absences == [Nights { start: 2, end: 5 }]
}

test "a cell that looks blank is blank, and a heading is what it reads as" (seed: u32) {
  var rng = random.new(seed)
  (blank, holder) = (disguised("", edit rng), disguised("Holder", edit rng))
  text = "berth,length,beam,draft,{holder}\nV1,10,3.5,2,{blank}\n{blank},,,,\nP1,12,4,2.25,Ada\n"
  expect read_berths(text) == read_berths(two_berths)
  expect berths_mistake(berths_header + "{blank},9,3,2,\n") == "berth: can't be blank, on line 2"
}

test "mistakes in the berths" {
  expect berths_mistake("") == "there's no column called berth, on line 1"
  expect berths_mistake("berth,length,beam,draft,owner\nP1,9,3,2,Ada\n")
    == "there's no column called holder, on line 1"
  expect berths_mistake(two_berths + "v1,9,3,2,\n") == "berth v1 is listed twice, on line 4"
  expect berths_mistake(berths_header + "V1,0,3,2,\n") == "length: has to be more than 0, on line 2"
  expect berths_mistake(berths_header + " ,9,3,2,\n") == "berth: can't be blank, on line 2"
  expect berths_mistake(berths_header + "V1,9,3\n")
    == "a row has a different number of cells than the header, on line 2"
}

test "mistakes in the absences" {
  expect absences_mistake("P2,2027-07-01,2027-07-02\n") == "there's no berth called P2, on line 2"
  expect absences_mistake("V1,2027-07-01,2027-07-02\n") == "berth V1 has no holder, on line 2"
  expect absences_mistake("P1,2027-07-02,2027-07-02\n")
    == "the return has to be after the day of leaving, on line 2"
  expect absences_mistake("P1,2027-07-01,2027-07-03\nP1,2027-07-03,2027-07-05\n")
    == "two absences from berth P1 overlap or touch (join them, or keep a night between them), "
      + "on line 3"
}

test "mistakes in the bookings" {
  expect bookings_mistake("1,Tern,2027-07-02,2027-07-01,9,3,1\n")
    == "the departure has to be after the day of arrival, on line 2"
  expect bookings_mistake("1,Tern,2027-02-28,2027-02-30,9,3,1\n")
    == "departs: must be a date, such as 2026-01-02, on line 2"
  expect bookings_mistake("1,Tern,2027-07-01,2027-07-02,9,3,-1\n")
    == "draft: has to be more than 0, on line 2"
  expect bookings_mistake("1,Tern,2027-07-01,2027-07-02,9.0001,3,1\n")
    == "length: must be a number with at most 3 decimal places, on line 2"
  expect bookings_mistake("a,Tern,2027-07-01,2027-07-02,9,3,1\nA,Auk,2027-07-01,2027-07-02,9,3,1\n")
    == "booking A is listed twice, on line 3"
}

test "a damaged file is read or refused, and never causes a panic" (position: u8, new_byte: u8?) {
  var bytes = copy (bookings_header + "1,\"Tern\",2027-07-01,2027-07-02,9.5,3,1\n").bytes
  index = Int(position) % bytes.size
  if new_byte is some(byte) { bytes[index] = byte } else { bytes.truncate(index) }
  _ = read_bookings(bytes.utf8_lossy()) catch _ { return }
}
