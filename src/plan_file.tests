import ./examples { bookings_header, plan_header }
import ./input { read_berths, read_bookings, two_berths }

fn spells_in(text: Str) -> List<Spell> {
  bookings = read_bookings(bookings_header + "Ab 1,Tern,1970-01-02,1970-01-04,9,3,2\n")
  respelled(read_spells(text), Marina { berths: read_berths(two_berths), bookings })
}

fn spells_mistake(text: Str) -> Text {
  _ = spells_in(text) catch e { return e.message }
  "none"
}

test "reads a previous plan like the other files, and gives each name one spelling" {
  text = "\u{feff},,,,\r\nTo,Notes, Berth ,From,BOOKING\r\n1970-01-03,x,v1,1970-01-02,ab\u{a0}1\r\n"
    + "1970-01-02,,Old,1970-01-01,Gone\r\n1970-01-03,,OLD,1970-01-02,gone\u{200b}\r\n"
  expect spells_in(text) == [
    Spell { booking: "Ab 1", berth: "V1", nights: Nights { start: 1, end: 2 } },
    Spell { booking: "Gone", berth: "Old", nights: Nights { start: 0, end: 1 } },
    Spell { booking: "Gone", berth: "Old", nights: Nights { start: 1, end: 2 } },
  ]
}

test "rows that overlap are a mistake for one booking, even one that's gone, but not for two" {
  text = plan_header + "x,V1,2027-07-03,2027-07-05\ny,V1,2027-07-01,2027-07-09\n"
  expect spells_mistake(text + "x,P1,2027-07-01,2027-07-03\n") == "none"
  expect spells_mistake(text + "X,{each("V1", "P1")},2027-07-01,2027-07-04\n")
    == "two rows for booking X overlap, on line 4"
}

test "a previous plan needs its columns, both names and at least a night in each row" {
  expect spells_mistake(plan_header) == "none"
  expect spells_mistake("booking,berth,from\n") == "there's no column called to, on line 1"

  row = each(",V1,2027-07-01,2027-07-02", "1, ,2027-07-01,2027-07-02", "1,V1,2027-07-02,2027-07-02")
  expect spells_mistake("{plan_header}{row}\n").contains("line 2")
}

test "what's saved reads back the same, whatever the names and dates" (name: Text, nights: Nights) {
  spell = Spell { booking: "<{name}>", berth: "\"a\",\n{name}.", nights }
  expect spells_in(text_of([spell])) == [spell]
}
