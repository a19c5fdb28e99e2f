// The command with --previous and --today.
import random
import server/scenarios { CommandResult, run_command, write_file }
import ./examples { bookings_header, plan_header }
import ./main {
  p1, printed, v1, v2, with_tool, write_absences, write_berths, write_bookings, write_plan,
}

test "carries on from a saved plan, and saves over it" with scenarios {
  with_tool(() => {
    write_berths([v1, v2])
    bookings: List<Str> = [
      "1,Tern,2027-07-01,2027-07-03,9,3,1.5",
      "2,Skua,2027-07-02,2027-07-06,9,3,1.5",
      "3,Petrel,2027-07-01,2027-07-02,13,4.2,2.1",
    ]
    write_bookings(bookings)
    expect printed("berths bookings --save plan") == """
      Night of Thu 2027-07-01
        V1  Tern (1)    arrives
        V2  Petrel (3)  arrives, last night

      Night of Fri 2027-07-02
        V1  Tern (1)  last night
        V2  Skua (2)  arrives

      Night of Sat 2027-07-03
        V2  Skua (2)

      Night of Sun 2027-07-04
        V2  Skua (2)

      Night of Mon 2027-07-05
        V2  Skua (2)  last night

      Placed 3 of 3 bookings, with 0 moves.

      """

    nights_and_moves = """
      Night of Sat 2027-07-03
        V1  Skua (2)    MOVES from V2
        V2  Puffin (4)  arrives

      Night of Sun 2027-07-04
        V1  Skua (2)
        V2  Puffin (4)  last night

      Night of Mon 2027-07-05
        V1  Skua (2)  last night

      Moves
        Sat 2027-07-03  Skua (2)  from V2 to V1
      """
    changes = """
      Changes
        Sat 2027-07-03  Skua (2)    was V2, now V1
        Sat 2027-07-03  Puffin (4)  was not placed, now V2
      """
    summary = """
      Placed 2 of 2 bookings, with 1 move.
      No plan for the placed bookings has fewer moves.
      """

    // The second run carries on from what the first saved, and so has no changes.
    write_bookings(bookings + ["4,Puffin,2027-07-03,2027-07-05,13,4.2,2.1"])
    again = "berths bookings --previous plan --today 2027-07-03 --save plan"
    expect printed(again) == "{nights_and_moves}\n\n{changes}\n\n{summary}\n"
    expect printed(again) == "{nights_and_moves}\n\n{summary}\n"

    expect scenarios.read_file("plan") == """
      booking,berth,from,to
      1,V1,2027-07-01,2027-07-03
      3,V2,2027-07-01,2027-07-02
      2,V2,2027-07-02,2027-07-03
      2,V1,2027-07-03,2027-07-06
      4,V2,2027-07-03,2027-07-05

      """
  })
}

test "a promise outranks a new booking, and one that's overdue is refused" with scenarios {
  with_tool(() => {
    write_berths([v1])
    write_bookings([
      "2,Skua,2027-07-04,2027-07-07,9,3,1.5",
      "3,Petrel,2027-07-06,2027-07-08,9,3,1.5",
      "4,Puffin,2027-07-01,2027-07-03,9,3,1.5",
      "5,Auk,2027-07-02,2027-07-05,9,3,1.5",
      "6,Fulmar,2027-07-04,2027-07-05,9,3,1.5",
    ])
    write_plan([
      "4,V1,2027-07-01,2027-07-03",
      "1,V1,2027-07-03,2027-07-06",
      "3,V1,2027-07-06,2027-07-08",
    ])

    expect printed("berths bookings --previous plan --today 2027-07-03") == """
      Night of Sun 2027-07-04
        V1  Fulmar (6)  arrives, last night

      Night of Tue 2027-07-06
        V1  Petrel (3)  arrives

      Night of Wed 2027-07-07
        V1  Petrel (3)  last night

      Changes
        Sun 2027-07-04  Fulmar (6)  was not placed, now V1

      Not placed
        Skua (2), arriving 2027-07-04 and departing 2027-07-07
          Earlier bookings need every open berth that it fits on the night of 2027-07-06.
        Auk (5), arriving 2027-07-02 and departing 2027-07-05
          It was due before today, and had no berth last night.

      Not in the bookings file
        1  V1  from 2027-07-03 to 2027-07-06

      Placed 2 of 4 bookings, with 0 moves.

      """
  })
}

test "an extension gives way to promised nights" with scenarios {
  with_tool(() => {
    write_berths([v1, v2])
    write_bookings([
      "1,Tern,2027-07-01,2027-07-07,9,3,1.5",
      "2,Skua,2027-07-01,2027-07-04,13,4.2,2.1",
      "3,Petrel,2027-07-05,2027-07-06,9,3,1.5",
      "4,Puffin,2027-07-03,2027-07-06,13,4.2,2.1",
    ])
    write_plan([
      "1,V1,2027-07-01,2027-07-03",
      "2,V2,2027-07-01,2027-07-03",
      "4,V2,2027-07-03,2027-07-06",
      "3,V1,2027-07-05,2027-07-06",
    ])

    expect printed("berths bookings --previous plan --today 2027-07-03") == """
      Night of Sat 2027-07-03
        V1  Tern (1)
        V2  Puffin (4)  arrives

      Night of Sun 2027-07-04
        V1  Tern (1)    last night
        V2  Puffin (4)

      Night of Mon 2027-07-05
        V1  Petrel (3)  arrives, last night
        V2  Puffin (4)  last night

      Changes
        Sat 2027-07-03  Tern (1)  was not placed, now V1

      Cut short
        Tern (1) has to leave on 2027-07-05, not 2027-07-07
          Earlier bookings need every open berth that it fits on the night of 2027-07-05.

      Not placed
        Skua (2), arriving 2027-07-01 and departing 2027-07-04
          Earlier bookings need every open berth that it fits on the night of 2027-07-03.

      Placed 3 of 4 bookings, with 0 moves.

      """
  })
}

test "a berth that's gone, and a holder who returns early" with scenarios {
  with_tool(() => {
    write_berths([v1, p1])
    write_absences(["P1,2027-07-01,2027-07-05"])
    write_bookings([
      "1,Tern,2027-07-04,2027-07-06,11,3.8,1.9",
      "2,Skua,2027-07-01,2027-07-07,11,3.8,1.9",
      "3,Petrel,2027-07-02,2027-07-04,9,3,1.5",
    ])
    write_plan([
      "2,P1,2027-07-01,2027-07-07",
      "3,V9,2027-07-02,2027-07-04",
      "1,V9,2027-07-04,2027-07-06",
    ])

    expect printed("berths bookings --absences absences --previous plan --today 2027-07-03") == """
      Night of Sat 2027-07-03
        V1  Petrel (3)  MOVES from V9, last night
        P1  Skua (2)    lent by Ada

      Night of Sun 2027-07-04
        P1  Skua (2)  last night, lent by Ada

      Moves
        Sat 2027-07-03  Petrel (3)  from V9 to V1

      Changes
        Sat 2027-07-03  Petrel (3)  was V9, now V1
        Sun 2027-07-04  Tern (1)    was V9, now not placed
        Mon 2027-07-05  Skua (2)    was P1, now not placed

      Cut short
        Skua (2) has to leave on 2027-07-05, not 2027-07-07
          It only fits berths whose holders aren't away on the night of 2027-07-05.

      Not placed
        Tern (1), arriving 2027-07-04 and departing 2027-07-06
          It only fits berths whose holders aren't away on the night of 2027-07-05.
          Earlier bookings need every open berth that it fits on the night of 2027-07-04.

      Placed 2 of 3 bookings, with 1 move.
      No plan for the placed bookings has fewer moves.

      """
  })
}

test "changes a promised berth to save a move, and no more than it has to" with scenarios {
  with_tool(() => {
    write_berths(["A1,10,3.5,1.8,", "A2,10,3.5,1.8,", "A3,10,3.5,1.8,"])
    write_bookings([
      "1,Tern,2027-07-01,2027-07-07,9,3,1.5",
      "2,Skua,2027-07-01,2027-07-04,9,3,1.5",
      "3,Petrel,2027-07-05,2027-07-06,9,3,1.5",
      "4,Puffin,2027-07-03,2027-07-07,9,3,1.5",
      "5,Auk,2027-07-07,2027-07-08,9,3,1.5",
    ])
    write_plan([
      "1,A3,2027-07-01,2027-07-07",
      "2,A1,2027-07-01,2027-07-04",
      "3,A2,2027-07-05,2027-07-06",
      "5,A2,2027-07-07,2027-07-08",
    ])

    expect printed("berths bookings --previous plan --today 2027-07-03") == """
      Night of Sat 2027-07-03
        A1  Skua (2)    last night
        A2  Puffin (4)  arrives
        A3  Tern (1)

      Night of Sun 2027-07-04
        A2  Puffin (4)
        A3  Tern (1)

      Night of Mon 2027-07-05
        A1  Petrel (3)  arrives, last night
        A2  Puffin (4)
        A3  Tern (1)

      Night of Tue 2027-07-06
        A2  Puffin (4)  last night
        A3  Tern (1)    last night

      Night of Wed 2027-07-07
        A2  Auk (5)  arrives, last night

      Changes
        Sat 2027-07-03  Puffin (4)  was not placed, now A2
        Mon 2027-07-05  Petrel (3)  was A2, now A1

      Placed 5 of 5 bookings, with 0 moves.

      """
  })
}

test "a boat that can't come early keeps its promised nights" with scenarios {
  with_tool(() => {
    write_berths([v1])
    write_bookings([
      "1,Tern,2027-07-02,2027-07-06,9,3,1.5",
      "2,Skua,2027-07-02,2027-07-03,9,3,1.5",
      "5,Auk,2027-07-04,2027-07-05,9,3,1.5",
    ])
    write_plan(["2,V1,2027-07-02,2027-07-03", "1,V1,2027-07-03,2027-07-06"])

    expect printed("berths bookings --previous plan --today 2027-07-01") == """
      Night of Fri 2027-07-02
        V1  Skua (2)  arrives, last night

      Night of Sat 2027-07-03
        V1  Tern (1)  arrives

      Night of Sun 2027-07-04
        V1  Tern (1)

      Night of Mon 2027-07-05
        V1  Tern (1)  last night

      Cut short
        Tern (1) has to arrive on 2027-07-03, not 2027-07-02
          Earlier bookings need every open berth that it fits on the night of 2027-07-02.

      Not placed
        Auk (5), arriving 2027-07-04 and departing 2027-07-05
          Earlier bookings need every open berth that it fits on the night of 2027-07-04.

      Placed 2 of 3 bookings, with 0 moves.

      """
  })
}

test "early nights are granted backwards, and a stay can be cut short at both ends" with scenarios {
  with_tool(() => {
    write_berths([p1])
    write_absences(["P1,2027-07-01,2027-07-07"])
    write_bookings([
      "5,Auk,2027-07-02,2027-07-03,9,3,1.5",
      "1,Tern,2027-07-01,2027-07-08,9,3,1.5",
      "3,Petrel,2027-07-03,2027-07-04,9,3,1.5",
      "4,Puffin,2027-07-01,2027-07-02,9,3,1.5",
    ])
    write_plan(["1,P1,2027-07-05,2027-07-06"])

    expect printed("berths bookings --absences absences --previous plan --today 2027-07-01") == """
      Night of Thu 2027-07-01
        P1  Puffin (4)  arrives, last night, lent by Ada

      Night of Fri 2027-07-02
        P1  Auk (5)  arrives, last night, lent by Ada

      Night of Sat 2027-07-03
        P1  Tern (1)  arrives, lent by Ada

      Night of Sun 2027-07-04
        P1  Tern (1)  lent by Ada

      Night of Mon 2027-07-05
        P1  Tern (1)  lent by Ada

      Night of Tue 2027-07-06
        P1  Tern (1)  last night, lent by Ada

      Changes
        Thu 2027-07-01  Puffin (4)  was not placed, now P1
        Fri 2027-07-02  Auk (5)     was not placed, now P1
        Sat 2027-07-03  Tern (1)    was not placed, now P1

      Cut short
        Tern (1) has to arrive on 2027-07-03, not 2027-07-01
          Earlier bookings need every open berth that it fits on the night of 2027-07-02.
        Tern (1) has to leave on 2027-07-07, not 2027-07-08
          It only fits berths whose holders aren't away on the night of 2027-07-07.

      Not placed
        Petrel (3), arriving 2027-07-03 and departing 2027-07-04
          Earlier bookings need every open berth that it fits on the night of 2027-07-03.

      Placed 3 of 4 bookings, with 0 moves.

      """
  })
}

test "a boat that was due before today may come early, but not if its promise has no room"
    with scenarios {
  with_tool(() => {
    write_berths([v1, p1])
    write_absences(["P1,2027-07-01,2027-07-04"])
    write_bookings([
      "1,Tern,2027-07-01,2027-07-04,9,3,1.5",
      "2,Skua,2027-07-03,2027-07-05,11,3.8,1.9",
      "3,Petrel,2027-07-02,2027-07-03,11,3.8,1.9",
    ])
    write_plan(["1,V1,2027-07-03,2027-07-04", "2,P1,2027-07-04,2027-07-05"])

    expect printed("berths bookings --absences absences --previous plan --today 2027-07-02") == """
      Night of Fri 2027-07-02
        V1  Tern (1)    arrives
        P1  Petrel (3)  arrives, last night, lent by Ada

      Night of Sat 2027-07-03
        V1  Tern (1)  last night

      Changes
        Fri 2027-07-02  Tern (1)    was not placed, now V1
        Fri 2027-07-02  Petrel (3)  was not placed, now P1
        Sun 2027-07-04  Skua (2)    was P1, now not placed

      Not placed
        Skua (2), arriving 2027-07-03 and departing 2027-07-05
          It only fits berths whose holders aren't away on the night of 2027-07-04.

      Placed 2 of 3 bookings, with 0 moves.

      """
  })
}

test "a boat that loses its promise is told every night without room, and why" with scenarios {
  with_tool(() => {
    write_berths([p1])
    write_absences(["P1,2027-07-02,2027-07-04", "P1,2027-07-05,2027-07-06"])
    write_bookings([
      "1,Tern,2027-07-01,2027-07-07,9,3,1.5",
      "2,Skua,2027-07-02,2027-07-04,9,3,1.5",
      "3,Petrel,2027-06-30,2027-07-02,13,4.2,2.1",
    ])
    write_plan(["2,P1,2027-07-02,2027-07-04", "1,P1,2027-07-04,2027-07-06"])

    expect printed("berths bookings --absences absences --previous plan --today 2027-07-01") == """
      Night of Fri 2027-07-02
        P1  Skua (2)  arrives, lent by Ada

      Night of Sat 2027-07-03
        P1  Skua (2)  last night, lent by Ada

      Changes
        Sun 2027-07-04  Tern (1)  was P1, now not placed

      Not placed
        Tern (1), arriving 2027-07-01 and departing 2027-07-07
          It only fits berths whose holders aren't away on the nights of 2027-07-01, 2027-07-04, 2027-07-06.
          Earlier bookings need every open berth that it fits on the nights of 2027-07-02 through 2027-07-03.
        Petrel (3), arriving 2027-06-30 and departing 2027-07-02
          It was due before today, and had no berth last night.

      Placed 1 of 3 bookings, with 0 moves.

      """
  })
}

test "carries on from files that a spreadsheet has respelled and rearranged" with scenarios {
  with_tool(() => {
    write_berths([v1, p1])
    write_bookings(["Ab 1,Tern,2027-07-01,2027-07-04,9,3,1.5"])
    write_file("absences", "Returns, Berth ,LEAVES\r\n2027-07-05,p1,2027-07-01\r\n,,\r\n")
    write_file(
      "plan",
      "\u{feff}To,From,Notes,Berth,Booking\r\n2027-07-04,2027-07-01,\"late, tired\", p1 ,AB  1\r\n",
    )

    expect printed("berths bookings --absences absences --previous plan --today 2027-07-02") == """
      Night of Fri 2027-07-02
        P1  Tern (Ab 1)  lent by Ada

      Night of Sat 2027-07-03
        P1  Tern (Ab 1)  last night, lent by Ada

      Placed 1 of 1 booking, with 0 moves.

      """
  })
}

test "a note may run over several lines, and a boat that has room comes early" with scenarios {
  with_tool(() => {
    write_berths([v1])
    write_file(
      "bookings",
      """
        booking,boat,arrives,departs,length,beam,draft,notes
        5,Auk,2027-07-05,2027-07-06,9,3,1.5,"Arrives late,
        needs power"
        2,Skua,2027-07-02,2027-07-06,9,3,1.5,
        """,
    )
    write_plan(["2,V1,2027-07-03,2027-07-06"])

    expect printed("berths bookings --previous plan --today 2027-07-01") == """
      Night of Fri 2027-07-02
        V1  Skua (2)  arrives

      Night of Sat 2027-07-03
        V1  Skua (2)

      Night of Sun 2027-07-04
        V1  Skua (2)

      Night of Mon 2027-07-05
        V1  Skua (2)  last night

      Changes
        Fri 2027-07-02  Skua (2)  was not placed, now V1

      Not placed
        Auk (5), arriving 2027-07-05 and departing 2027-07-06
          Earlier bookings need every open berth that it fits on the night of 2027-07-05.

      Placed 1 of 2 bookings, with 0 moves.

      """
  })
}

test "rows of the previous plan whose booking is missing are listed, and their berths are freed"
    with scenarios {
  with_tool(() => {
    write_berths([v1, v2])
    write_bookings(["007,Tern,2027-07-01,2027-07-05,9,3,1.5"])
    write_plan([
      "7,V1,2027-07-01,2027-07-05",
      "12,V2,2027-07-01,2027-07-02",
      "30,V2,2027-07-03,2027-07-05",
      "30,V1,2027-07-05,2027-07-07",
    ])

    expect printed("berths bookings --previous plan --today 2027-07-02 --free 2027-07-02") == """
      Not placed
        Tern (007), arriving 2027-07-01 and departing 2027-07-05
          It was due before today, and had no berth last night.

      Not in the bookings file
        7   V1  from 2027-07-01 to 2027-07-05
        30  V2  from 2027-07-03 to 2027-07-05
        30  V1  from 2027-07-05 to 2027-07-07

      Free on the night of Fri 2027-07-02
        V1  10 x 3.5 x 1.8  no limit
        V2  14 x 4.5 x 2.4  no limit

      Placed 0 of 1 booking, with 0 moves.

      """
  })
}

test "just the rows with nights left and no booking are listed, as they're written" (seed: u32)
    with scenarios {
  with_tool(() => {
    var rng = random.new(seed), bookings = copy bookings_header
    var rows = List<(Text, Text, Int, Int, Bool)>()
    for name in ["a1", "b1", "c1", "d1"] {
      // A booking that's in the file may be over by today, which is the 4th, or fit no berth.
      is_booked = rng.chance(0.5)
      if is_booked {
        dates = "2027-07-01,2027-07-0{rng.between(2, 9)}"
        bookings.add("{name},Tern,{dates},{rng.between(9, 20)},3,1\n")
      }

      var from = rng.between(1, 5)
      while from < 8 and rng.chance(0.8) {
        to = from + rng.between(1, 2)
        spelled = if rng.chance(0.5) { name.upper_ascii() } else { Text(name) }
        berth = "{if rng.chance(0.5) { "V" } else { "v" }}{rng.between(1, 3)}"
        rows.push((spelled, berth, from, to, is_booked))
        from = to
      }
    }

    rng.shuffle(edit rows)
    var plan = copy plan_header, listed = ""
    for (name, berth, from, to, is_booked) in rows {
      plan.add("{name},{berth},2027-07-0{from},2027-07-0{to}\n")
      if to > 4 and not is_booked {
        listed.add("  {name}  {berth}  from 2027-07-0{from} to 2027-07-0{to}\n")
      }
    }

    write_file("bookings", bookings)
    write_file("plan", plan)
    text = printed("berths bookings --previous plan --today 2027-07-04 {each("", "--save plan")}")
    if listed.is_empty() {
      expect not text.contains("Not in the bookings file")
    } else {
      expect text.contains("Not in the bookings file\n{listed}\nPlaced")
    }
  })
}

test "today may be at either end of the calendar" with scenarios {
  with_tool(() => {
    _ = printed("berths bookings --save plan")
    saved = scenarios.read_file("plan")
    expect printed("berths bookings --previous plan --today 9999-12-31 --save plan")
      == "Placed 0 of 0 bookings, with 0 moves.\n"
    expect scenarios.read_file("plan") == saved
    expect printed("berths bookings --previous plan --today 0000-01-01")
      == printed("berths bookings")
  })
}

test "names from a previous plan can't send codes to the terminal either" with scenarios {
  with_tool(() => {
    write_berths(["V1,10,3,2,"])
    write_bookings(["1,\u{1b}[2J,2027-07-01,2027-07-09,9,3,2", "2,Auk,2027-07-04,2027-07-05,9,3,2"])
    write_plan([
      "1,\u{1b}[2J,2027-07-01,2027-07-04",
      "2,V1,2027-07-04,2027-07-05",
      "\u{1b}[2J,\u{1b}[2J,2027-07-04,2027-07-05",
    ])

    text = printed("berths bookings --previous plan --today 2027-07-02")
    expect text.contains("Changes") and text.contains("Cut short") and not text.contains("\u{1b}")
    expect text.contains("Not in the bookings file")
  })
}

test "rows of the previous plan that overlap for one booking are a mistake" with scenarios {
  with_tool(() => {
    rows = plan_header + "1,V1,2027-07-01,2027-07-04\n1,V2,2027-07-03,2027-07-05\n"
    write_file("plan", rows)
    run = run_command("berths bookings --previous plan --today 2027-07-02 --save plan")
    expect run == CommandResult {
      exit_code: 2,
      stderr: "berth-planner: plan: two rows for booking 1 overlap, on line 3\n",
    }

    expect scenarios.read_file("plan") == rows
  })
}

test "--previous and --today need each other, a file and a real date" with scenarios {
  with_tool(() => {
    write_plan([])
    options = each(
      "--previous plan",
      "--today 2027-07-02",
      "--previous plan --today 2027-02-30",
      "--previous missing --today 2027-07-02",
    )

    run = run_command("berths bookings {options}")
    expect run.exit_code == 2 and run.stdout == ""
  })
}
