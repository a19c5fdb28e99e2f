// These tests run the real main on a simulated machine.
import random
import sim
import server/scenarios {
  CommandResult, check_all_or_nothing, run_command, start_command, write_file,
}
import ./examples { absences_header, berths_header, bookings_header, plan_header }

const example_berths: [u8] = embed "../example/berths.csv"
const example_bookings: [u8] = embed "../example/bookings.csv"
const example_absences: [u8] = embed "../example/absences.csv"
const example_plan: [u8] = embed "../example/plan.txt"

// The berths that most tests choose from.
const v1 = "V1,10,3.5,1.8,"
const v2 = "V2,14,4.5,2.4,"
const p1 = "P1,12,4,2,Ada"
const a10 = "A10,7.5,2.75,1.0,"

// Runs a test's commands on a machine that has the example's files.
fn with_tool(scene: fn()) {
  scenarios.run(main, autostart: false, () => {
    write_file("berths", example_berths)
    write_file("bookings", example_bookings)
    write_file("absences", example_absences)
    scene()
  })
}

// Each of these replaces a file with its headings and the rows.
fn write_berths(rows: [Str]) { write_file("berths", berths_header + rows.join("\n")) }
fn write_absences(rows: [Str]) { write_file("absences", absences_header + rows.join("\n")) }
fn write_bookings(rows: [Str]) { write_file("bookings", bookings_header + rows.join("\n")) }
fn write_plan(rows: [Str]) { write_file("plan", plan_header + rows.join("\n")) }

// The output of a run that has to succeed, with no warning.
fn printed(arguments: Str) -> Text {
  run = run_command(arguments)
  expect run.exit_code == 0 and run.stderr == ""
  run.stdout
}

test "the example" with scenarios {
  with_tool(() => {
    run = run_command("berths bookings --absences absences")
    expect run.exit_code == 0
    expect run.stdout.bytes == example_plan
  })
}

test "without absences, no holder's berth is lent" with scenarios {
  with_tool(() => {
    expect not run_command("berths bookings").stdout.contains("P1")
  })
}

test "nights without visitors are left out, up to the end of the calendar" with scenarios {
  with_tool(() => {
    write_berths(["V1,10,3,2,"])
    write_bookings(["2,Auk,9999-12-30,9999-12-31,9,3,2", "1,Tern,2028-02-29,2028-03-01,10,3,2"])
    expect printed("berths bookings") == """
      Night of Tue 2028-02-29
        V1  Tern (1)  arrives, last night

      Night of Thu 9999-12-30
        V1  Auk (2)  arrives, last night

      Placed 2 of 2 bookings, with 0 moves.

      """
  })
}

test "says in which dimensions a boat is too big" with scenarios {
  with_tool(() => {
    write_berths(["Long,20,3,2,", "Wide,10,5,2,"])
    write_bookings([
      "1,Cat,2027-07-01,2027-07-02,15,4,2",
      "2,Ark,2027-07-01,2027-07-02,20,5.25,2.001",
    ])
    expect printed("berths bookings") == """
      Not placed
        Cat (1), arriving 2027-07-01 and departing 2027-07-02
          No one berth is long, wide and deep enough for it.
        Ark (2), arriving 2027-07-01 and departing 2027-07-02
          It's too wide for every berth: its beam is 5.25, and the highest limit is 5.
          It's too deep for every berth: its draft is 2.001, and the highest limit is 2.

      Placed 0 of 2 bookings, with 0 moves.

      """
  })
}

test "no bookings, or no berths" with scenarios {
  with_tool(() => {
    write_berths(["V1,10,3,2,"])
    write_bookings([])
    expect printed("berths bookings") == "Placed 0 of 0 bookings, with 0 moves.\n"

    write_berths([])
    write_bookings(["1,Tern,2027-07-01,2027-07-02,9,3,2"])
    expect printed("berths bookings").contains("There are no berths.")
  })
}

test "a boat's name can't send codes to the terminal" with scenarios {
  with_tool(() => {
    row = ",\u{1b}[2J,2027-07-01,2027-07-02,9,3,2"
    write_berths(["V1,10,3,2,"])
    write_bookings(["1{row}", "2{row}"])
    expect not printed("berths bookings").contains("\u{1b}")
  })
}

test "a bad file or option gives exit code 2, and no plan" with scenarios {
  with_tool(() => {
    expect run_command("berths x")
      == CommandResult { exit_code: 2, stderr: "berth-planner: x: no such file or folder\n" }
    expect run_command("berths bookings --absences berths") == CommandResult {
      exit_code: 2,
      stderr: "berth-planner: berths: there's no column called leaves, on line 1\n",
    }

    expect run_command("berths").exit_code == 2
  })
}

test "a second file of absences is refused, and doesn't hide the first" with scenarios {
  with_tool(() => {
    write_file("more", absences_header + "P2,2027-08-01,2027-08-03\n")
    run = run_command("berths bookings --absences absences --absences more")
    expect run.exit_code == 2 and run.stdout == ""
    expect run.stderr.contains("--absences was given twice")
  })
}

test "a reader that goes away ends the tool with 141" with scenarios {
  with_tool(() => {
    process = start_command("berths bookings")
    process.close_output()
    expect process.wait_for_exit(1m) == 141
  })
}

test "warns in the plan and on standard error if the search is cut short" with scenarios {
  with_tool(() => {
    write_berths(["Long,20,3,2,", "Wide,10,6,2,"])
    write_bookings([
      "1,Tern,2027-07-01,2027-07-03,9,3,2",
      "2,Eel,2027-07-01,2027-07-02,20,3,2",
      "3,Cat,2027-07-02,2027-07-03,10,6,2",
    ])
    expect printed("berths bookings")
      .ends_with("with 1 move.\nNo plan for the placed bookings has fewer moves.\n")

    run = run_command("berths bookings --effort 0")
    warning =
      "the search was cut short, so a plan with fewer moves may exist. The fewest possible is "
        + "from 0 to 1. A higher --effort searches for longer.\n"
    expect run.exit_code == 0
    expect run.stdout.ends_with("with 1 move.\nWARNING: {warning}")
    expect run.stderr == "berth-planner: warning: {warning}"
  })
}

test "on a terminal, the warning is shown just once" with scenarios {
  with_tool(() => {
    process = start_command("berths bookings --absences absences --effort 0", has_terminal: true)
    expect process.wait_for_exit(1m) == 0
    expect process.terminal_output().count("the search was cut short") == 1
  })
}

test "--save also writes a row for each spell in a berth, in order of date" with scenarios {
  with_tool(() => {
    run = run_command("berths bookings --absences absences --save plan")
    expect run.exit_code == 0 and run.stdout.bytes == example_plan
    expect scenarios.read_file("plan") == """
      booking,berth,from,to
      101,V1,2027-07-01,2027-07-04
      102,V2,2027-07-01,2027-07-03
      103,P1,2027-07-02,2027-07-03
      103,V2,2027-07-03,2027-07-05

      """
  })
}

test "a plan that can't be saved gives exit code 3, and isn't printed" with scenarios {
  with_tool(() => {
    expect run_command("berths bookings --save nowhere/plan") == CommandResult {
      exit_code: 3,
      stderr: "berth-planner: the plan wasn't saved: nowhere/plan: no such file or folder\n",
    }
  })
}

const old_plan = plan_header + "101,V2,2027-07-01,2027-07-02\n"
const carrying_on = "--previous plan --today 2027-07-01"

test "a run that fails leaves the saved plan as it was" with scenarios {
  with_tool(() => {
    (saved, options) = each((old_plan, carrying_on), ("", ""))
    write_file("plan", saved)
    expect run_command("berths absences --save plan {options}").exit_code == 2

    process = start_command("berths bookings --save plan {options}")
    process.close_output()
    expect process.wait_for_exit(1m) == 141
    expect scenarios.read_file("plan") == saved
  })
}

test "a crash or a failing disk leaves the old plan or the new one" with scenarios {
  with_tool(() => {
    write_file("plan", old_plan)
    check_all_or_nothing("berths bookings --save plan {carrying_on}")
  })
}

test "a crash or a failing disk leaves no half-written first plan" with scenarios {
  with_tool(() => {
    if each(false, true) { write_file("plan", "") }
    check_all_or_nothing("berths bookings --save plan")
  })
}

test "the plan isn't saved over the berths, the bookings or the absences" with scenarios {
  with_tool(() => {
    name = each("berths", "bookings", "absences")
    before = scenarios.read_file_bytes(name)
    run = run_command("berths bookings --absences absences --save ./{name}")
    expect run.exit_code == 2 and run.stdout == "" and scenarios.read_file_bytes(name) == before
  })
}

test "carries on from a saved plan, and saves over it" with scenarios {
  with_tool(() => {
    write_berths([v1, v2])
    bookings: List<Str> = [
      "1,Tern,2027-07-01,2027-07-03,9,3,1.5",
      "2,Skua,2027-07-02,2027-07-06,9,3,1.5",
      "3,Petrel,2027-07-01,2027-07-02,13,4.2,2.1",
    ]
    write_bookings(bookings)
    expect printed("berths bookings --save plan") == """
      Night of Thu 2027-07-01
        V1  Tern (1)    arrives
        V2  Petrel (3)  arrives, last night

      Night of Fri 2027-07-02
        V1  Tern (1)  last night
        V2  Skua (2)  arrives

      Night of Sat 2027-07-03
        V2  Skua (2)

      Night of Sun 2027-07-04
        V2  Skua (2)

      Night of Mon 2027-07-05
        V2  Skua (2)  last night

      Placed 3 of 3 bookings, with 0 moves.

      """

    nights_and_moves = """
      Night of Sat 2027-07-03
        V1  Skua (2)    MOVES from V2
        V2  Puffin (4)  arrives

      Night of Sun 2027-07-04
        V1  Skua (2)
        V2  Puffin (4)  last night

      Night of Mon 2027-07-05
        V1  Skua (2)  last night

      Moves
        Sat 2027-07-03  Skua (2)  from V2 to V1
      """
    changes = """
      Changes
        Sat 2027-07-03  Skua (2)    was V2, now V1
        Sat 2027-07-03  Puffin (4)  was not placed, now V2
      """
    summary = """
      Placed 2 of 2 bookings, with 1 move.
      No plan for the placed bookings has fewer moves.
      """

    // The second run carries on from what the first saved, and so has no changes.
    write_bookings(bookings + ["4,Puffin,2027-07-03,2027-07-05,13,4.2,2.1"])
    again = "berths bookings --previous plan --today 2027-07-03 --save plan"
    expect printed(again) == "{nights_and_moves}\n\n{changes}\n\n{summary}\n"
    expect printed(again) == "{nights_and_moves}\n\n{summary}\n"

    expect scenarios.read_file("plan") == """
      booking,berth,from,to
      1,V1,2027-07-01,2027-07-03
      3,V2,2027-07-01,2027-07-02
      2,V2,2027-07-02,2027-07-03
      2,V1,2027-07-03,2027-07-06
      4,V2,2027-07-03,2027-07-05

      """
  })
}

test "a promise outranks a new booking, and one that's overdue is refused" with scenarios {
  with_tool(() => {
    write_berths([v1])
    write_bookings([
      "2,Skua,2027-07-04,2027-07-07,9,3,1.5",
      "3,Petrel,2027-07-06,2027-07-08,9,3,1.5",
      "4,Puffin,2027-07-01,2027-07-03,9,3,1.5",
      "5,Auk,2027-07-02,2027-07-05,9,3,1.5",
      "6,Fulmar,2027-07-04,2027-07-05,9,3,1.5",
    ])
    write_plan([
      "4,V1,2027-07-01,2027-07-03",
      "1,V1,2027-07-03,2027-07-06",
      "3,V1,2027-07-06,2027-07-08",
    ])

    expect printed("berths bookings --previous plan --today 2027-07-03") == """
      Night of Sun 2027-07-04
        V1  Fulmar (6)  arrives, last night

      Night of Tue 2027-07-06
        V1  Petrel (3)  arrives

      Night of Wed 2027-07-07
        V1  Petrel (3)  last night

      Changes
        Sun 2027-07-04  Fulmar (6)  was not placed, now V1

      Not placed
        Skua (2), arriving 2027-07-04 and departing 2027-07-07
          Earlier bookings need every open berth that it fits on the night of 2027-07-06.
        Auk (5), arriving 2027-07-02 and departing 2027-07-05
          It was due before today, and had no berth last night.

      Not in the bookings file
        1  V1  from 2027-07-03 to 2027-07-06

      Placed 2 of 4 bookings, with 0 moves.

      """
  })
}

test "an extension gives way to promised nights" with scenarios {
  with_tool(() => {
    write_berths([v1, v2])
    write_bookings([
      "1,Tern,2027-07-01,2027-07-07,9,3,1.5",
      "2,Skua,2027-07-01,2027-07-04,13,4.2,2.1",
      "3,Petrel,2027-07-05,2027-07-06,9,3,1.5",
      "4,Puffin,2027-07-03,2027-07-06,13,4.2,2.1",
    ])
    write_plan([
      "1,V1,2027-07-01,2027-07-03",
      "2,V2,2027-07-01,2027-07-03",
      "4,V2,2027-07-03,2027-07-06",
      "3,V1,2027-07-05,2027-07-06",
    ])

    expect printed("berths bookings --previous plan --today 2027-07-03") == """
      Night of Sat 2027-07-03
        V1  Tern (1)
        V2  Puffin (4)  arrives

      Night of Sun 2027-07-04
        V1  Tern (1)    last night
        V2  Puffin (4)

      Night of Mon 2027-07-05
        V1  Petrel (3)  arrives, last night
        V2  Puffin (4)  last night

      Changes
        Sat 2027-07-03  Tern (1)  was not placed, now V1

      Cut short
        Tern (1) has to leave on 2027-07-05, not 2027-07-07
          Earlier bookings need every open berth that it fits on the night of 2027-07-05.

      Not placed
        Skua (2), arriving 2027-07-01 and departing 2027-07-04
          Earlier bookings need every open berth that it fits on the night of 2027-07-03.

      Placed 3 of 4 bookings, with 0 moves.

      """
  })
}

test "a berth that's gone, and a holder who returns early" with scenarios {
  with_tool(() => {
    write_berths([v1, p1])
    write_absences(["P1,2027-07-01,2027-07-05"])
    write_bookings([
      "1,Tern,2027-07-04,2027-07-06,11,3.8,1.9",
      "2,Skua,2027-07-01,2027-07-07,11,3.8,1.9",
      "3,Petrel,2027-07-02,2027-07-04,9,3,1.5",
    ])
    write_plan([
      "2,P1,2027-07-01,2027-07-07",
      "3,V9,2027-07-02,2027-07-04",
      "1,V9,2027-07-04,2027-07-06",
    ])

    expect printed("berths bookings --absences absences --previous plan --today 2027-07-03") == """
      Night of Sat 2027-07-03
        V1  Petrel (3)  MOVES from V9, last night
        P1  Skua (2)    lent by Ada

      Night of Sun 2027-07-04
        P1  Skua (2)  last night, lent by Ada

      Moves
        Sat 2027-07-03  Petrel (3)  from V9 to V1

      Changes
        Sat 2027-07-03  Petrel (3)  was V9, now V1
        Sun 2027-07-04  Tern (1)    was V9, now not placed
        Mon 2027-07-05  Skua (2)    was P1, now not placed

      Cut short
        Skua (2) has to leave on 2027-07-05, not 2027-07-07
          It only fits berths whose holders aren't away on the night of 2027-07-05.

      Not placed
        Tern (1), arriving 2027-07-04 and departing 2027-07-06
          It only fits berths whose holders aren't away on the night of 2027-07-05.
          Earlier bookings need every open berth that it fits on the night of 2027-07-04.

      Placed 2 of 3 bookings, with 1 move.
      No plan for the placed bookings has fewer moves.

      """
  })
}

test "changes a promised berth to save a move, and no more than it has to" with scenarios {
  with_tool(() => {
    write_berths(["A1,10,3.5,1.8,", "A2,10,3.5,1.8,", "A3,10,3.5,1.8,"])
    write_bookings([
      "1,Tern,2027-07-01,2027-07-07,9,3,1.5",
      "2,Skua,2027-07-01,2027-07-04,9,3,1.5",
      "3,Petrel,2027-07-05,2027-07-06,9,3,1.5",
      "4,Puffin,2027-07-03,2027-07-07,9,3,1.5",
      "5,Auk,2027-07-07,2027-07-08,9,3,1.5",
    ])
    write_plan([
      "1,A3,2027-07-01,2027-07-07",
      "2,A1,2027-07-01,2027-07-04",
      "3,A2,2027-07-05,2027-07-06",
      "5,A2,2027-07-07,2027-07-08",
    ])

    expect printed("berths bookings --previous plan --today 2027-07-03") == """
      Night of Sat 2027-07-03
        A1  Skua (2)    last night
        A2  Puffin (4)  arrives
        A3  Tern (1)

      Night of Sun 2027-07-04
        A2  Puffin (4)
        A3  Tern (1)

      Night of Mon 2027-07-05
        A1  Petrel (3)  arrives, last night
        A2  Puffin (4)
        A3  Tern (1)

      Night of Tue 2027-07-06
        A2  Puffin (4)  last night
        A3  Tern (1)    last night

      Night of Wed 2027-07-07
        A2  Auk (5)  arrives, last night

      Changes
        Sat 2027-07-03  Puffin (4)  was not placed, now A2
        Mon 2027-07-05  Petrel (3)  was A2, now A1

      Placed 5 of 5 bookings, with 0 moves.

      """
  })
}

test "rows of the previous plan that overlap for one booking are a mistake" with scenarios {
  with_tool(() => {
    rows = plan_header + "1,V1,2027-07-01,2027-07-04\n1,V2,2027-07-03,2027-07-05\n"
    write_file("plan", rows)
    run = run_command("berths bookings --previous plan --today 2027-07-02 --save plan")
    expect run == CommandResult {
      exit_code: 2,
      stderr: "berth-planner: plan: two rows for booking 1 overlap, on line 3\n",
    }

    expect scenarios.read_file("plan") == rows
  })
}

test "--previous and --today need each other, a file and a real date" with scenarios {
  with_tool(() => {
    write_plan([])
    options = each(
      "--previous plan",
      "--today 2027-07-02",
      "--previous plan --today 2027-02-30",
      "--previous missing --today 2027-07-02",
    )

    run = run_command("berths bookings {options}")
    expect run.exit_code == 2 and run.stdout == ""
  })
}

test "today may be at either end of the calendar" with scenarios {
  with_tool(() => {
    _ = printed("berths bookings --save plan")
    saved = scenarios.read_file("plan")
    expect printed("berths bookings --previous plan --today 9999-12-31 --save plan")
      == "Placed 0 of 0 bookings, with 0 moves.\n"
    expect scenarios.read_file("plan") == saved
    expect printed("berths bookings --previous plan --today 0000-01-01")
      == printed("berths bookings")
  })
}

test "names from a previous plan can't send codes to the terminal either" with scenarios {
  with_tool(() => {
    write_berths(["V1,10,3,2,"])
    write_bookings(["1,\u{1b}[2J,2027-07-01,2027-07-09,9,3,2", "2,Auk,2027-07-04,2027-07-05,9,3,2"])
    write_plan([
      "1,\u{1b}[2J,2027-07-01,2027-07-04",
      "2,V1,2027-07-04,2027-07-05",
      "\u{1b}[2J,\u{1b}[2J,2027-07-04,2027-07-05",
    ])

    text = printed("berths bookings --previous plan --today 2027-07-02")
    expect text.contains("Changes") and text.contains("Cut short") and not text.contains("\u{1b}")
    expect text.contains("Not in the bookings file")
  })
}

test "--free lists a berth whose visitor leaves that day, until the next arrives" with scenarios {
  with_tool(() => {
    write_berths([v1, v2, a10])
    write_bookings([
      "1,Tern,2027-07-01,2027-07-03,9,3,1.5",
      "2,Skua,2027-07-01,2027-07-02,13,4.2,2.1",
      "3,Petrel,2027-07-06,2027-07-07,13,4.2,2.1",
      "4,Puffin,2027-07-04,2027-07-05,13,4.2,2.1",
    ])

    expect printed("berths bookings --free 2027-07-02") == """
      Night of Thu 2027-07-01
        V1  Tern (1)  arrives
        V2  Skua (2)  arrives, last night

      Night of Fri 2027-07-02
        V1  Tern (1)  last night

      Night of Sun 2027-07-04
        V2  Puffin (4)  arrives, last night

      Night of Tue 2027-07-06
        V2  Petrel (3)  arrives, last night

      Free on the night of Fri 2027-07-02
        V2   14 x 4.5 x 2.4  leave by 2027-07-04
        A10  7.5 x 2.75 x 1  no limit

      Placed 4 of 4 bookings, with 0 moves.

      """
  })
}

test "--free says when no berth is free, after the other sections" with scenarios {
  with_tool(() => {
    write_berths([v1])
    write_bookings(["1,Tern,2027-07-01,2027-07-03,9,3,1.5", "2,Skua,2027-07-02,2027-07-04,9,3,1.5"])

    expect printed("berths bookings --free 2027-07-01") == """
      Night of Thu 2027-07-01
        V1  Tern (1)  arrives

      Night of Fri 2027-07-02
        V1  Tern (1)  last night

      Not placed
        Skua (2), arriving 2027-07-02 and departing 2027-07-04
          Earlier bookings need every open berth that it fits on the night of 2027-07-02.

      Free on the night of Thu 2027-07-01
        None

      Placed 1 of 2 bookings, with 0 moves.

      """
  })
}

test "--free lists a holder's berth while they're away, even before the first booking"
    with scenarios {
  with_tool(() => {
    write_berths([v1, p1])
    write_absences(["P1,2027-06-26,2027-07-21"])
    write_bookings([
      "1,Tern,2027-07-03,2027-07-05,11,3.8,1.9",
      "2,Skua,2027-07-04,2027-07-05,9,3,1.5",
    ])

    expect printed("berths bookings --absences absences --free 2027-07-01") == """
      Night of Sat 2027-07-03
        P1  Tern (1)  arrives, lent by Ada

      Night of Sun 2027-07-04
        V1  Skua (2)  arrives, last night
        P1  Tern (1)  last night, lent by Ada

      Free on the night of Thu 2027-07-01
        V1  10 x 3.5 x 1.8  leave by 2027-07-04
        P1  12 x 4 x 2      leave by 2027-07-03

      Placed 2 of 2 bookings, with 0 moves.

      """
  })
}

test "--free keeps the order of the berths file, and needs no bookings" with scenarios {
  with_tool(() => {
    write_berths([v2, v1])
    write_bookings([])

    expect printed("berths bookings --free 2027-07-10") == """
      Free on the night of Sat 2027-07-10
        V2  14 x 4.5 x 2.4  no limit
        V1  10 x 3.5 x 1.8  no limit

      Placed 0 of 0 bookings, with 0 moves.

      """
  })
}

test "--free goes by the new plan, and not the previous one" with scenarios {
  with_tool(() => {
    write_berths([v1, v2, a10])
    write_bookings([
      "1,Tern,2027-07-01,2027-07-05,9,3,1.5",
      "2,Skua,2027-07-03,2027-07-04,13,4.2,2.1",
    ])
    write_plan(["1,V2,2027-07-01,2027-07-05"])

    expect printed("berths bookings --previous plan --today 2027-07-03 --free 2027-07-04") == """
      Night of Sat 2027-07-03
        V1  Tern (1)  MOVES from V2
        V2  Skua (2)  arrives, last night

      Night of Sun 2027-07-04
        V1  Tern (1)  last night

      Moves
        Sat 2027-07-03  Tern (1)  from V2 to V1

      Changes
        Sat 2027-07-03  Tern (1)  was V2, now V1
        Sat 2027-07-03  Skua (2)  was not placed, now V2

      Free on the night of Sun 2027-07-04
        V2   14 x 4.5 x 2.4  no limit
        A10  7.5 x 2.75 x 1  no limit

      Placed 2 of 2 bookings, with 1 move.
      No plan for the placed bookings has fewer moves.

      """
  })
}

test "--free gives a holder's return as the day to leave by" with scenarios {
  with_tool(() => {
    write_bookings([])
    expect printed("berths bookings --absences absences --free 2027-07-02") == """
      Free on the night of Fri 2027-07-02
        V1  10 x 3.5 x 1.8  no limit
        V2  14 x 4.5 x 2.4  no limit
        P1  12 x 4 x 2      leave by 2027-07-03

      Placed 0 of 0 bookings, with 0 moves.

      """
    expect not printed("berths bookings --absences absences --free 2027-07-03").contains("P1")
  })
}

test "--free needs a real date that isn't before --today" with scenarios {
  with_tool(() => {
    write_file("plan", plan_header)
    options = each(
      "--free 2027-06-31",
      "--free tonight",
      "--free",
      "--previous plan --today 2027-07-03 --free 2027-07-02",
    )

    run = run_command("berths bookings --save plan {options}")
    expect run.exit_code == 2 and run.stdout == "" and run.stderr.lines()[0].contains("--free")
    expect scenarios.read_file("plan") == plan_header
  })
}

test "--free changes nothing else that's printed or saved" with scenarios {
  with_tool(() => {
    _ = printed("berths bookings --save plan")
    options = each("--effort 0", "--previous plan --today 2027-07-02")
    plain = run_command("berths bookings --absences absences {options} --save plain")
    run = run_command("berths bookings --absences absences {options} --save free --free 2027-07-02")

    (before, some(rest)) = run.stdout.cut_text("Free on") else panic("the section is printed")
    (_, some(after)) = rest.cut_text("\n\n") else panic("a blank line follows it")
    expect CommandResult { ..run, stdout: before + after } == plain
    expect after.starts_with("Placed")
    expect scenarios.read_file("free") == scenarios.read_file("plain")
  })
}

test "--free may be at either end of the calendar" with scenarios {
  with_tool(() => {
    write_berths(["V1,100,3,0.125,"])
    write_bookings(["1,Auk,9999-12-30,9999-12-31,9,3,0.1"])
    expect printed("berths bookings --free 0000-01-01")
      .contains("Sat 0000-01-01\n  V1  100 x 3 x 0.125  leave by 9999-12-30\n\n")
    expect printed("berths bookings --free 9999-12-31")
      .contains("Fri 9999-12-31\n  V1  100 x 3 x 0.125  no limit\n\n")
  })
}

test "a free berth's name can't send codes to the terminal" with scenarios {
  with_tool(() => {
    write_berths(["\u{1b}[2J,1,1,1,"])
    text = printed("berths bookings --free 2027-07-01")
    expect text.contains("no limit") and not text.contains("\u{1b}")
  })
}

test "a boat that can't come early keeps its promised nights" with scenarios {
  with_tool(() => {
    write_berths([v1])
    write_bookings([
      "1,Tern,2027-07-02,2027-07-06,9,3,1.5",
      "2,Skua,2027-07-02,2027-07-03,9,3,1.5",
      "5,Auk,2027-07-04,2027-07-05,9,3,1.5",
    ])
    write_plan(["2,V1,2027-07-02,2027-07-03", "1,V1,2027-07-03,2027-07-06"])

    expect printed("berths bookings --previous plan --today 2027-07-01") == """
      Night of Fri 2027-07-02
        V1  Skua (2)  arrives, last night

      Night of Sat 2027-07-03
        V1  Tern (1)  arrives

      Night of Sun 2027-07-04
        V1  Tern (1)

      Night of Mon 2027-07-05
        V1  Tern (1)  last night

      Cut short
        Tern (1) has to arrive on 2027-07-03, not 2027-07-02
          Earlier bookings need every open berth that it fits on the night of 2027-07-02.

      Not placed
        Auk (5), arriving 2027-07-04 and departing 2027-07-05
          Earlier bookings need every open berth that it fits on the night of 2027-07-04.

      Placed 2 of 3 bookings, with 0 moves.

      """
  })
}

test "early nights are granted backwards, and a stay can be cut short at both ends" with scenarios {
  with_tool(() => {
    write_berths([p1])
    write_absences(["P1,2027-07-01,2027-07-07"])
    write_bookings([
      "5,Auk,2027-07-02,2027-07-03,9,3,1.5",
      "1,Tern,2027-07-01,2027-07-08,9,3,1.5",
      "3,Petrel,2027-07-03,2027-07-04,9,3,1.5",
      "4,Puffin,2027-07-01,2027-07-02,9,3,1.5",
    ])
    write_plan(["1,P1,2027-07-05,2027-07-06"])

    expect printed("berths bookings --absences absences --previous plan --today 2027-07-01") == """
      Night of Thu 2027-07-01
        P1  Puffin (4)  arrives, last night, lent by Ada

      Night of Fri 2027-07-02
        P1  Auk (5)  arrives, last night, lent by Ada

      Night of Sat 2027-07-03
        P1  Tern (1)  arrives, lent by Ada

      Night of Sun 2027-07-04
        P1  Tern (1)  lent by Ada

      Night of Mon 2027-07-05
        P1  Tern (1)  lent by Ada

      Night of Tue 2027-07-06
        P1  Tern (1)  last night, lent by Ada

      Changes
        Thu 2027-07-01  Puffin (4)  was not placed, now P1
        Fri 2027-07-02  Auk (5)     was not placed, now P1
        Sat 2027-07-03  Tern (1)    was not placed, now P1

      Cut short
        Tern (1) has to arrive on 2027-07-03, not 2027-07-01
          Earlier bookings need every open berth that it fits on the night of 2027-07-02.
        Tern (1) has to leave on 2027-07-07, not 2027-07-08
          It only fits berths whose holders aren't away on the night of 2027-07-07.

      Not placed
        Petrel (3), arriving 2027-07-03 and departing 2027-07-04
          Earlier bookings need every open berth that it fits on the night of 2027-07-03.

      Placed 3 of 4 bookings, with 0 moves.

      """
  })
}

test "a boat that was due before today may come early, but not if its promise has no room"
    with scenarios {
  with_tool(() => {
    write_berths([v1, p1])
    write_absences(["P1,2027-07-01,2027-07-04"])
    write_bookings([
      "1,Tern,2027-07-01,2027-07-04,9,3,1.5",
      "2,Skua,2027-07-03,2027-07-05,11,3.8,1.9",
      "3,Petrel,2027-07-02,2027-07-03,11,3.8,1.9",
    ])
    write_plan(["1,V1,2027-07-03,2027-07-04", "2,P1,2027-07-04,2027-07-05"])

    expect printed("berths bookings --absences absences --previous plan --today 2027-07-02") == """
      Night of Fri 2027-07-02
        V1  Tern (1)    arrives
        P1  Petrel (3)  arrives, last night, lent by Ada

      Night of Sat 2027-07-03
        V1  Tern (1)  last night

      Changes
        Fri 2027-07-02  Tern (1)    was not placed, now V1
        Fri 2027-07-02  Petrel (3)  was not placed, now P1
        Sun 2027-07-04  Skua (2)    was P1, now not placed

      Not placed
        Skua (2), arriving 2027-07-03 and departing 2027-07-05
          It only fits berths whose holders aren't away on the night of 2027-07-04.

      Placed 2 of 3 bookings, with 0 moves.

      """
  })
}

const refusal_to_replace = "berth-planner: plan already has something in it. Give --previous and "
  + "--today to carry on from it, or remove the file to start afresh\n"

test "forgetting --previous doesn't overwrite the season" with scenarios {
  with_tool(() => {
    rows = plan_header + "1,V1,2027-07-01,2027-07-02\n"
    write_file("plan", rows)
    expect run_command("berths bookings --save plan")
      == CommandResult { exit_code: 2, stderr: refusal_to_replace }
    expect scenarios.read_file("plan") == rows
  })
}

test "without --previous, only an empty file is saved over" (contents: List<u8>) with scenarios {
  with_tool(() => {
    write_file("plan", contents)
    run = run_command("berths bookings --save plan {each("", "--free 2027-07-02", "--effort 0")}")
    if contents.is_empty() {
      _ = printed("berths bookings --save new")
      expect run.exit_code == 0 and scenarios.read_file("plan") == scenarios.read_file("new")
    } else {
      expect run == CommandResult { exit_code: 2, stderr: refusal_to_replace }
      expect scenarios.read_file_bytes("plan") == contents
    }
  })
}

test "of two runs at once without --previous, just one saves its plan" with scenarios {
  with_tool(() => {
    _ = printed("berths bookings --save first")
    _ = printed("berths bookings --absences absences --save second")
    if each(false, true) { write_file("plan", "") }

    operation = each(1..=60)
    (first, paused) = sim.pause_at_file_operation(
      operation,
      5s,  // After a minute, the paused operation itself would time out.
      () => run_command("berths bookings --save plan"),
      _ => run_command("berths bookings --absences absences --save plan"),
    )

    // So no operation was left out.
    if operation == 60 { expect paused is none }

    second = paused else return
    expect (first.exit_code, second.exit_code) is (0, 2) | (2, 0)
    winner = if first.exit_code == 0 { "first" } else { "second" }
    expect scenarios.read_file("plan") == scenarios.read_file(winner)
  })
}

test "ditto marks don't swallow a booking, or give it another's dates" with scenarios {
  with_tool(() => {
    under_notes = """
      booking,boat,arrives,departs,length,beam,draft,notes
      1,Tern,2027-07-01,2027-07-02,9,3,1.5,rally
      2,Skua,2027-07-02,2027-07-03,9,3,1.5,"
      3,Petrel,2027-07-03,2027-07-04,9,3,1.5,"

      """
    under_boat = """
      booking,boat,arrives,departs,length,beam,draft
      1,Tern,2027-07-01,2027-07-02,9,3,1.5
      2,",2027-07-02,2027-07-03,9,3,1.5
      3,",2027-07-03,2027-07-04,9,3,1.5

      """
    write_file("bookings", each(under_notes, under_boat))
    expect run_command("berths bookings") == CommandResult {
      exit_code: 2,
      stderr: "berth-planner: bookings: a quote looks like a ditto mark (write the value out), "
        + "on line 3\n",
    }
  })
}

test "a note may run over several lines, and a boat that has room comes early" with scenarios {
  with_tool(() => {
    write_berths([v1])
    write_file(
      "bookings",
      """
        booking,boat,arrives,departs,length,beam,draft,notes
        5,Auk,2027-07-05,2027-07-06,9,3,1.5,"Arrives late,
        needs power"
        2,Skua,2027-07-02,2027-07-06,9,3,1.5,
        """,
    )
    write_plan(["2,V1,2027-07-03,2027-07-06"])

    expect printed("berths bookings --previous plan --today 2027-07-01") == """
      Night of Fri 2027-07-02
        V1  Skua (2)  arrives

      Night of Sat 2027-07-03
        V1  Skua (2)

      Night of Sun 2027-07-04
        V1  Skua (2)

      Night of Mon 2027-07-05
        V1  Skua (2)  last night

      Changes
        Fri 2027-07-02  Skua (2)  was not placed, now V1

      Not placed
        Auk (5), arriving 2027-07-05 and departing 2027-07-06
          Earlier bookings need every open berth that it fits on the night of 2027-07-05.

      Placed 1 of 2 bookings, with 0 moves.

      """
  })
}

test "rows of the previous plan whose booking is missing are listed, and their berths are freed"
    with scenarios {
  with_tool(() => {
    write_berths([v1, v2])
    write_bookings(["007,Tern,2027-07-01,2027-07-05,9,3,1.5"])
    write_plan([
      "7,V1,2027-07-01,2027-07-05",
      "12,V2,2027-07-01,2027-07-02",
      "30,V2,2027-07-03,2027-07-05",
      "30,V1,2027-07-05,2027-07-07",
    ])

    expect printed("berths bookings --previous plan --today 2027-07-02 --free 2027-07-02") == """
      Not placed
        Tern (007), arriving 2027-07-01 and departing 2027-07-05
          It was due before today, and had no berth last night.

      Not in the bookings file
        7   V1  from 2027-07-01 to 2027-07-05
        30  V2  from 2027-07-03 to 2027-07-05
        30  V1  from 2027-07-05 to 2027-07-07

      Free on the night of Fri 2027-07-02
        V1  10 x 3.5 x 1.8  no limit
        V2  14 x 4.5 x 2.4  no limit

      Placed 0 of 1 booking, with 0 moves.

      """
  })
}

test "just the rows with nights left and no booking are listed, as they're written" (seed: u32)
    with scenarios {
  with_tool(() => {
    var rng = random.new(seed), bookings = copy bookings_header
    var rows = List<(Text, Text, Int, Int, Bool)>()
    for name in ["a1", "b1", "c1", "d1"] {
      // A booking that's in the file may be over by today, which is the 4th, or fit no berth.
      is_booked = rng.chance(0.5)
      if is_booked {
        dates = "2027-07-01,2027-07-0{rng.between(2, 9)}"
        bookings.add("{name},Tern,{dates},{rng.between(9, 20)},3,1\n")
      }

      var from = rng.between(1, 5)
      while from < 8 and rng.chance(0.8) {
        to = from + rng.between(1, 2)
        spelled = if rng.chance(0.5) { name.upper_ascii() } else { Text(name) }
        berth = "{if rng.chance(0.5) { "V" } else { "v" }}{rng.between(1, 3)}"
        rows.push((spelled, berth, from, to, is_booked))
        from = to
      }
    }

    rng.shuffle(edit rows)
    var plan = copy plan_header, listed = ""
    for (name, berth, from, to, is_booked) in rows {
      plan.add("{name},{berth},2027-07-0{from},2027-07-0{to}\n")
      if to > 4 and not is_booked {
        listed.add("  {name}  {berth}  from 2027-07-0{from} to 2027-07-0{to}\n")
      }
    }

    write_file("bookings", bookings)
    write_file("plan", plan)
    text = printed("berths bookings --previous plan --today 2027-07-04 {each("", "--save plan")}")
    if listed.is_empty() {
      expect not text.contains("Not in the bookings file")
    } else {
      expect text.contains("Not in the bookings file\n{listed}\nPlaced")
    }
  })
}
