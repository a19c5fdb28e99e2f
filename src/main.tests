// These tests run the real main on a simulated machine. This file has the helpers, and the tests of
// a fresh plan and of runs that go wrong. The options that have more to them are tested in
// main_saving.tests, main_replanning.tests and main_free.tests.
import server/scenarios { CommandResult, run_command, start_command, write_file }
import ./examples { absences_header, berths_header, bookings_header, plan_header }

const example_berths: [u8] = embed "../example/berths.csv"
const example_bookings: [u8] = embed "../example/bookings.csv"
const example_absences: [u8] = embed "../example/absences.csv"
pub const example_plan: [u8] = embed "../example/plan.txt"

// The berths that most tests choose from.
pub const v1 = "V1,10,3.5,1.8,"
pub const v2 = "V2,14,4.5,2.4,"
pub const p1 = "P1,12,4,2,Ada"
pub const a10 = "A10,7.5,2.75,1.0,"

// Runs a test's commands on a machine that has the example's files.
pub fn with_tool(scene: fn()) {
  scenarios.run(main, autostart: false, () => {
    write_file("berths", example_berths)
    write_file("bookings", example_bookings)
    write_file("absences", example_absences)
    scene()
  })
}

// Each of these replaces a file with its headings and the rows.
pub fn write_berths(rows: [Str]) { write_file("berths", berths_header + rows.join("\n")) }
pub fn write_absences(rows: [Str]) { write_file("absences", absences_header + rows.join("\n")) }
pub fn write_bookings(rows: [Str]) { write_file("bookings", bookings_header + rows.join("\n")) }
pub fn write_plan(rows: [Str]) { write_file("plan", plan_header + rows.join("\n")) }

// The output of a run that has to succeed, with no warning.
pub fn printed(arguments: Str) -> Text {
  run = run_command(arguments)
  expect run.exit_code == 0 and run.stderr == ""
  run.stdout
}

test "the example" with scenarios {
  with_tool(() => {
    run = run_command("berths bookings --absences absences")
    expect run.exit_code == 0
    expect run.stdout.bytes == example_plan
  })
}

test "without absences, no holder's berth is lent" with scenarios {
  with_tool(() => {
    expect not run_command("berths bookings").stdout.contains("P1")
  })
}

test "nights without visitors are left out, up to the end of the calendar" with scenarios {
  with_tool(() => {
    write_berths(["V1,10,3,2,"])
    write_bookings(["2,Auk,9999-12-30,9999-12-31,9,3,2", "1,Tern,2028-02-29,2028-03-01,10,3,2"])
    expect printed("berths bookings") == """
      Night of Tue 2028-02-29
        V1  Tern (1)  arrives, last night

      Night of Thu 9999-12-30
        V1  Auk (2)  arrives, last night

      Placed 2 of 2 bookings, with 0 moves.

      """
  })
}

test "says in which dimensions a boat is too big" with scenarios {
  with_tool(() => {
    write_berths(["Long,20,3,2,", "Wide,10,5,2,"])
    write_bookings([
      "1,Cat,2027-07-01,2027-07-02,15,4,2",
      "2,Ark,2027-07-01,2027-07-02,20,5.25,2.001",
    ])
    expect printed("berths bookings") == """
      Not placed
        Cat (1), arriving 2027-07-01 and departing 2027-07-02
          No one berth is long, wide and deep enough for it.
        Ark (2), arriving 2027-07-01 and departing 2027-07-02
          It's too wide for every berth: its beam is 5.25, and the highest limit is 5.
          It's too deep for every berth: its draft is 2.001, and the highest limit is 2.

      Placed 0 of 2 bookings, with 0 moves.

      """
  })
}

test "a boat may be just as big as its berth, or too big in every dimension" with scenarios {
  with_tool(() => {
    write_berths(["Long,20,3,2,", "Wide,10,6,2,"])
    write_bookings([
      "1,Tern,2027-07-01,2027-07-02,20,3,2",
      "2,Skua,2027-07-01,2027-07-02,15,4,2",
      "3,Petrel,2027-07-01,2027-07-03,20.001,6.25,2.5",
    ])

    expect printed("berths bookings") == """
      Night of Thu 2027-07-01
        Long  Tern (1)  arrives, last night

      Not placed
        Skua (2), arriving 2027-07-01 and departing 2027-07-02
          No one berth is long, wide and deep enough for it.
        Petrel (3), arriving 2027-07-01 and departing 2027-07-03
          It's too long for every berth: its length is 20.001, and the highest limit is 20.
          It's too wide for every berth: its beam is 6.25, and the highest limit is 6.
          It's too deep for every berth: its draft is 2.5, and the highest limit is 2.

      Placed 1 of 3 bookings, with 0 moves.

      """
  })
}

test "no bookings, or no berths" with scenarios {
  with_tool(() => {
    write_berths(["V1,10,3,2,"])
    write_bookings([])
    expect printed("berths bookings") == "Placed 0 of 0 bookings, with 0 moves.\n"

    write_berths([])
    write_bookings(["1,Tern,2027-07-01,2027-07-02,9,3,2"])
    expect printed("berths bookings").contains("There are no berths.")
  })
}

test "a boat's name can't send codes to the terminal" with scenarios {
  with_tool(() => {
    row = ",\u{1b}[2J,2027-07-01,2027-07-02,9,3,2"
    write_berths(["V1,10,3,2,"])
    write_bookings(["1{row}", "2{row}"])
    expect not printed("berths bookings").contains("\u{1b}")
  })
}

const warning = "the search was cut short, so a plan with fewer moves may exist. The fewest "
  + "possible is from 0 to 1. A higher --effort searches for longer.\n"

test "warns in the plan and on standard error if the search is cut short" with scenarios {
  with_tool(() => {
    write_berths(["Long,20,3,2,", "Wide,10,6,2,"])
    write_bookings([
      "1,Tern,2027-07-01,2027-07-03,9,3,2",
      "2,Eel,2027-07-01,2027-07-02,20,3,2",
      "3,Cat,2027-07-02,2027-07-03,10,6,2",
    ])
    expect printed("berths bookings")
      .ends_with("with 1 move.\nNo plan for the placed bookings has fewer moves.\n")

    run = run_command("berths bookings --effort 0")
    expect run.exit_code == 0
    expect run.stdout.ends_with("with 1 move.\nWARNING: {warning}")
    expect run.stderr == "berth-planner: warning: {warning}"
  })
}

test "a search that's cut short still prints a whole plan" with scenarios {
  with_tool(() => {
    write_berths(["Long,20,3,2,", "Wide,10,6,2,"])
    write_bookings([
      "1,Tern,2027-07-01,2027-07-03,9,3,1.5",
      "2,Skua,2027-07-01,2027-07-02,20,3,2",
      "3,Petrel,2027-07-02,2027-07-03,10,6,2",
    ])

    run = run_command("berths bookings --effort 0")
    expect run.exit_code == 0 and run.stderr.contains("warning")
    plan = """
      Night of Thu 2027-07-01
        Long  Skua (2)  arrives, last night
        Wide  Tern (1)  arrives

      Night of Fri 2027-07-02
        Long  Tern (1)    MOVES from Wide, last night
        Wide  Petrel (3)  arrives, last night

      Moves
        Fri 2027-07-02  Tern (1)  from Wide to Long

      Placed 3 of 3 bookings, with 1 move.

      """
    expect run.stdout == "{plan}WARNING: {warning}"
  })
}

test "on a terminal, the warning is shown just once" with scenarios {
  with_tool(() => {
    process = start_command("berths bookings --absences absences --effort 0", has_terminal: true)
    expect process.wait_for_exit(1m) == 0
    expect process.terminal_output().count("the search was cut short") == 1
  })
}

test "a bad file or option gives exit code 2, and no plan" with scenarios {
  with_tool(() => {
    expect run_command("berths x")
      == CommandResult { exit_code: 2, stderr: "berth-planner: x: no such file or folder\n" }
    expect run_command("berths bookings --absences berths") == CommandResult {
      exit_code: 2,
      stderr: "berth-planner: berths: there's no column called leaves, on line 1\n",
    }

    expect run_command("berths").exit_code == 2
  })
}

test "of several mistakes in the options, just one is reported, before any file is read"
    with scenarios {
  with_tool(() => {
    (options, message) = each(
      (
        "--today 2027-07-02 --free 2027-07-01 --save berths",
        "--previous and --today have to be given together (see --help)",
      ),
      (
        "--previous x --today 2027-07-02 --free 2027-07-01 --save berths",
        "--free can't be before --today",
      ),
      ("--save berths", "--save names the berths, bookings or absences file"),
      (
        "--save absences",
        "absences already has something in it. Give --previous and --today to carry on from it, "
          + "or remove the file to start afresh",
      ),
    )

    expect run_command("berths missing {options}")
      == CommandResult { exit_code: 2, stderr: "berth-planner: {message}\n" }
  })
}

test "a second file of absences is refused, and doesn't hide the first" with scenarios {
  with_tool(() => {
    write_file("more", absences_header + "P2,2027-08-01,2027-08-03\n")
    run = run_command("berths bookings --absences absences --absences more")
    expect run.exit_code == 2 and run.stdout == ""
    expect run.stderr.contains("--absences was given twice")
  })
}

test "ditto marks don't swallow a booking, or give it another's dates" with scenarios {
  with_tool(() => {
    under_notes = """
      booking,boat,arrives,departs,length,beam,draft,notes
      1,Tern,2027-07-01,2027-07-02,9,3,1.5,rally
      2,Skua,2027-07-02,2027-07-03,9,3,1.5,"
      3,Petrel,2027-07-03,2027-07-04,9,3,1.5,"

      """
    under_boat = """
      booking,boat,arrives,departs,length,beam,draft
      1,Tern,2027-07-01,2027-07-02,9,3,1.5
      2,",2027-07-02,2027-07-03,9,3,1.5
      3,",2027-07-03,2027-07-04,9,3,1.5

      """
    write_file("bookings", each(under_notes, under_boat))
    expect run_command("berths bookings") == CommandResult {
      exit_code: 2,
      stderr: "berth-planner: bookings: a quote looks like a ditto mark (write the value out), "
        + "on line 3\n",
    }
  })
}

test "a reader that goes away ends the tool with 141" with scenarios {
  with_tool(() => {
    process = start_command("berths bookings")
    process.close_output()
    expect process.wait_for_exit(1m) == 141
  })
}
