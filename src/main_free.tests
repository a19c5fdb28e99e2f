// The command with --free.
import server/scenarios { CommandResult, run_command, write_file }
import ./examples { plan_header }
import ./main {
  a10, p1, printed, v1, v2, with_tool, write_absences, write_berths, write_bookings, write_plan,
}

test "--free lists a berth whose visitor leaves that day, until the next arrives" with scenarios {
  with_tool(() => {
    write_berths([v1, v2, a10])
    write_bookings([
      "1,Tern,2027-07-01,2027-07-03,9,3,1.5",
      "2,Skua,2027-07-01,2027-07-02,13,4.2,2.1",
      "3,Petrel,2027-07-06,2027-07-07,13,4.2,2.1",
      "4,Puffin,2027-07-04,2027-07-05,13,4.2,2.1",
    ])

    expect printed("berths bookings --free 2027-07-02") == """
      Night of Thu 2027-07-01
        V1  Tern (1)  arrives
        V2  Skua (2)  arrives, last night

      Night of Fri 2027-07-02
        V1  Tern (1)  last night

      Night of Sun 2027-07-04
        V2  Puffin (4)  arrives, last night

      Night of Tue 2027-07-06
        V2  Petrel (3)  arrives, last night

      Free on the night of Fri 2027-07-02
        V2   14 x 4.5 x 2.4  leave by 2027-07-04
        A10  7.5 x 2.75 x 1  no limit

      Placed 4 of 4 bookings, with 0 moves.

      """
  })
}

test "--free says when no berth is free, after the other sections" with scenarios {
  with_tool(() => {
    write_berths([v1])
    write_bookings(["1,Tern,2027-07-01,2027-07-03,9,3,1.5", "2,Skua,2027-07-02,2027-07-04,9,3,1.5"])

    expect printed("berths bookings --free 2027-07-01") == """
      Night of Thu 2027-07-01
        V1  Tern (1)  arrives

      Night of Fri 2027-07-02
        V1  Tern (1)  last night

      Not placed
        Skua (2), arriving 2027-07-02 and departing 2027-07-04
          Earlier bookings need every open berth that it fits on the night of 2027-07-02.

      Free on the night of Thu 2027-07-01
        None

      Placed 1 of 2 bookings, with 0 moves.

      """
  })
}

test "--free lists a holder's berth while they're away, even before the first booking"
    with scenarios {
  with_tool(() => {
    write_berths([v1, p1])
    write_absences(["P1,2027-06-26,2027-07-21"])
    write_bookings([
      "1,Tern,2027-07-03,2027-07-05,11,3.8,1.9",
      "2,Skua,2027-07-04,2027-07-05,9,3,1.5",
    ])

    expect printed("berths bookings --absences absences --free 2027-07-01") == """
      Night of Sat 2027-07-03
        P1  Tern (1)  arrives, lent by Ada

      Night of Sun 2027-07-04
        V1  Skua (2)  arrives, last night
        P1  Tern (1)  last night, lent by Ada

      Free on the night of Thu 2027-07-01
        V1  10 x 3.5 x 1.8  leave by 2027-07-04
        P1  12 x 4 x 2      leave by 2027-07-03

      Placed 2 of 2 bookings, with 0 moves.

      """
  })
}

test "--free keeps the order of the berths file, and needs no bookings" with scenarios {
  with_tool(() => {
    write_berths([v2, v1])
    write_bookings([])

    expect printed("berths bookings --free 2027-07-10") == """
      Free on the night of Sat 2027-07-10
        V2  14 x 4.5 x 2.4  no limit
        V1  10 x 3.5 x 1.8  no limit

      Placed 0 of 0 bookings, with 0 moves.

      """
  })
}

test "--free goes by the new plan, and not the previous one" with scenarios {
  with_tool(() => {
    write_berths([v1, v2, a10])
    write_bookings([
      "1,Tern,2027-07-01,2027-07-05,9,3,1.5",
      "2,Skua,2027-07-03,2027-07-04,13,4.2,2.1",
    ])
    write_plan(["1,V2,2027-07-01,2027-07-05"])

    expect printed("berths bookings --previous plan --today 2027-07-03 --free 2027-07-04") == """
      Night of Sat 2027-07-03
        V1  Tern (1)  MOVES from V2
        V2  Skua (2)  arrives, last night

      Night of Sun 2027-07-04
        V1  Tern (1)  last night

      Moves
        Sat 2027-07-03  Tern (1)  from V2 to V1

      Changes
        Sat 2027-07-03  Tern (1)  was V2, now V1
        Sat 2027-07-03  Skua (2)  was not placed, now V2

      Free on the night of Sun 2027-07-04
        V2   14 x 4.5 x 2.4  no limit
        A10  7.5 x 2.75 x 1  no limit

      Placed 2 of 2 bookings, with 1 move.
      No plan for the placed bookings has fewer moves.

      """
  })
}

test "--free gives a holder's return as the day to leave by" with scenarios {
  with_tool(() => {
    write_bookings([])
    expect printed("berths bookings --absences absences --free 2027-07-02") == """
      Free on the night of Fri 2027-07-02
        V1  10 x 3.5 x 1.8  no limit
        V2  14 x 4.5 x 2.4  no limit
        P1  12 x 4 x 2      leave by 2027-07-03

      Placed 0 of 0 bookings, with 0 moves.

      """
    expect not printed("berths bookings --absences absences --free 2027-07-03").contains("P1")
  })
}

test "--free goes by the absence that has that night, and lists no holder who's home"
    with scenarios {
  with_tool(() => {
    write_berths([p1, "P2,8,3,1.5,Ben", "P3,8,3,1.5,Cy"])
    write_absences([
      "P1,2027-07-01,2027-07-04",
      "P1,2027-07-05,2027-07-10",
      "P2,2027-07-01,2027-07-02",
    ])
    write_bookings(["1,Tern,2027-07-05,2027-07-06,11,3.8,1.9"])

    expect printed("berths bookings --absences absences --free 2027-07-02") == """
      Night of Mon 2027-07-05
        P1  Tern (1)  arrives, last night, lent by Ada

      Free on the night of Fri 2027-07-02
        P1  12 x 4 x 2  leave by 2027-07-04

      Placed 1 of 1 booking, with 0 moves.

      """
  })
}

test "--free needs a real date that isn't before --today" with scenarios {
  with_tool(() => {
    write_file("plan", plan_header)
    options = each(
      "--free 2027-06-31",
      "--free tonight",
      "--free",
      "--previous plan --today 2027-07-03 --free 2027-07-02",
    )

    run = run_command("berths bookings --save plan {options}")
    expect run.exit_code == 2 and run.stdout == "" and run.stderr.lines()[0].contains("--free")
    expect scenarios.read_file("plan") == plan_header
  })
}

test "--free changes nothing else that's printed or saved" with scenarios {
  with_tool(() => {
    _ = printed("berths bookings --save plan")
    options = each("--effort 0", "--previous plan --today 2027-07-02")
    plain = run_command("berths bookings --absences absences {options} --save plain")
    run = run_command("berths bookings --absences absences {options} --save free --free 2027-07-02")

    (before, some(rest)) = run.stdout.cut_text("Free on") else panic("the section is printed")
    (_, some(after)) = rest.cut_text("\n\n") else panic("a blank line follows it")
    expect CommandResult { ..run, stdout: before + after } == plain
    expect after.starts_with("Placed")
    expect scenarios.read_file("free") == scenarios.read_file("plain")
  })
}

test "--free may be at either end of the calendar" with scenarios {
  with_tool(() => {
    write_berths(["V1,100,3,0.125,"])
    write_bookings(["1,Auk,9999-12-30,9999-12-31,9,3,0.1"])
    expect printed("berths bookings --free 0000-01-01")
      .contains("Sat 0000-01-01\n  V1  100 x 3 x 0.125  leave by 9999-12-30\n\n")
    expect printed("berths bookings --free 9999-12-31")
      .contains("Fri 9999-12-31\n  V1  100 x 3 x 0.125  no limit\n\n")
  })
}

test "a free berth's name can't send codes to the terminal" with scenarios {
  with_tool(() => {
    write_berths(["\u{1b}[2J,1,1,1,"])
    text = printed("berths bookings --free 2027-07-01")
    expect text.contains("no limit") and not text.contains("\u{1b}")
  })
}
