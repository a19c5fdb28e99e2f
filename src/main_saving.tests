// The command with --save: what it writes, and what it never replaces.
import sim
import server/scenarios {
  CommandResult, check_all_or_nothing, run_command, start_command, write_file,
}
import ./examples { plan_header }
import ./main {
  example_plan, p1, printed, v1, with_tool, write_absences, write_berths, write_bookings,
  write_plan,
}

const old_plan = plan_header + "101,V2,2027-07-01,2027-07-02\n"
const carrying_on = "--previous plan --today 2027-07-01"

const refusal_to_replace = "berth-planner: plan already has something in it. Give --previous and "
  + "--today to carry on from it, or remove the file to start afresh\n"

test "--save also writes a row for each spell in a berth, in order of date" with scenarios {
  with_tool(() => {
    run = run_command("berths bookings --absences absences --save plan")
    expect run.exit_code == 0 and run.stdout.bytes == example_plan
    expect scenarios.read_file("plan") == """
      booking,berth,from,to
      101,V1,2027-07-01,2027-07-04
      102,V2,2027-07-01,2027-07-03
      103,P1,2027-07-02,2027-07-03
      103,V2,2027-07-03,2027-07-05

      """
  })
}

test "a plan that's saved in an empty file is carried on from unchanged" with scenarios {
  with_tool(() => {
    write_berths([v1, p1])
    write_absences(["P1,2027-07-01,2027-07-02"])
    write_bookings([
      "1,Tern,2027-07-01,2027-07-03,9,3,1.5",
      "2,Skua,2027-07-01,2027-07-02,11,3.8,1.9",
    ])
    write_file("plan", "")

    report = """
      Night of Thu 2027-07-01
        V1  Tern (1)  arrives
        P1  Skua (2)  arrives, last night, lent by Ada

      Night of Fri 2027-07-02
        V1  Tern (1)  last night

      Placed 2 of 2 bookings, with 0 moves.

      """
    expect printed("berths bookings --absences absences --save plan") == report
    expect scenarios.read_file("plan")
      == plan_header + "1,V1,2027-07-01,2027-07-03\n2,P1,2027-07-01,2027-07-02\n"
    expect printed("berths bookings --absences absences --previous plan --today 2027-07-01")
      == report
  })
}

test "a plan that can't be saved gives exit code 3, and isn't printed" with scenarios {
  with_tool(() => {
    expect run_command("berths bookings --save nowhere/plan") == CommandResult {
      exit_code: 3,
      stderr: "berth-planner: the plan wasn't saved: nowhere/plan: no such file or folder\n",
    }
  })
}

test "the plan isn't saved over the berths, the bookings or the absences" with scenarios {
  with_tool(() => {
    name = each("berths", "bookings", "absences")
    before = scenarios.read_file_bytes(name)
    run = run_command("berths bookings --absences absences --save ./{name}")
    expect run.exit_code == 2 and run.stdout == "" and scenarios.read_file_bytes(name) == before
  })
}

test "the plan isn't saved over the bookings when carrying on either" with scenarios {
  with_tool(() => {
    write_berths([v1])
    write_bookings(["1,Tern,2027-07-01,2027-07-03,9,3,1.5"])
    write_plan(["1,V1,2027-07-01,2027-07-03"])
    before = scenarios.read_file("bookings")

    expect run_command("berths bookings {carrying_on} --save ./bookings") == CommandResult {
      exit_code: 2,
      stderr: "berth-planner: --save names the berths, bookings or absences file\n",
    }

    expect scenarios.read_file("bookings") == before
  })
}

test "a run that fails leaves the saved plan as it was" with scenarios {
  with_tool(() => {
    (saved, options) = each((old_plan, carrying_on), ("", ""))
    write_file("plan", saved)
    expect run_command("berths absences --save plan {options}").exit_code == 2

    process = start_command("berths bookings --save plan {options}")
    process.close_output()
    expect process.wait_for_exit(1m) == 141
    expect scenarios.read_file("plan") == saved
  })
}

test "a crash or a failing disk leaves the old plan or the new one" with scenarios {
  with_tool(() => {
    write_file("plan", old_plan)
    check_all_or_nothing("berths bookings --save plan {carrying_on}")
  })
}

test "a crash or a failing disk leaves no half-written first plan" with scenarios {
  with_tool(() => {
    if each(false, true) { write_file("plan", "") }
    check_all_or_nothing("berths bookings --save plan")
  })
}

test "forgetting --previous doesn't overwrite the season" with scenarios {
  with_tool(() => {
    rows = plan_header + "1,V1,2027-07-01,2027-07-02\n"
    write_file("plan", rows)
    expect run_command("berths bookings --save plan")
      == CommandResult { exit_code: 2, stderr: refusal_to_replace }
    expect scenarios.read_file("plan") == rows
  })
}

test "without --previous, only an empty file is saved over" (contents: List<u8>) with scenarios {
  with_tool(() => {
    write_file("plan", contents)
    run = run_command("berths bookings --save plan {each("", "--free 2027-07-02", "--effort 0")}")
    if contents.is_empty() {
      _ = printed("berths bookings --save new")
      expect run.exit_code == 0 and scenarios.read_file("plan") == scenarios.read_file("new")
    } else {
      expect run == CommandResult { exit_code: 2, stderr: refusal_to_replace }
      expect scenarios.read_file_bytes("plan") == contents
    }
  })
}

test "of two runs at once without --previous, just one saves its plan" with scenarios {
  with_tool(() => {
    _ = printed("berths bookings --save first")
    _ = printed("berths bookings --absences absences --save second")
    if each(false, true) { write_file("plan", "") }

    operation = each(1..=60)
    (first, paused) = sim.pause_at_file_operation(
      operation,
      5s,  // After a minute, the paused operation itself would time out.
      () => run_command("berths bookings --save plan"),
      _ => run_command("berths bookings --absences absences --save plan"),
    )

    // So no operation was left out.
    if operation == 60 { expect paused is none }

    second = paused else return
    expect (first.exit_code, second.exit_code) is (0, 2) | (2, 0)
    winner = if first.exit_code == 0 { "first" } else { "second" }
    expect scenarios.read_file("plan") == scenarios.read_file(winner)
  })
}
