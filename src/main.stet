// Reads the harbormaster's files, plans the visitors' stays, and prints the plan.
import cli
import io
import system
import time
import ./input
import ./marina { Marina }
import ./planner { Answer }
import ./replanning
import ./report { Extras }
import ./search
import ./spells { Spell }

// Plans visitors' berths, night by night, with as few moves as possible.
data Options {
  berths: cli.File,  // CSV with the columns berth, length, beam, draft and holder
  // CSV with the columns booking, boat, arrives, departs, length, beam and draft
  bookings: cli.File,
  absences: cli.File?,          // CSV with the columns berth, leaves and returns
  effort: search.Seconds = 10,  // roughly the most seconds to spend looking for fewer moves
  save: cli.File?,              // also write the plan to this file, as CSV
  previous: cli.File?,          // a saved plan to carry on from
  today: time.Date?,            // the first night to plan, when carrying on
  free: time.Date?,             // also list the berths that a passing boat could have that night
} where (previous is none) == (today is none), "--previous and --today have to be given together"

Options is cli.Cli {
  berths as "BERTHS",
  bookings as "BOOKINGS",
  absences as "--absences FILE",
  effort as "--effort SECONDS",
  save as "--save FILE",
  previous as "--previous FILE",
  today as "--today DATE",
  free as "--free DATE"
}

data BadInput { message: Text }

fn read_file<T: Owned>(file: cli.File, parse: fn(Str) -> T fails input.Mistake) -> T {
  text = io.read_text(file.path()) catch e { fail BadInput { message: "{e.unquoted()}" } }
  parse(text) catch mistake { fail BadInput { message: "{file}: {mistake.message}" } }
}

// What's to be planned, the rows of any previous plan, and those of them that have no booking.
data Inputs { marina: Marina, previous: List<Spell> = [], unbooked: List<Spell> = [] }

fn read_inputs(options: Options) -> Inputs {
  var berths = read_file(options.berths, input.read_berths)
  if options.absences is some(file) {
    read_file(file, text => input.read_absences(text, edit berths))
  }

  marina = Marina { berths, bookings: read_file(options.bookings, input.read_bookings) }
  (some(file), some(today)) = (options.previous, options.today) else return Inputs { marina }
  rows = read_file(file, text => input.read_previous(text, marina))
  previous = rows.map(row => row.spell)
  unbooked = replanning.unbooked_rows(rows, marina.bookings, today.day_number())
  Inputs { marina: replanning.from_today(marina, previous, today.day_number()), previous, unbooked }
}

// A path that can't be looked at is left to fail when it's saved.
fn would_save_over_input(options: Options) -> Bool {
  target = options.save else return false
  inputs: [cli.File?; 3] = [options.berths, options.bookings, options.absences]
  inputs.any(given => {
    given is some(file) and (io.is_same_file(file.path(), target.path()) catch _ { false })
  })
}

// Here too, a path that can't be looked at is left to fail when it's saved.
fn has_contents(file: cli.File) -> Bool {
  (io.stat(file.path()) catch _ { none }) is some(stat) and stat.kind is :file and stat.size > 0
}

data LostOutput { cause: io.Error }
data AlreadySaved {}
data Rehearsed {}

// The plan is printed in the middle of the save. So nothing is printed if the file can't be begun,
// and the file is only replaced once all of the plan is out.
fn save_over(file: cli.File, text: Str, print_plan: fn() fails LostOutput) {
  io.save_with(file.path(), add => {
    add(text)
    print_plan()
  })
}

// The same, but only if the file is missing or empty. Another run may save a plan at any moment, so
// the last look and the save are one update. That can't print, so a save is rehearsed beforehand.
fn save_afresh(file: cli.File, text: Str, print_plan: fn() fails LostOutput) {
  if has_contents(file) { fail AlreadySaved {} }

  // A device, such as /dev/null, holds no plan and can't be updated.
  if io.stat(file.path()) is some(stat) and stat.kind is not :file {
    return save_over(file, text, print_plan)
  }

  // The file is busy during another run's update, which ours will wait for.
  io.save_with(file.path(), _ => fail Rehearsed {}) catch e {
    if e is io.Error(cause) and cause.reason is not :busy { fail cause }
  }

  print_plan()
  io.update(file.path(), had => {
    if had is some(contents) and not contents.is_empty() { fail AlreadySaved {} }
    copy text.bytes
  })
}

// With a closed pipe, `with_stdout` would end the program and leave an unfinished file behind.
fn print_unbuffered(answer: Answer, extras: Extras) {
  report.write(answer, extras, bytes => io.write_stdout(bytes)) catch e {
    fail LostOutput { cause: e }
  }
}

fn print_and_save(answer: Answer, extras: Extras, previous: [Spell], file: cli.File) -> u8 {
  text = spells.csv_text(spells.to_save(answer.plan, previous))
  {
    if answer.plan.marina.today is none {
      save_afresh(file, text, () => print_unbuffered(answer, extras))
    } else {
      save_over(file, text, () => print_unbuffered(answer, extras))
    }
  } catch e {
    return match e {
      AlreadySaved(_) => report_already_saved(file)
      LostOutput(lost) if lost.cause.reason is :closed => 141
      LostOutput(lost) => report_lost_output(lost.cause)
      io.Error(cause) => report_error(3, "the plan wasn't saved: {cause.unquoted()}")
    }
  }

  0
}

fn print(answer: Answer, extras: Extras) -> u8 {
  io.with_stdout(add => report.write(answer, extras, add)) catch e { return report_lost_output(e) }
  0
}

fn report_already_saved(file: cli.File) -> u8 {
  report_error(
    2,
    "{file} already has something in it. Give --previous and --today to carry on from it, "
      + "or remove the file to start afresh",
  )
}

fn report_lost_output(cause: io.Error) -> u8 {
  report_error(3, "the plan is incomplete: {cause.text()}")
}

fn report_error(exit_code: u8, message: Str) -> u8 {
  io.report(exit_code, "berth-planner: {system.unquoted_line(message)}")
}

fn main() -> u8 {
  options = cli.read<Options>("berth-planner", reject_repeats: true) catch e {
    return cli.report(e)
  }

  if (options.free, options.today) is (some(free), some(today)) and free < today {
    return report_error(2, "--free can't be before --today")
  }

  if would_save_over_input(options) {
    return report_error(2, "--save names the berths, bookings or absences file")
  }

  // Saving would refuse this too, but only after the search.
  if options.previous is none and options.save is some(file) and has_contents(file) {
    return report_already_saved(file)
  }

  Inputs { marina, previous, unbooked } = read_inputs(options) catch e {
    return report_error(2, e.message)
  }

  answer = planner.solve(marina, options.effort * search.work_per_second)
  extras = Extras { unbooked, free_on: options.free?.day_number() }
  exit_code = if options.save is some(file) {
    print_and_save(answer, extras, previous, file)
  } else {
    print(answer, extras)
  }

  if exit_code != 0 { return exit_code }

  // The plan ends with this too, but it may have gone to a file.
  if report.warning(answer) is some(text) and not Terminal.is_terminal(:output) {
    io.print_error("berth-planner: warning: {text}")
  }

  0
}
