// Reads the harbormaster's files, plans the visitors' stays, and prints the plan.
import cli
import io
import system
import time
import ./csv_rows { Mistake }
import ./input
import ./marina { Marina }
import ./plan_file
import ./planner { Answer }
import ./replanning
import ./report { Extras }
import ./saving { AlreadySaved, Target }
import ./search
import ./spells { Spell }

// Plans visitors' berths, night by night, with as few moves as possible.
data Options {
  berths: cli.File,  // CSV with the columns berth, length, beam, draft and holder
  // CSV with the columns booking, boat, arrives, departs, length, beam and draft
  bookings: cli.File,
  absences: cli.File?,          // CSV with the columns berth, leaves and returns
  effort: search.Seconds = 10,  // roughly the most seconds to spend looking for fewer moves
  save: cli.File?,              // also write the plan to this file, as CSV
  previous: cli.File?,          // a saved plan to carry on from
  today: time.Date?,            // the first night to plan, when carrying on
  free: time.Date?,             // also list the berths that a passing boat could have that night
}

Options is cli.Cli {
  berths as "BERTHS",
  bookings as "BOOKINGS",
  absences as "--absences FILE",
  effort as "--effort SECONDS",
  save as "--save FILE",
  previous as "--previous FILE",
  today as "--today DATE",
  free as "--free DATE"
}

// A mistake in a file or an option.
data BadInput { message: Text }

fn Options.target(self) -> Target? {
  Target { file: try @save, may_replace: @previous is not none }
}

// Fails if the options don't go together, or if --save names a file that has to be kept.
fn Options.check(self) {
  claim if succeeds { (@previous is none) == (@today is none) }

  if (@previous is none) != (@today is none) {
    fail cli.invalid("berth-planner", "--previous and --today have to be given together")
  }

  if (@free, @today) is (some(free), some(today)) and free < today {
    fail BadInput { message: "--free can't be before --today" }
  }

  target = @target() else return
  inputs: [cli.File?; 3] = [@berths, @bookings, @absences]
  if inputs.any(given => given is some(file) and target.is_same_as(file)) {
    fail BadInput { message: "--save names the berths, bookings or absences file" }
  }

  target.check()
}

fn read_file<T: Owned>(file: cli.File, parse: fn(Str) -> T fails Mistake) -> T {
  text = io.read_text(file.path()) catch e { fail BadInput { message: "{e.unquoted()}" } }
  parse(text) catch mistake { fail BadInput { message: "{file}: {mistake.message}" } }
}

// What's to be planned, the rows of any previous plan, and those of them that have no booking.
data Inputs { marina: Marina, previous: List<Spell> = [], unbooked: List<Spell> = [] }

fn read_inputs(options: Options) -> Inputs {
  // With --previous alone, a fresh plan could be saved over the season.
  proved require (options.previous is none) == (options.today is none)

  var berths = read_file(options.berths, input.read_berths)
  if options.absences is some(file) {
    read_file(file, text => input.read_absences(text, edit berths))
  }

  marina = Marina { berths, bookings: read_file(options.bookings, input.read_bookings) }
  (some(file), some(today)) = (options.previous, options.today) else return Inputs { marina }
  as_written = read_file(file, plan_file.read_spells)
  previous = plan_file.respelled(as_written, marina)
  unbooked_rows = replanning.unbooked_rows(previous, marina.bookings, today.day_number())
  unbooked = unbooked_rows.map(row => as_written[row])
  Inputs { marina: replanning.from_today(marina, previous, today.day_number()), previous, unbooked }
}

data LostOutput { cause: io.Error }
data ReaderLeft {}

fn print(answer: Answer, extras: Extras) {
  io.with_stdout(add => report.write(answer, extras, add)) catch e { fail LostOutput { cause: e } }
}

// With a closed pipe, `with_stdout` would end the program and leave an unfinished file behind.
fn print_unbuffered(answer: Answer, extras: Extras) {
  report.write(answer, extras, bytes => io.write_stdout(bytes)) catch e {
    if e.reason is :closed { fail ReaderLeft {} }
    fail LostOutput { cause: e }
  }
}

fn run() {
  options = cli.read<Options>("berth-planner", reject_repeats: true)
  options.check()

  Inputs { marina, previous, unbooked } = read_inputs(options)
  answer = planner.solve(marina, options.effort * search.work_per_second)
  extras = Extras { unbooked, free_on: options.free?.day_number() }
  if options.target() is some(target) {
    text = plan_file.text_of(spells.to_save(answer.plan, previous))
    target.save(text, () => print_unbuffered(answer, extras))
  } else {
    print(answer, extras)
  }

  // The plan ends with this too, but it may have gone to a file.
  if report.warning(answer) is some(warning) and not Terminal.is_terminal(:output) {
    io.print_error("berth-planner: warning: {warning}")
  }
}

fn report_error(exit_code: u8, message: Str) -> u8 {
  io.report(exit_code, "berth-planner: {system.unquoted_line(message)}")
}

fn main() -> u8 {
  run() catch e {
    return match e {
      cli.Error(reason) => cli.report(reason)
      BadInput(bad) => report_error(2, bad.message)
      AlreadySaved(saved) => report_error(
        2,
        "{saved.file} already has something in it. Give --previous and --today to carry on from "
          + "it, or remove the file to start afresh",
      )
      ReaderLeft(_) => 141
      LostOutput(lost) => report_error(3, "the plan is incomplete: {lost.cause.text()}")
      // Reading and printing have their own failures, so this is from saving.
      io.Error(cause) => report_error(3, "the plan wasn't saved: {cause.unquoted()}")
    }
  }

  0
}
