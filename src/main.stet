// Reads the harbormaster's files, plans the visitors' stays, and prints the plan.
import cli
import io
import system
import ./input
import ./marina { Marina }
import ./planner
import ./report
import ./search

// Plans visitors' berths, night by night, with as few moves as possible.
data Options {
  berths: cli.File,  // CSV with the columns berth, length, beam, draft and holder
  // CSV with the columns booking, boat, arrives, departs, length, beam and draft
  bookings: cli.File,
  absences: cli.File?,          // CSV with the columns berth, leaves and returns
  effort: search.Seconds = 10,  // roughly the most seconds to spend looking for fewer moves
}

Options is cli.Cli {
  berths as "BERTHS",
  bookings as "BOOKINGS",
  absences as "--absences FILE",
  effort as "--effort SECONDS"
}

data BadInput { message: Text }

fn read_file<T: Owned>(file: cli.File, parse: fn(Str) -> T fails input.Mistake) -> T {
  text = io.read_text(file.path()) catch e { fail BadInput { message: "{e.unquoted()}" } }
  parse(text) catch mistake { fail BadInput { message: "{file}: {mistake.message}" } }
}

fn read_marina(options: Options) -> Marina {
  var berths = read_file(options.berths, input.read_berths)
  if options.absences is some(file) {
    read_file(file, text => input.read_absences(text, edit berths))
  }

  Marina { berths, bookings: read_file(options.bookings, input.read_bookings) }
}

fn report_error(exit_code: u8, message: Str) -> u8 {
  io.report(exit_code, "berth-planner: {system.unquoted_line(message)}")
}

fn main() -> u8 {
  options = cli.read<Options>("berth-planner", reject_repeats: true) catch e {
    return cli.report(e)
  }

  marina = read_marina(options) catch e { return report_error(2, e.message) }
  answer = planner.solve(marina, options.effort * search.work_per_second)
  io.with_stdout(add => report.write(answer, add)) catch e {
    return report_error(3, "the plan is incomplete: {e.text()}")
  }

  // The plan ends with this too, but it may have gone to a file.
  if report.warning(answer) is some(text) and not Terminal.is_terminal(:output) {
    io.print_error("berth-planner: warning: {text}")
  }

  0
}
