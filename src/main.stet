// strokes COURSES
//
// Loads the club's courses, and then asks for matches and prints their cards.
import cli
import io
import screen_io
import system
import ./ask
import ./courses
import ./session

// Sets up singles and fourball matches, and prints a card with each player's strokes.
data Options {
  courses: cli.File,  // a CSV file with the columns course,tee,rating,slope,par,stroke indexes
}

Options is cli.Cli { courses as "COURSES" }

// Prints the message on standard error, with any control characters escaped, and returns the code.
fn report_error(exit_code: u8, message: Str) -> u8 {
  io.report(exit_code, "strokes: {system.unquoted_line(message)}")
}

fn main() -> u8 {
  options = cli.read<Options>("strokes") catch e { return cli.report(e) }
  text = io.read_text(options.courses.path()) catch e { return report_error(2, "{e}") }
  known = courses.read(text) catch e {
    for reason in e.reasons { _ = report_error(2, "in the course file, {reason}") }
    return 2
  }

  session.run(known) catch e {
    return match e {
      ask.Stop(:input_ended) => report_error(1, "the input ended in the middle of a match")
      ask.Stop(:answer_refused) => report_error(1, "stopped at an answer that can't be used")
      ask.Stop(:interrupted) | screen_io.Interrupted(_) => 130
      system.FsError(reason) => report_error(3, "the terminal failed: {reason}")
      io.Error(reason) => report_error(3, "{reason}")
    }
  }

  0
}
