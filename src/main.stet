// Prints a calendar of Earth planning shifts for a lander that keeps Mars time.
import cli
import io
import ./calendar { Calendar }
import ./layout
import ./options { Options }

fn main() -> u8 {
  // What's printed is the calendar for the options that were read, and nothing else.
  claim if result == 0 {
    any cli.read<Options>(_, _, _, _, _) returned read {
      read.request() returns asked
        and io.printed()
          == read.heading() + "\n" + layout.text(asked.mission, Calendar(asked.mission, asked.sols))
    }
  }

  given = cli.read<Options>("solshift", reject_repeats: true) catch e { return cli.report(e) }
  request = given.request() catch problem {
    return cli.report(cli.invalid("solshift", problem.message))
  }

  io.with_stdout(add => {
    add("{given.heading()}\n")
    add(layout.text(request.mission, Calendar(request.mission, request.sols)))
  }) catch e {
    return io.report(1, "solshift: the calendar is incomplete: {e}")
  }

  0
}
