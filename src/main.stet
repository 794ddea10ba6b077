// Prints a calendar of Earth planning shifts for a lander that keeps Mars time.
import cli
import io
import ./calendar { Calendar }
import ./exceptions { BadLine }
import ./heading
import ./layout
import ./options { Options }
import ./request { Problem, Request }
import ./zones { BadZone }

// With no file, there are no exceptions, just as with an empty one.
fn contents_of(file: cli.File?) -> List<u8> {
  claim if succeeds and file is none { result.is_empty() }
  claim if succeeds and file is some(given) {
    any io.read(path, _) returned contents { path == given.path() and result == contents }
  }

  if file is some(given) { io.read(given.path()) } else { [] }
}

fn main() -> u8 {
  // What's printed is the calendar for the options and exceptions that were read, and nothing else.
  claim if result == 0 {
    any cli.read<Options>(_, _, _, _, _) returned read {
      any contents_of(file) returned contents {
        identical(file, read.exceptions)
          and Request(read, exceptions.read(contents)) returns asked
          and io.printed()
            == heading.text(read)
              + "\n"
              + layout.text(asked.mission, Calendar(asked.mission, asked.sols))
      }
    }
  }

  given = cli.read<Options>("solshift", reject_repeats: true) catch e { return cli.report(e) }
  contents = contents_of(given.exceptions) catch e {
    return io.report(2, "solshift: --except can't be read: {e}")
  }

  request = Request(given, exceptions.read(contents)) catch e {
    return match e {
      Problem(problem) => cli.report(cli.invalid("solshift", problem.message))
      BadZone(bad) => cli.report(cli.invalid("solshift", bad.message))
      BadLine(bad) => io.report(2, "solshift: --except, line {bad.number}: {bad.mistake.message}")
    }
  }

  io.with_stdout(add => {
    add("{heading.text(given)}\n")
    add(layout.text(request.mission, Calendar(request.mission, request.sols)))
  }) catch e {
    return io.report(1, "solshift: the calendar is incomplete: {e}")
  }

  0
}
