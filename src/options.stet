// Declares the command line. The comments on `Options` and its fields are what --help prints.
import cli
import time
import ./clock_face
import ./hours { Hours }
import ./lengths { Length, RoundOption, ShiftOption }
import ./mars { SolLength, TimeOfSol }
import ./mission { PlannedSol, SolCount }

// Fits Earth planning shifts between a lander's data arrivals and its command deadlines.
pub data Options {
  sol_length: SolLength,  // in Earth seconds, such as 88775.244147 for Mars
  start: time.Timestamp,  // the Mars midnight that begins sol 0, such as 2027-01-04T00:00:00Z
  data_time: TimeOption,  // the Mars time at which data arrives each sol
  deadline: TimeOption,  // the Mars time at which each sol's commands are due
  hours: SomeHours,  // permitted Earth hours, such as "mon-fri 08:00-20:00" (required)
  zone: Text = "UTC",  // the staff's time zone, such as America/Los_Angeles
  shift: ShiftOption = Length { duration: 8h },  // how long it takes to make a plan
  round: RoundOption?,  // round shifts' starts up to this, such as 30m (none by default)
  max_plan: SolCount = 3,  // the most sols that one plan can hold
  first_sol: PlannedSol = 1,  // the first sol to show
  sols: SolCount = 37,  // how many sols to show
  exceptions: cli.File?,  // days off, changed passes and long plans (none by default)
}

pub Options is cli.Cli {
  sol_length as "--sol-length SECONDS",
  start as "--start INSTANT",
  data_time as "--data HH:MM",
  deadline as "--deadline HH:MM",
  hours as "--hours HOURS",
  zone as "--zone NAME",
  shift as "--shift TIME",
  round as "--round TIME",
  exceptions as "--except FILE"
}

type SomeHours = List<Hours> where it.size > 0, "has to be given at least once"

pub data TimeOption { seconds: TimeOfSol }

pub TimeOption is Shown {
  fn text(self) -> Text { clock_face.text(@seconds) }
}

pub TimeOption is FromText {
  misfit = "has to be a Mars time from 00:00 to 23:59:59"

  fn read(text: Str) -> TimeOption? {
    TimeOption { seconds: try TimeOfSol.of(try clock_face.read(text)) }
  }
}
