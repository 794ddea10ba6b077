// Writes the heading, which repeats what a calendar assumes, so that a printed one can be checked.
import ./options { Options }

pub fn text(options: Options) -> Text {
  sol_length = options.sol_length.text().without_trailing_zeros()
  (data_time, deadline) = (options.data_time, options.deadline)
  length = options.shift.duration
  shift = "{length / 1h}h{(length / 1m % 60).zero_pad(2)}m"
  hours = options.hours.map(written => "{written}").join(" and ")
  step = options.round.map(round => (round.duration / 1m).with_noun("minute", "minutes"))
  rounding = if step is some(minutes) { "Starts are rounded up to {minutes}.\n" } else { "" }
  source = if options.exceptions is some(file) {
    "Exceptions come from {file.text()}.\n"
  } else {
    ""
  }

  """
    Sol 0 begins at {options.start}, and a sol lasts {sol_length} seconds.
    On Mars, data arrives at {data_time}, for commands that are due at the next {deadline}.
    On Earth ({options.zone}), a shift takes {shift} within {hours}.
    A plan holds at most {options.max_plan.with_noun("sol", "sols")}.
    {rounding}{source}
    """
}
