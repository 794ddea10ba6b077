import ./helpers { office }

test "a sol has the same plan whichever sols are shown" {
  hours = each("08:00-20:00", "mon-fri 08:00-20:00", "tue 08:00-20:00")
  mission = office(hours)
  whole = Calendar(mission, Range { first: 1, last: 60 })
  for sol in 1..=40 {
    just_it: Sols = Range { first: sol, last: sol }
    alone = Calendar(mission, just_it)
    expect alone.rows == [whole.rows[sol - 1]]
    expect alone.plans == whole.plans.filter(listed => listed.sols.first <= sol <= listed.sols.last)
    is_uncovered = whole.uncovered.any(run => run.first <= sol <= run.last)
    expect alone.uncovered == if is_uncovered { [just_it] } else { [] }
    expect alone.plans.size + alone.uncovered.size == 1
  }
}
