const monday = Date { year: 2027, month: 1, day: 4 }

fn day(offset: Int) -> Date { monday.plus_days(offset) else panic("it's near 2027") }
fn job_name(number: Int) -> Name { Name.of("job{number}") else panic("it's a short name") }

test "each job is listed once, even if its name begins another's" {
  var state = State {}
  names: List<Name> = ["weld", "press-2", "press"]
  for job in names {
    for offset in 0..3 { state.set_rota(job, day(offset), :off) }
  }

  expect state.jobs() == ["press", "press-2", "weld"]
  expect state.rotas_of("press").size == 3
}

test "at a quota, a rota can be replaced but not added" {
  var state = State {}
  for offset in 0..max_rotas_per_job { state.set_rota("press", day(offset), :off) }
  expect state.set_rota("press", day(-1), :off) fails :full
  state.set_rota("press", monday, :off)

  for number in 1..max_jobs { state.set_rota(job_name(number), monday, :off) }
  expect state.set_rota("weld", monday, :off) fails :full
  state.drop_rota("job1", monday)
  state.set_rota("weld", monday, :off)
}
