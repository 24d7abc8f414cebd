import ./decibels { Level }

const monday = Date { year: 2027, month: 1, day: 4 }

fn day(offset: Int) -> Date { monday.plus_days(offset) else panic("it's near 2027") }
fn job_name(number: Int) -> Name { Name.of("job{number}") else panic("it's a short name") }

test "each job is listed once, even if its name begins another's" {
  var state = State {}
  names: List<Name> = ["weld", "press-2", "press"]
  for job in names {
    for offset in 0..3 { state.set_rota(job, day(offset), :off) }
  }

  expect state.jobs() == ["press", "press-2", "weld"]
  expect state.rotas_of("press").size == 3
}

test "at a quota, a rota can be replaced but not added" {
  var state = State {}
  for offset in 0..max_rotas_per_job { state.set_rota("press", day(offset), :off) }
  expect state.set_rota("press", day(-1), :off) fails :full
  state.set_rota("press", monday, :off)

  for number in 1..max_jobs { state.set_rota(job_name(number), monday, :off) }
  expect state.set_rota("weld", monday, :off) fails :full
  state.drop_rota("job1", monday)
  state.set_rota("weld", monday, :off)
}

test "a reading that spans two minutes is split between them, in its own area" {
  var state = State {}
  state.record("press", Reading { start: 650, seconds: 15, level: 900, overloaded: true })
  [before, first, second, after] = state.minutes_in("press", 9, 13)[..] else panic("four minutes")
  expect before == Minute {} and after == Minute {}
  expect first.levels[49..51] == [none, 900] and first.levels.count(level => level == 900) == 10
  expect second.levels[4..6] == [900, none] and second.levels.count(level => level == 900) == 5
  expect first.overloaded and second.overloaded
  expect state.minutes_in(each("pres", "press2"), 10, 12) == [Minute {}, Minute {}]
}

test "a minute is measured only once every second is covered" {
  var state = State {}
  reading = Reading { start: 0, seconds: 59, level: 800, overloaded: false }
  for _ in 0..2 { state.record("press", reading) }
  expect not state.minutes_in("press", 0, 1)[0].is_measured()

  state.record("press", Reading { ..reading, start: 59, seconds: 1, overloaded: true })
  expect state.minutes_in("press", 0, 2).map(minute => minute.is_measured()) == [true, false]
  expect state.minutes_in("press", 0, 2).map(minute => minute.overloaded) == [true, false]
}

// ## The rule on saved readings

// Whether the store would accept an edit to a state in which press has one overloaded second.
fn is_allowed(make_edit: fn(edit State)) -> Bool {
  var before = State {}
  before.record("press", Reading { start: 59, seconds: 1, level: 900, overloaded: true })
  var after = copy before, tx = saved_state.fake_tx("", Moment.epoch())
  make_edit(edit after)
  saved_state.run_rules(before, after, edit tx)
  tx.broken_rule is none
}

fn overwrite(edit state: State, last_second: Level?, overloaded: Bool) {
  var minute = Minute { overloaded }
  minute.levels[59] = last_second
  state.heard.put(("press", 0), minute)
}

// The server never makes these changes, so nothing else would notice if the rule were weakened.
test "the store refuses to lower a level, lose a second or clear an overload" {
  expect not is_allowed(state => overwrite(edit state, 899, overloaded: true))
  expect not is_allowed(state => overwrite(edit state, none, overloaded: true))
  expect not is_allowed(state => overwrite(edit state, 901, overloaded: false))
  expect not is_allowed(state => state.heard.remove(("press", 0)))
  expect not is_allowed(state => state.heard.clear())
}

test "the store accepts any reading" (reading: Reading) {
  expect is_allowed(state => state.record("press", reading))
  expect is_allowed(state => state.record("press", Reading { ..reading, start: 59 }))
}
