import ./rota { ClockTime, Stint }

const monday = Date { year: 2027, month: 1, day: 4 }

fn day(offset: Int) -> Date { monday.plus_days(offset) else panic("it's near 2027") }
fn job_name(number: Int) -> Name { Name.of("job{number}") else panic("it's a short name") }

test "each job is listed once, even if its name begins another's" {
  var state = State {}
  names: List<Name> = ["weld", "press-2", "press"]
  for job in names {
    for offset in 0..3 { state.set_rota(job, day(offset), :off) }
  }

  expect state.jobs() == ["press", "press-2", "weld"]
  expect state.rotas_of("press").size == 3
}

test "at a quota, a rota can be replaced but not added" {
  var state = State {}
  for offset in 0..max_rotas_per_job { state.set_rota("press", day(offset), :off) }
  expect state.set_rota("press", day(-1), :off) fails :full
  state.set_rota("press", monday, :off)

  for number in 1..max_jobs { state.set_rota(job_name(number), monday, :off) }
  expect state.set_rota("weld", monday, :off) fails :full
  state.drop_rota("job1", monday)
  state.set_rota("weld", monday, :off)
}

test "at the quota, an assumed level can be replaced but not added" {
  var state = State {}
  for number in 0..100 { state.set_assumed_level(job_name(number), 850) }
  expect state.set_assumed_level("yard", 940) fails :full_of_levels
  state.set_assumed_level("job7", 0)
  expect state.assumed_levels().size == 100 and state.assumed_levels().get("job7") == 0

  state.drop_assumed_level("job7")
  state.set_assumed_level("yard", 940)
}

// The names begin alike, and the dates are in another order by their days or months alone.
const few_jobs: List<Name> = ["press", "press-2", "weld"]

const few_dates: List<Date> = [
  Date { year: 1969, month: 12, day: 31 },
  Date { year: 2026, month: 10, day: 30 },
  Date { year: 2027, month: 2, day: 9 },
  Date { year: 2027, month: 2, day: 10 },
  Date { year: 9999, month: 1, day: 1 },
]

type JobIndex = Int where 0 <= it < 3
type DateIndex = Int where 0 <= it < 5
type RotaEdit = works(ClockTime) | off | drop

test "a day's rota agrees with a plain list" (edits: List<(JobIndex, DateIndex, RotaEdit)>) {
  var state = State {}, model = List<(Name, Date, Rota)>()
  for (job_index, date_index, rota_edit) in edits {
    (job, from) = (few_jobs[job_index], few_dates[date_index])
    had_rota = model.any(entry => entry.0 == job and entry.1 == from)
    model.retain(entry => entry.0 != job or entry.1 != from)
    rota: Rota? = match rota_edit {
      :works(start) => :works(Shift { start, stints: [Stint { area: "yard", minutes: 60 }] })
      :off => :off
      :drop => none
    }

    if rota is some(given) {
      state.set_rota(job, from, given)
      model.push((job, from, given))
    } else if had_rota {
      state.drop_rota(job, from)
    } else {
      expect state.drop_rota(job, from) fails :missing
    }
  }

  expect state.jobs() == few_jobs.filter(job => model.any(entry => entry.0 == job))
  for job in few_jobs {
    own = model.filter(entry => entry.0 == job).sorted_by(entry => entry.1.day_number())
    expect state.rotas_of(job) == own.map(entry => (entry.1, entry.2))
    for date in few_dates {
      latest = own.last_where(entry => entry.1.day_number() <= date.day_number())
      expected: Shift? = if latest is some((_, _, :works(shift))) { shift } else { none }
      expect state.shift_on(job, date) == expected
    }
  }
}

test "a pattern begins on its rota's date, and repeats until the next rota" (begins: DateIndex) {
  var state = State {}
  from = few_dates[begins]
  after = from.plus_days(200) else panic("it's before December 9999")
  state.set_rota("press", from, rota.parse_rota(["2x", "06:00", "yard", "07:00", "/", "3x", "off"]))
  state.set_rota("press", after, rota.parse_rota(["off", "/", "22:00", "yard", "23:00"]))

  for offset in -5..300 {
    expected: Int? = match offset {
      0..=199 if offset % 5 < 2 => 6 * 60
      200..=299 if offset % 2 == 1 => 22 * 60
      else => none
    }

    date = from.plus_days(offset) else panic("it's before December 9999")
    expect state.shift_on("press", date)?.start == expected
  }
}

test "a reading that spans two minutes is split between them, in its own area" {
  var state = State {}
  state.record("press", Reading { start: 650, seconds: 15, level: 900, overloaded: true })
  [before, first, second, after] = state.minutes_in("press", 9, 13)[..] else panic("four minutes")
  expect before == Minute {} and after == Minute {}
  expect first.levels[49..51] == [none, 900] and first.levels.count(level => level == 900) == 10
  expect second.levels[4..6] == [900, none] and second.levels.count(level => level == 900) == 5
  expect first.overloaded and second.overloaded
  expect state.minutes_in(each("pres", "press2"), 10, 12) == [Minute {}, Minute {}]
}

test "a minute is measured only once every second is covered" {
  var state = State {}
  reading = Reading { start: 0, seconds: 59, level: 800, overloaded: false }
  for _ in 0..2 { state.record("press", reading) }
  expect not state.minutes_in("press", 0, 1)[0].is_measured()

  state.record("press", Reading { ..reading, start: 59, seconds: 1, overloaded: true })
  expect state.minutes_in("press", 0, 2).map(minute => minute.is_measured()) == [true, false]
  expect state.minutes_in("press", 0, 2).map(minute => minute.overloaded) == [true, false]
}

// ## The rule on saved readings

// Whether the store would accept an edit to a state in which press has one overloaded second.
fn is_allowed(make_edit: fn(edit State)) -> Bool {
  var before = State {}
  before.record("press", Reading { start: 59, seconds: 1, level: 900, overloaded: true })
  var after = copy before, tx = saved_state.fake_tx("", Moment.epoch())
  make_edit(edit after)
  saved_state.run_rules(before, after, edit tx)
  tx.broken_rule is none
}

fn overwrite(edit state: State, last_second: Level?, overloaded: Bool) {
  var minute = Minute { overloaded }
  minute.levels[59] = last_second
  state.heard.put(("press", 0), minute)
}

// The server never makes these changes, so nothing else would notice if the rule were weakened.
test "the store refuses to lower a level, lose a second or clear an overload" {
  expect not is_allowed(state => overwrite(edit state, 899, overloaded: true))
  expect not is_allowed(state => overwrite(edit state, none, overloaded: true))
  expect not is_allowed(state => overwrite(edit state, 901, overloaded: false))
  expect not is_allowed(state => state.heard.remove(("press", 0)))
  expect not is_allowed(state => state.heard.clear())
}

test "the store accepts any reading" (reading: Reading) {
  expect is_allowed(state => state.record("press", reading))
  expect is_allowed(state => state.record("press", Reading { ..reading, start: 59 }))
}
