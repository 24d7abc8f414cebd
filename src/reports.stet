// Builds the reports. Each reads one version of the state, whatever arrives meanwhile.
import tasks
import time { Date }
import zone { Zone }
import server/saved_state
import server/store
import ./calendar { Stay }
import ./dose { Criterion }
import ./exposure { Exposure, ShiftMinute }
import ./layout { JobRow }
import ./names { Name }
import ./rejection { Rejection }
import ./rota { Rota, Shift }
import ./state { database, State }

// The shifts that begin on one date, and all that's needed to assess them.
pub type Day { date: Date, clocks: Zone, criterion: Criterion, state: Frozen<State> }

pub fn day(date: Date, clocks: Zone) -> Day {
  state = database.state()
  Day { date, clocks, criterion: state.chosen_criterion(), state }
}

// Every job that has a shift.
pub fn Day.summary(self) -> List<Text> {
  var rows = List<JobRow>()
  for job in @state.jobs() {
    // Readings go on being saved during a long report.
    if not tasks.yield_now() { fail Rejection.stopping }
    shift = @state.shift_on(job, @date) else continue
    assessed = @assess(shift)
    rows.push(JobRow {
      job,
      verdict: assessed.verdict,
      total: assessed.total,
      main_source: assessed.main_source(),
    })
  }

  [@heading()] + layout.summary(rows, @criterion)
}

pub fn Day.job_report(self, job: Name) -> List<Text> {
  shift = @state.shift_on(job, @date) else fail Rejection.no_shift
  [@heading()] + @section("rota", shift, @assess(shift))
}

// Compares a job's shift with a proposed one, on the same readings.
pub fn Day.what_if(self, job: Name, proposed: Shift) -> List<Text> {
  claim saved_state.Database.change never called

  current = @state.shift_on(job, @date) else fail Rejection.no_shift
  before = @assess(current)
  after = @assess(proposed)
  [@heading()]
    + @section("rota", current, before)
    + @section("proposed", proposed, after)
    + [layout.change(before.total, after.total)]
}

fn Day.heading(self) -> Text { "{@date}, {@criterion.description()}" }

fn Day.section(self, title: Str, shift: Shift, assessed: Exposure) -> List<Text> {
  ["{title} {Rota.works(shift).words()}"] + layout.breakdown(assessed, @criterion)
}

fn Day.assess(self, shift: Shift) -> Exposure {
  stays = calendar.stays(shift, @date, @clocks)
  minutes = store.read_state(copy @state, state => shift_minutes(state, stays)) catch e {
    if tasks.is_canceled() { fail Rejection.stopping }
    fail e
  }

  exposure.assess(minutes, @criterion)
}

fn shift_minutes(state: State, stays: [Stay]) -> List<ShiftMinute> {
  claim result.size == stays.sum(stay => stay.end - stay.first)

  var minutes = List<ShiftMinute>()
  for stay in stays {
    heard_there = state.minutes_in(stay.area, stay.first, stay.end)
    minutes.append(heard_there.map(heard => ShiftMinute { area: stay.area, heard }))
  }

  minutes
}
