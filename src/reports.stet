// What the reports on a day and on a week share. Each report uses one limit and one set of rotas
// and assumed levels, whatever changes meanwhile.
part day_reports, week_reports

import time { Date }
import zone { Zone }
import server/saved_state
import server/store
import ./calendar { Stay }
import ./decibels { Level }
import ./dose { Criterion, full_dose, Period }
import ./exposure { Exposure, ShiftMinute, Tally }
import ./layout { JobRow, WeekRow }
import ./names { Name }
import ./rejection { Rejection }
import ./rota { Rota, Shift }
import ./shutdown
import ./state { AssumedLevels, database, State }
import ./week { WorkedDay }

// All that a report rests on, whichever dates it covers.
type Basis { clocks: Zone, criterion: Criterion, assumed: AssumedLevels, state: Frozen<State> }

fn current_basis(clocks: Zone) -> Basis {
  claim if succeeds { identical(result.clocks, clocks) }
  claim if succeeds { identical(result.assumed, result.state.assumed_levels()) }

  state = database.state()
  Basis { clocks, criterion: state.chosen_criterion(), assumed: state.assumed_levels(), state }
}

// The store withdraws the readings of an old state when it rewrites its files, so long work has to
// keep getting the latest. That one has all that the old one had, since no reading is ever lost.
fn Basis.with_latest_readings(self) -> Basis { Basis { ..self, state: database.state() } }

fn Basis.heading(self, dates: layout.Dates) -> List<Text> {
  layout.heading(dates, @criterion, @clocks, @assumed)
}

// Whether a report's first line ends with the name of those clocks.
pub spec fn names_zone(report: [Text], clocks: Zone) -> Bool {
  not report.is_empty() and clocks.name() is some(name) and report[0].ends_with(name)
}

// ## From saved readings to a verdict

// What's saved and what's assumed of each minute of the stays, in the area where the job was then.
spec fn saved_minutes(state: State, assumed: AssumedLevels, stays: [Stay]) -> [ShiftMinute] {
  stays.flat_map(stay => saved_during(state, assumed.get(stay.area), stay))
}

spec fn saved_during(state: State, assumed: Level?, stay: Stay) -> [ShiftMinute] {
  range_list(stay.first, stay.end)
    .map(number => ShiftMinute { area: stay.area, heard: state.saved(stay.area, number), assumed })
}

// Whether every second of the stays is saved under the area where the job was, with no overload.
spec fn is_all_heard(state: State, stays: [Stay]) -> Bool {
  every stay in stays {
    every number in stay.first..stay.end {
      exposure.is_fully_heard(state.saved(stay.area, number))
        and not state.saved(stay.area, number).overloaded
    }
  }
}

spec fn Basis.minutes_of(self, stays: [Stay]) -> [ShiftMinute] {
  saved_minutes(@state, @assumed, stays)
}

// Whether the figures are those of what's saved and assumed for that shift. They count each minute
// once, and so miss no gap or overload.
spec fn Basis.matches_readings(self, date: Date, shift: Shift, figures: Exposure) -> Bool {
  calendar.stays(shift, date, @clocks) returns stays
    and is_tally_of(figures.total, @minutes_of(stays), @criterion)
    and (figures.verdict is :over) == (figures.total.dose.units() > full_dose.units())
    and (not passes_for_all_heard(figures) or is_all_heard(@state, stays))
}

spec fn is_tally_of(total: Tally, minutes: [ShiftMinute], criterion: Criterion) -> Bool {
  total.dose.units() == exposure.dose_of(minutes, criterion)
    and total.measured == minutes.count(minute => exposure.is_fully_heard(minute.heard))
    and total.measured + total.unmeasured == minutes.size
    and total.overloaded == minutes.count(minute => minute.heard.overloaded)
}

// Whether a reader would take it from the verdict or the counts that no reading is missing.
spec fn passes_for_all_heard(figures: Exposure) -> Bool {
  figures.verdict is :within or (figures.total.unmeasured == 0 and figures.total.overloaded == 0)
}

// Whether `assess` was called for that shift on this basis, and gave those figures.
spec fn Basis.has_assessed(self, date: Date, shift: Shift, figures: Exposure) -> Bool {
  any Basis.assess(basis, assessed_date, assessed_shift) returned assessed {
    identical(basis, self)
      and assessed_date == date
      and assessed_shift == shift
      and assessed == figures
  }
}

fn Basis.assess(self, date: Date, shift: Shift) -> Exposure {
  // It assesses just what's saved, so all that's claimed of `exposure.assess` holds of that.
  claim if succeeds and calendar.stays(shift, date, @clocks) returns stays {
    any exposure.assess(minutes, criterion) returned assessed {
      minutes == @minutes_of(stays) and criterion == @criterion and assessed == result
    }
  }

  // Nobody is told that they're safe on the strength of another area's or minute's readings.
  claim if succeeds {
    @matches_readings(date, shift, result) and result.is_consistent_for_a_shift()
  }

  claim if succeeds and calendar.stays(shift, date, @clocks) returns stays {
    exposure.is_main_source(result.main_source(), @minutes_of(stays), @criterion)
  }

  stays = calendar.stays(shift, date, @clocks)
  minutes = store.read_state(copy @state, state => shift_minutes(state, @assumed, stays)) catch e {
    shutdown.refuse_if_canceled()
    fail e
  }

  prove minutes == @minutes_of(stays)
  assessed = exposure.assess(minutes, @criterion)
  prove assessed.total.unmeasured > 0
    or every minute in minutes { exposure.is_fully_heard(minute.heard) }
  prove assessed.total.overloaded > 0 or every minute in minutes { not minute.heard.overloaded }
  assessed
}

fn shift_minutes(state: State, assumed: AssumedLevels, stays: [Stay]) -> List<ShiftMinute> {
  claim result.size == stays.sum(stay => stay.end - stay.first)
  claim result == saved_minutes(state, assumed, stays)
  claim is_all_heard(state, stays) or any minute in result {
    not exposure.is_fully_heard(minute.heard) or minute.heard.overloaded
  }

  var minutes = List<ShiftMinute>()
  for at, stay in stays {
    invariant is_all_heard(state, stays[..at]) or any minute in minutes {
      not exposure.is_fully_heard(minute.heard) or minute.heard.overloaded
    }

    heard_there = state.minutes_in(stay.area, stay.first, stay.end)
    level = assumed.get(stay.area)
    minutes.append(heard_there.map(heard => ShiftMinute { area: stay.area, heard, assumed: level }))
  }

  minutes
}
