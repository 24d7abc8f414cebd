// Builds the reports on a week, from the assessments that the reports on its days would show.
part of reports

// The shifts that begin on the seven days from `first` to `last`.
pub type Week { basis: Basis, first: Date, last: Date }

// A shift that's worked or proposed, and the date on which it begins.
data DatedShift { date: Date, shift: Shift }

pub fn week_from(date: Date, clocks: Zone) -> Week {
  claim if succeeds {
    result.first == date and result.last.day_number() == date.day_number() + 6
  }

  Week {
    basis: current_basis(clocks),
    first: date,
    last: date.plus_days(6) else fail Rejection.far_week,
  }
}

fn Week.with_latest_readings(self) -> Week { Week { ..self, basis: @basis.with_latest_readings() } }

// Every job that has a shift in the week.
pub fn Week.summary(self) -> List<Text> {
  claim if succeeds { names_zone(result, @basis.clocks) }

  // A report that's cut short is refused, since it could pass for a whole one.
  claim before layout.week_summary(listed, _) {
    listed.map(row => row.figures.job)
      == @basis.state.jobs().filter(job => not @shifts_of(job).is_empty())
  }

  // Each row is laid out just as it was assessed.
  claim before layout.week_summary(listed, _) {
    every row in listed {
      any Week.row(_, _, _) returned assessed { assessed == row }
    }
  }

  // Only the readings may be newer than the report.
  claim before Week.row(latest, job, shifts) {
    latest.basis.criterion == @basis.criterion
      and identical(latest.basis.assumed, @basis.assumed)
      and identical(latest.basis.clocks, @basis.clocks)
      and shifts == @shifts_of(job)
  }

  var rows = List<WeekRow>()
  jobs = @basis.state.jobs()
  for at, job in jobs {
    invariant rows.map(row => row.figures.job)
      == jobs[..at].filter(each => not @shifts_of(each).is_empty())

    // Readings go on being saved during a long report.
    shutdown.pause_between_rows()
    shifts = @shifts_of(job)
    if shifts.is_empty() { continue }
    rows.push(@with_latest_readings().row(job, shifts))
  }

  @basis.heading(:week(@first, @last)) + layout.week_summary(rows, @basis.criterion)
}

fn Week.row(self, job: Name, shifts: [DatedShift]) -> WeekRow {
  claim if succeeds { result.figures.job == job and result.shifts == shifts.size }

  // Its figures are those of the days' assessments.
  claim if succeeds {
    any Week.assess(_, assessed) returned days {
      assessed == shifts
        and week.is_total_of(result.figures.total, days)
        and (result.figures.verdict is :over) == (week.total_dose(days) > 5 * full_dose.units())
        and result.figures.verdict == week.add_up(days).verdict
        and result.figures.main_source == week.add_up(days).main_source()
        and result.worst_day == week.worst_day(days)
    }
  }

  // Nobody is told that their week was safe unless every second of every shift was heard.
  claim if succeeds and result.figures.verdict is :within {
    every dated in shifts {
      calendar.stays(dated.shift, dated.date, @basis.clocks) returns stays
        and is_all_heard(@basis.state, stays)
        and not @basis.minutes_of(stays).is_empty()
    }
  }

  // A quiet week never hides a loud day.
  claim if succeeds {
    result.days_over == shifts.count(dated => {
      calendar.stays(dated.shift, dated.date, @basis.clocks) returns stays
        and exposure.dose_of(@basis.minutes_of(stays), @basis.criterion) > full_dose.units()
    })
  }

  days = @assess(shifts)
  whole = week.add_up(days)
  WeekRow {
    figures: JobRow {
      job,
      verdict: whole.verdict,
      total: whole.total,
      main_source: whole.main_source(),
    },
    worst_day: week.worst_day(days),
    shifts: days.size,
    days_over: week.days_over(days),
  }
}

pub fn Week.job_report(self, job: Name) -> List<Text> {
  claim before layout.week_breakdown(shown, _) {
    any Week.assess(_, shifts) returned days { shifts == @shifts_of(job) and days == shown }
  }

  shifts = @shifts_of(job)
  if shifts.is_empty() { fail Rejection.no_shift_in_week }
  @basis.heading(:week(@first, @last)) + layout.week_breakdown(@assess(shifts), @basis.criterion)
}

// Compares a job's week with a pattern that begins on the week's first day, on the same readings.
pub fn Week.what_if(self, job: Name, proposed: Rota) -> List<Text> {
  claim saved_state.Database.change never called

  // The job's own week is laid out first, and then the proposal's.
  claim before layout.week_breakdown(shown, _) {
    any Week.assess(_, shifts) returned days {
      days == shown
        and shifts
          == if layout.week_breakdown called { @shifts_under(proposed) } else { @shifts_of(job) }
    }
  }

  (current_shifts, proposed_shifts) = (@shifts_of(job), @shifts_under(proposed))
  if current_shifts.is_empty() or proposed_shifts.is_empty() { fail Rejection.no_shift_in_week }
  before = @assess(current_shifts)
  after = @assess(proposed_shifts)
  @basis.heading(:week(@first, @last))
    + ["current"]
    + layout.week_breakdown(before, @basis.criterion)
    + ["proposed {proposed.words()}"]
    + layout.week_breakdown(after, @basis.criterion)
    + [layout.change(week.add_up(before).total, week.add_up(after).total, :week)]
}

// ## From rotas to days

spec fn Week.has(self, date: Date) -> Bool {
  @first.day_number() <= date.day_number() <= @last.day_number()
}

// Whether each shift begins on a later date than those before it.
spec fn is_in_order(shifts: [DatedShift]) -> Bool {
  every j, later in shifts {
    every earlier in shifts[..j] { earlier.date.day_number() < later.date.day_number() }
  }
}

fn Week.shifts_of(self, job: Name) -> List<DatedShift> {
  // These are the shifts that JOB would show on the week's days, each once.
  claim every dated in result {
    @has(dated.date) and @basis.state.shift_on(job, dated.date) == dated.shift
  }

  claim every date: Date {
    if @has(date) and @basis.state.shift_on(job, date) is not none {
      any dated in result { dated.date == date }
    }
  }

  claim is_in_order(result)

  @first.through(@last).filter_map(date => {
    DatedShift { date, shift: try @basis.state.shift_on(job, date) }
  })
}

fn Week.shifts_under(self, proposed: Rota) -> List<DatedShift> {
  claim every dated in result {
    @has(dated.date)
      and proposed.shift_after(dated.date.day_number() - @first.day_number()) == dated.shift
  }

  claim every date: Date {
    if @has(date) and proposed.shift_after(date.day_number() - @first.day_number()) is not none {
      any dated in result { dated.date == date }
    }
  }

  claim is_in_order(result)

  @first.through(@last).filter_map(date => {
    DatedShift { date, shift: try proposed.shift_after(date.day_number() - @first.day_number()) }
  })
}

// Whether a day has the date of a shift, and the figures of that shift's saved readings.
spec fn Week.matches_readings(self, dated: DatedShift, worked: WorkedDay) -> Bool {
  worked.date == dated.date and @basis.matches_readings(dated.date, dated.shift, worked.assessed)
}

// Whether a day has the assessment that JOB would show, areas and all.
spec fn Week.matches_day(self, dated: DatedShift, worked: WorkedDay) -> Bool {
  @basis.has_assessed(dated.date, dated.shift, worked.assessed)
}

fn Week.assess(self, shifts: [DatedShift]) -> List<WorkedDay> {
  claim if succeeds {
    result.size == shifts.size
      and (every i, dated in shifts { @matches_readings(dated, result[i]) })
      and (every i, dated in shifts { @matches_day(dated, result[i]) })
  }

  var days = List<WorkedDay>()
  for at, dated in shifts {
    // Each shift so far has its own day, in the same position.
    invariant days.size == at
    invariant every i, done in shifts[..at] { @matches_readings(done, days[i]) }

    days.push(@assess_day(dated))
  }

  days
}

fn Week.assess_day(self, dated: DatedShift) -> WorkedDay {
  claim if succeeds { @matches_readings(dated, result) }
  claim if succeeds { @matches_day(dated, result) }

  WorkedDay(dated.date, @basis.assess(dated.date, dated.shift))
}
