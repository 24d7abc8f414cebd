// Builds the reports on a week, from the assessments that the reports on its days would show.
part of reports

// The shifts that begin on the seven days from `first` to `last`.
pub type Week { first: Day, last: Date }

// A shift that's worked or proposed, and the date on which it begins.
data DatedShift { date: Date, shift: Shift }

pub fn week_from(date: Date, clocks: Zone) -> Week {
  Week { first: day(date, clocks), last: date.plus_days(6) else fail Rejection.far_week }
}

fn Week.with_latest_readings(self) -> Week { Week { ..self, first: @first.with_latest_readings() } }

// Every job that has a shift in the week.
pub fn Week.summary(self) -> List<Text> {
  var rows = List<WeekRow>()
  for job in @first.state.jobs() {
    // Readings go on being saved during a long report.
    if not tasks.yield_now() { fail Rejection.stopping }
    shifts = @shifts_of(job)
    if shifts.is_empty() { continue }
    rows.push(@with_latest_readings().row(job, shifts))
  }

  [@heading()] + layout.week_summary(rows, @first.criterion)
}

fn Week.row(self, job: Name, shifts: [DatedShift]) -> WeekRow {
  days = @assess(shifts)
  whole = week.add_up(days)
  WeekRow {
    figures: JobRow {
      job,
      verdict: whole.verdict,
      total: whole.total,
      main_source: whole.main_source(),
    },
    worst_day: week.worst_day(days),
    shifts: days.size,
    days_over: week.days_over(days),
  }
}

pub fn Week.job_report(self, job: Name) -> List<Text> {
  shifts = @shifts_of(job)
  if shifts.is_empty() { fail Rejection.no_shift_in_week }
  [@heading()] + layout.week_breakdown(@assess(shifts), @first.criterion)
}

// Compares a job's week with a pattern that begins on the week's first day, on the same readings.
pub fn Week.what_if(self, job: Name, proposed: Rota) -> List<Text> {
  (current_shifts, proposed_shifts) = (@shifts_of(job), @shifts_under(proposed))
  if current_shifts.is_empty() or proposed_shifts.is_empty() { fail Rejection.no_shift_in_week }
  before = @assess(current_shifts)
  after = @assess(proposed_shifts)
  [@heading(), "current"]
    + layout.week_breakdown(before, @first.criterion)
    + ["proposed {proposed.words()}"]
    + layout.week_breakdown(after, @first.criterion)
    + [layout.change(week.add_up(before).total, week.add_up(after).total, :week)]
}

fn Week.heading(self) -> Text {
  "{@first.date} to {@last}, {@first.criterion.description(:week)}"
}

fn Week.shifts_of(self, job: Name) -> List<DatedShift> {
  @first.date.through(@last).filter_map(date => {
    DatedShift { date, shift: try @first.state.shift_on(job, date) }
  })
}

fn Week.shifts_under(self, proposed: Rota) -> List<DatedShift> {
  @first.date.through(@last).filter_map(date => {
    DatedShift {
      date,
      shift: try proposed.shift_after(date.day_number() - @first.date.day_number()),
    }
  })
}

fn Week.assess(self, shifts: [DatedShift]) -> List<WorkedDay> {
  var days = List<WorkedDay>()
  for dated in shifts {
    assessed = Day { ..@first, date: dated.date }.assess(dated.shift)
    days.push(WorkedDay(dated.date, assessed))
  }

  days
}
