// Builds the reports on a day.
part of reports

// The shifts that begin on one date.
pub type Day { basis: Basis, date: Date }

pub fn day(date: Date, clocks: Zone) -> Day { Day { basis: current_basis(clocks), date } }

fn Day.with_latest_readings(self) -> Day { Day { ..self, basis: @basis.with_latest_readings() } }

// Every job that has a shift.
pub fn Day.summary(self) -> List<Text> {
  claim if succeeds { names_zone(result, @basis.clocks) }

  // A report that's cut short is refused, since it could pass for a whole one.
  claim before layout.summary(listed, _) {
    listed.map(row => row.job)
      == @basis.state.jobs().filter(job => @basis.state.shift_on(job, @date) is not none)
  }

  // Each row is laid out just as it was assessed.
  claim before layout.summary(listed, _) {
    every row in listed {
      any Day.row(_, _, _) returned assessed { assessed == row }
    }
  }

  // Only the readings may be newer than the report.
  claim before Day.row(latest, job, shift) {
    latest.date == @date
      and latest.basis.criterion == @basis.criterion
      and identical(latest.basis.assumed, @basis.assumed)
      and identical(latest.basis.clocks, @basis.clocks)
      and @basis.state.shift_on(job, @date) == shift
  }

  var rows = List<JobRow>()
  jobs = @basis.state.jobs()
  for at, job in jobs {
    invariant rows.map(row => row.job)
      == jobs[..at].filter(each => @basis.state.shift_on(each, @date) is not none)

    // Readings go on being saved during a long report.
    shutdown.pause_between_rows()
    shift = @basis.state.shift_on(job, @date) else continue
    rows.push(@with_latest_readings().row(job, shift))
  }

  @basis.heading(:day(@date)) + layout.summary(rows, @basis.criterion)
}

fn Day.row(self, job: Name, shift: Shift) -> JobRow {
  claim if succeeds { result.job == job }

  // Its figures are those of the shift's assessment, and so those of the saved readings.
  claim if succeeds {
    any Basis.assess(basis, date, assessed_shift) returned assessed {
      identical(basis, @basis)
        and date == @date
        and assessed_shift == shift
        and @basis.matches_readings(@date, shift, assessed)
        and result.verdict == assessed.verdict
        and result.total == assessed.total
        and result.main_source == assessed.main_source()
    }
  }

  assessed = @basis.assess(@date, shift)
  JobRow {
    job,
    verdict: assessed.verdict,
    total: assessed.total,
    main_source: assessed.main_source(),
  }
}

pub fn Day.job_report(self, job: Name) -> List<Text> {
  claim before Day.section(_, _, shown, figures) {
    @basis.state.shift_on(job, @date) == shown and @basis.has_assessed(@date, shown, figures)
  }

  shift = @basis.state.shift_on(job, @date) else fail Rejection.no_shift
  @basis.heading(:day(@date)) + @section("rota", shift, @basis.assess(@date, shift))
}

// Compares a job's shift with a proposed one, on the same readings.
pub fn Day.what_if(self, job: Name, proposed: Shift) -> List<Text> {
  claim saved_state.Database.change never called

  // Each shift is shown with its own assessment, and not the other's.
  claim before Day.section(_, _, shown, figures) { @basis.has_assessed(@date, shown, figures) }

  current = @basis.state.shift_on(job, @date) else fail Rejection.no_shift
  before = @basis.assess(@date, current)
  after = @basis.assess(@date, proposed)
  @basis.heading(:day(@date))
    + @section("rota", current, before)
    + @section("proposed", proposed, after)
    + [layout.change(before.total, after.total, :day)]
}

fn Day.section(self, title: Str, shift: Shift, assessed: Exposure) -> List<Text> {
  ["{title} {shift.words()}"] + layout.breakdown(assessed, @basis.criterion, :day)
}
