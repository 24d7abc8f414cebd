// Lays out reports as lines of text.
import time { Date }
import unicode
import zone { Zone }
import ./decibels
import ./dose { Criterion, Dose, LargestFirst, Period }
import ./exposure { Exposure, Source, Tally, Verdict }
import ./names { Name }
import ./state { AssumedLevels }
import ./week { WorkedDay }

pub data JobRow { job: Name, verdict: Verdict, total: Tally, main_source: Source? }

pub data WeekRow { figures: JobRow, worst_day: Date?, shifts: Int, days_over: Int }

// Jobs that need attention come first. The sort is stable, so equals stay in order of name.
fn JobRow.rank(self) -> (Int, LargestFirst) { (Int(@verdict), @total.dose.largest_first()) }

// ## Headings

// The dates that a report covers.
pub type Dates = day(Date) | week(first: Date, last: Date)

// States all that a report's figures rest on, besides the readings and the rotas.
pub fn heading(
  dates: Dates,
  criterion: Criterion,
  clocks: Zone,
  assumed: AssumedLevels,
) -> List<Text> {
  dates_and_limit = match dates {
    :day(date) => "{date}, {criterion_text(criterion, :day)}"
    :week(first, last) => "{first} to {last}, {criterion_text(criterion, :week)}"
  }

  zone_name = clocks.name() else panic("main loads the zone by its name")
  ["{dates_and_limit}, times in {zone_name}"] + assumptions(assumed)
}

pub fn criterion_text(criterion: Criterion, period: Period) -> Text {
  (limit, rate) = (decibels.text(criterion.limit), decibels.text(criterion.exchange_rate))
  "limit {limit} dB for {period.hours()} hours, exchange rate {rate} dB"
}

// A heading's second line, if any area has an assumed level.
fn assumptions(assumed: AssumedLevels) -> List<Text> {
  claim result.size == if assumed.is_empty() { 0 } else { 1 }

  if assumed.is_empty() { return [] }
  listed = assumed.map((area, level) => "{area} {decibels.text(level)} dB")
  ["assumed {listed.join(", ")}"]
}

// ## Tables

// A row for each job's day.
pub fn summary(jobs: [JobRow], criterion: Criterion) -> List<Text> {
  var rows: List<List<Text>> = [["job", "verdict"] + figure_headings(:day)]
  for row in jobs.sorted_by(row => row.rank()) {
    figures = figure_cells(row.total, row.main_source, criterion, :day)
    rows.push(["{row.job}", "{row.verdict.name}"] + figures)
  }

  table_lines(rows, words: 3)
}

// A row for each job's week.
pub fn week_summary(jobs: [WeekRow], criterion: Criterion) -> List<Text> {
  var rows: List<List<Text>> = [
    ["job", "verdict", "worst_day"] + figure_headings(:week) + ["shifts", "days_over"],
  ]
  for row in jobs.sorted_by(row => row.figures.rank()) {
    worst_day: Text = if row.worst_day is some(date) { "{date}" } else { "-" }
    rows.push(
      ["{row.figures.job}", "{row.figures.verdict.name}", worst_day]
        + figure_cells(row.figures.total, row.figures.main_source, criterion, :week)
        + ["{row.shifts}", "{row.days_over}"]
    )
  }

  table_lines(rows, words: 4)
}

// A row for each day, and then the week's verdict and areas.
pub fn week_breakdown(days: [WorkedDay], criterion: Criterion) -> List<Text> {
  var rows: List<List<Text>> = [["date", "verdict"] + figure_headings(:day)]
  for day in days {
    figures = figure_cells(day.assessed.total, day.assessed.main_source(), criterion, :day)
    rows.push(["{day.date}", "{day.assessed.verdict.name}"] + figures)
  }

  table_lines(rows, words: 3) + breakdown(week.add_up(days), criterion, :week)
}

// A job's verdict, and then a row for each area and one for the total.
pub fn breakdown(exposure: Exposure, criterion: Criterion, period: Period) -> List<Text> {
  var rows: List<List<Text>> = [["area", "share"] + tally_headings(period)]
  for source in exposure.sources {
    share = share_text(source.tally.dose, exposure.total.dose)
    rows.push(["{source.area}", share] + tally_cells(source.tally, criterion, period))
  }

  // No area can have this name, since it has capitals.
  rows.push(["TOTAL", ""] + tally_cells(exposure.total, criterion, period))
  ["verdict {exposure.verdict.name}"] + table_lines(rows, words: 1)
}

// A move to an area with no readings lowers the dose that was heard, and mustn't pass for a gain.
pub fn change(before: Tally, after: Tally, period: Period) -> Text {
  if before.skipped_shifts > 0 or after.skipped_shifts > 0 {
    return "change unknown, since the clocks skip a whole shift"
  }

  if not before.is_complete() or not after.is_complete() {
    return "change unknown, since some minutes are unmeasured or overloaded"
  }

  difference = after.dose.per_mille(period) - before.dose.per_mille(period)
  "change {if difference < 0 { "-" } else { "+" }}{percent_text(difference.abs())} of a full dose"
}

// The first columns hold words, and the rest hold numbers.
fn table_lines(rows: [List<Text>], words: Size) -> List<Text> {
  alignments = List.filled_by(rows[0].size, column => {
    if column < words { unicode.Align.left } else { unicode.Align.right }
  })

  unicode.format_table(rows, alignments).lines().map(line => "{line}")
}

fn figure_headings(period: Period) -> List<Text> {
  ["main_source", "share"] + tally_headings(period)
}

fn figure_cells(
  total: Tally,
  main_source: Source?,
  criterion: Criterion,
  period: Period,
) -> List<Text> {
  source: List<Text> = match main_source {
    some(main) => ["{main.area}", share_text(main.tally.dose, total.dose)]
    none => ["-", "-"]
  }

  source + tally_cells(total, criterion, period)
}

fn tally_headings(period: Period) -> List<Text> {
  ["dose", "{period.hours()}h_dB", "measured", "unmeasured", "overloaded"]
}

fn tally_cells(tally: Tally, criterion: Criterion, period: Period) -> List<Text> {
  at_least = if tally.is_complete() { "" } else { ">=" }
  level = if tally.dose.is_zero() {
    "-"
  } else {
    "{at_least}{steady_level(tally.dose, criterion, period)}"
  }

  [
    "{at_least}{percent_text(tally.dose.per_mille(period))}",
    level,
    "{tally.measured}",
    "{tally.unmeasured}",
    "{tally.overloaded}",
  ]
}

fn percent_text(tenths: i128) -> Text { "{tenths / 10}.{tenths % 10}%" }

fn share_text(part: Dose, whole: Dose) -> Text {
  if whole.is_zero() {
    "-"
  } else {
    "{(100.0 * part.to_float() / whole.to_float()).to_fixed(1)}%"
  }
}

// The steady level that would give this dose in the period's hours.
fn steady_level(dose: Dose, criterion: Criterion, period: Period) -> Text {
  doublings = (dose.to_float() / period.allowance().to_float()).log2()
  tenths = F64(criterion.limit) + F64(criterion.exchange_rate) * doublings
  decibels.text(tenths.round().to_int() else panic("the dose is above zero"))
}
