// Lays out exposures as lines of text.
import unicode
import ./decibels
import ./dose { Criterion, Dose, full_dose }
import ./exposure { Exposure, Source, Tally, Verdict }
import ./names { Name }

const tally_headings: List<Text> = ["dose", "8h_dB", "measured", "unmeasured", "overloaded"]

pub data JobRow { job: Name, verdict: Verdict, total: Tally, main_source: Source? }

// A row for each job, with those that need attention first.
pub fn summary(jobs: [JobRow], criterion: Criterion) -> List<Text> {
  var rows: List<List<Text>> = [["job", "verdict", "main_source", "share"] + tally_headings]
  for row in jobs.sorted_by(row => (Int(row.verdict), -row.total.dose)) {
    source: List<Text> = match row.main_source {
      some(main) => ["{main.area}", share_text(main.tally.dose, row.total.dose)]
      none => ["-", "-"]
    }

    rows.push(["{row.job}", "{row.verdict.name}"] + source + tally_cells(row.total, criterion))
  }

  table_lines(rows, words: 3)
}

// A job's verdict, and then a row for each area and one for the total.
pub fn breakdown(exposure: Exposure, criterion: Criterion) -> List<Text> {
  var rows: List<List<Text>> = [["area", "share"] + tally_headings]
  for source in exposure.sources {
    share = share_text(source.tally.dose, exposure.total.dose)
    rows.push(["{source.area}", share] + tally_cells(source.tally, criterion))
  }

  // No area can have this name, since it has capitals.
  rows.push(["TOTAL", ""] + tally_cells(exposure.total, criterion))
  ["verdict {exposure.verdict.name}"] + table_lines(rows, words: 1)
}

// A move to an area with no readings lowers the dose that was heard, and mustn't pass for a gain.
pub fn change(before: Tally, after: Tally) -> Text {
  if before.has_no_minutes() or after.has_no_minutes() {
    return "change unknown, since the clocks skip a whole shift"
  }

  if not before.is_complete() or not after.is_complete() {
    return "change unknown, since some minutes are unmeasured or overloaded"
  }

  difference = per_mille(after.dose) - per_mille(before.dose)
  "change {if difference < 0 { "-" } else { "+" }}{percent_text(difference.abs())} of a full dose"
}

// The first columns hold words, and the rest hold numbers.
fn table_lines(rows: [List<Text>], words: Size) -> List<Text> {
  alignments = List.filled_by(rows[0].size, column => {
    if column < words { unicode.Align.left } else { unicode.Align.right }
  })

  unicode.format_table(rows, alignments).lines().map(line => "{line}")
}

fn tally_cells(tally: Tally, criterion: Criterion) -> List<Text> {
  at_least = if tally.is_complete() { "" } else { ">=" }
  level = if tally.dose == 0 { "-" } else { "{at_least}{eight_hour_level(tally.dose, criterion)}" }
  [
    "{at_least}{percent_text(per_mille(tally.dose))}",
    level,
    "{tally.measured}",
    "{tally.unmeasured}",
    "{tally.overloaded}",
  ]
}

// It's rounded up, so a job that's over the limit never shows as 100.0%.
fn per_mille(dose: Dose) -> i128 {
  require dose >= 0
  claim (result > 1_000) == (dose > full_dose)
  claim (result - 1) * full_dose < dose * 1_000 <= result * full_dose

  step = full_dose / 1_000
  (dose + step - 1) / step
}

fn percent_text(tenths: i128) -> Text { "{tenths / 10}.{tenths % 10}%" }

fn share_text(part: Dose, whole: Dose) -> Text {
  if whole == 0 { "-" } else { "{(100.0 * F64(part) / F64(whole)).to_fixed(1)}%" }
}

// The steady level that would give this dose in eight hours.
fn eight_hour_level(dose: Dose, criterion: Criterion) -> Text {
  doublings = (F64(dose) / F64(full_dose)).log2()
  tenths = F64(criterion.limit) + F64(criterion.exchange_rate) * doublings
  decibels.text(tenths.round().to_int() else panic("the dose is above zero"))
}

expect percent_text(per_mille(full_dose)) == "100.0%"
expect percent_text(per_mille(full_dose + 1)) == "100.1%"

// OSHA's table A-1 gives these levels for doses of 50% and 300%.
expect eight_hour_level(full_dose / 2, Criterion { limit: 900, exchange_rate: 50 }) == "85.0"
expect eight_hour_level(full_dose * 3, Criterion { limit: 900, exchange_rate: 50 }) == "97.9"
