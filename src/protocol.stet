// Parses a hygienist's line into a request. README.md describes the commands.
import time { Date }
import ./decibels { Level }
import ./dose { Criterion, ExchangeRate, Limit }
import ./names { Name }
import ./rejection { Rejection }
import ./rota { Rota, Shift }

pub type Request =
  | set_criterion(Criterion)
  | show_criterion
  | set_rota(job: Name, from: Date, rota: Rota)
  | drop_rota(job: Name, from: Date)
  | list_jobs
  | list_rotas(job: Name)
  | set_assumed_level(area: Name, level: Level)
  | drop_assumed_level(area: Name)
  | list_assumed_levels
  | report_day(Date)
  | report_job(job: Name, date: Date)
  | what_if(job: Name, date: Date, proposed: Shift)
  | report_week(from: Date)
  | report_job_week(job: Name, from: Date)
  | what_if_week(job: Name, from: Date, proposed: Rota)

pub fn Request.is_report(self) -> Bool {
  match self {
    :report_day(_) | :report_job(..) | :what_if(..) => true
    :report_week(_) | :report_job_week(..) | :what_if_week(..) => true
    :set_criterion(_) | :show_criterion => false
    :set_rota(..) | :drop_rota(..) | :list_jobs | :list_rotas(_) => false
    :set_assumed_level(..) | :drop_assumed_level(_) | :list_assumed_levels => false
  }
}

// Returns the token in a connection's first line.
pub fn parse_sign_in(line: [u8]) -> Text? {
  ["AUTH", token] = (try line.utf8()).words().list()[..] else return none
  token
}

pub fn parse(line: [u8]) -> Request fails Rejection {
  words = line.utf8_lossy().words().list()
  match words {
    ["LIMIT", limit, rate] => :set_criterion(parse_criterion(limit, rate) else fail :limit)
    ["LIMIT"] => :show_criterion
    ["ROTA", job, from, ..] =>
      :set_rota(parse_name(job), parse_date(from), rota.parse_rota(words[3..]))
    ["DROP", job, from] => :drop_rota(parse_name(job), parse_date(from))
    ["JOBS"] => :list_jobs
    ["ROTAS", job] => :list_rotas(parse_name(job))
    ["ASSUME", area, "none"] => :drop_assumed_level(parse_name(area))
    ["ASSUME", area, level] =>
      :set_assumed_level(parse_name(area), parse_level(level) else fail :level)
    ["ASSUME"] => :list_assumed_levels
    ["REPORT", date] => :report_day(parse_date(date))
    ["JOB", job, date] => :report_job(parse_name(job), parse_date(date))
    ["WHATIF", job, date, ..] =>
      :what_if(parse_name(job), parse_date(date), rota.parse_shift(words[3..]))
    ["WEEK", "REPORT", from] => :report_week(parse_date(from))
    ["WEEK", "JOB", job, from] => :report_job_week(parse_name(job), parse_date(from))
    ["WEEK", "WHATIF", job, from, ..] =>
      :what_if_week(parse_name(job), parse_date(from), rota.parse_rota(words[4..]))
    ["LIMIT" | "ROTA" | "DROP" | "JOBS" | "ROTAS" | "ASSUME", ..] => fail :arguments
    ["REPORT" | "JOB" | "WHATIF" | "WEEK", ..] => fail :arguments
    else => fail :unknown
  }
}

fn parse_criterion(limit: Str, exchange_rate: Str) -> Criterion? {
  Criterion {
    limit: try Limit.of(try decibels.parse(limit)),
    exchange_rate: try ExchangeRate.of(try decibels.parse(exchange_rate)),
  }
}

fn parse_level(word: Str) -> Level? { Level.of(try decibels.parse(word)) }
fn parse_name(word: Str) -> Name fails Rejection { Name.of(word) else fail :name }
fn parse_date(word: Str) -> Date fails Rejection { Date.parse(word) else fail :date }

expect parse("LIMIT {each("3 85", "85 0", "85 -3", "120.1 3", "85 3.01")}") fails :limit
expect parse("ROTA fitter 2027-02-30 off") fails :date
expect parse("ROTA Fitter 2027-02-01 off") fails :name
expect parse("ROTA fitter 2027-02-01") fails :shift
expect parse(each("ROTA fitter", "JOBS now", "ROTAS")) fails :arguments
expect parse("ASSUME yard 0") == :set_assumed_level("yard", 0)
expect parse("ASSUME none 200") == :set_assumed_level("none", 2_000)
expect parse("ASSUME yard {each("-0.1", "200.1", "85.25", "loud", "NONE")}") fails :level
expect parse("ASSUME Yard {each("85", "none", "loud")}") fails :name
expect parse("ASSUME {each("yard", "none", "yard 85 dB", "yard none now")}") fails :arguments
expect parse("WEEK {each("", "JOBS", "JOB fitter", "JOB fitter 2027-02-01 now")}") fails :arguments
expect parse("WEEK {each("REPORT", "REPORT 2027-02-01 now", "2027-02-01")}") fails :arguments
expect parse("WEEK WHATIF {each("", "fitter")}") fails :arguments
expect parse("WEEK WHATIF fitter 2027-02-01") fails :shift
expect parse("WEEK WHATIF fitter 2027-02-01 57x off") fails :pattern
expect parse(each("", "jobs", "GET / HTTP/1.1")) fails :unknown
