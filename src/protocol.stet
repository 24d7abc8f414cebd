// Parses a hygienist's line into a request. README.md describes the commands.
import time { Date }
import ./names { Name }
import ./rejection { Rejection }
import ./rota { Rota }

pub type Request =
  | set_rota(job: Name, from: Date, rota: Rota)
  | drop_rota(job: Name, from: Date)
  | list_jobs
  | list_rotas(job: Name)

// Returns the token in a connection's first line.
pub fn parse_sign_in(line: [u8]) -> Text? {
  ["AUTH", token] = (try line.utf8()).words().list()[..] else return none
  token
}

pub fn parse(line: [u8]) -> Request fails Rejection {
  words = (line.utf8() else fail :unknown).words().list()
  match words {
    ["ROTA", job, from, "off"] => :set_rota(parse_name(job), parse_date(from), :off)
    ["ROTA", job, from, ..] =>
      :set_rota(parse_name(job), parse_date(from), :works(rota.parse_shift(words[3..])))
    ["DROP", job, from] => :drop_rota(parse_name(job), parse_date(from))
    ["JOBS"] => :list_jobs
    ["ROTAS", job] => :list_rotas(parse_name(job))
    ["ROTA" | "DROP" | "JOBS" | "ROTAS", ..] => fail :arguments
    else => fail :unknown
  }
}

fn parse_name(word: Str) -> Name fails Rejection { Name.of(word) else fail :name }
fn parse_date(word: Str) -> Date fails Rejection { Date.parse(word) else fail :date }

expect parse("ROTA fitter 2027-02-30 off") fails :date
expect parse("ROTA Fitter 2027-02-01 off") fails :name
expect parse("ROTA fitter 2027-02-01") fails :shift
expect parse(each("ROTA fitter", "JOBS now", "ROTAS")) fails :arguments
expect parse(each("", "jobs", "GET / HTTP/1.1")) fails :unknown
