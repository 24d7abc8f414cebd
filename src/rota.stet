// A rota says which days a job works and where it spends each shift, by the factory's clocks.
import time
import ./names { Name }
import ./rejection { Rejection }

pub const minutes_per_day = 24 * 60

// Minutes after midnight.
pub type ClockTime = Int where 0 <= it < minutes_per_day

// Time spent in one area, from the end of the stint before. It may run past midnight.
pub data Stint { area: Name, minutes: Int } where 1 <= minutes <= minutes_per_day

// A stint has no start of its own, so a shift can't have a gap or an overlap.
pub data Shift { start: ClockTime, stints: List<Stint> } where not stints.is_empty()

// In minutes, by the clock.
pub spec fn Shift.length(self) -> Int { @stints.sum(stint => stint.minutes) }

const max_pattern_days = 56

pub type PartLength = Int where 1 <= it <= max_pattern_days

// Days in a row that have the same shift, or are off.
pub data Part { days: PartLength, shift: Shift? }

pub data Pattern { parts: List<Part> } where 1 <= parts.sum(part => part.days) <= max_pattern_days

spec fn Pattern.length(self) -> Int { @parts.sum(part => part.days) }

spec fn Pattern.days_before(self, index: Int) -> Int {
  require 0 <= index <= @parts.size

  @parts[..index].sum(part => part.days)
}

// A pattern of one day is kept as `off` or `works`, which is how rotas have always been saved.
pub type Rota = off | works(Shift) | repeats(Pattern)

// The shift that begins some days after the rota does, unless that day is off.
pub fn Rota.shift_after(self, days: Int) -> Shift? {
  require days >= 0
  claim match self {
    :off => result is none
    :works(shift) => result == shift
    :repeats(pattern) => every i, part in pattern.parts {
      if pattern.days_before(i) <= days % pattern.length() < pattern.days_before(i + 1) {
        result == part.shift
      }
    }
  }

  match self {
    :off => none
    :works(shift) => shift
    :repeats(pattern) => pattern.shift_after(days)
  }
}

fn Pattern.shift_after(self, days: Int) -> Shift? {
  require days >= 0

  var left = days % @parts.sum(part => part.days)
  for at, part in @parts {
    invariant 0 <= left == days % @length() - @days_before(at)

    if left < part.days { return part.shift }
    left -= part.days
  }

  panic("each day of a pattern is in some part")
}

// ## Reading a rota

// Reads parts with a "/" between them, as in "4x 22:00 packing 06:00 / 4x off".
pub fn parse_rota(words: [Str]) -> Rota fails Rejection {
  if words.is_empty() { fail :shift }
  var parts = List<Part>(), days = 0
  for part_words in words.split_where(word => word == "/") {
    part = parse_part(part_words)
    days += part.days
    if days > max_pattern_days { fail :pattern }
    parts.push(part)
  }

  if days > 1 { return :repeats(Pattern { parts }) }
  if parts[0].shift is some(shift) { :works(shift) } else { :off }
}

fn parse_part(words: [Str]) -> Part fails Rejection {
  count = parse_count(words.first() else fail :pattern)
  days = PartLength.of(count else 1) else fail :pattern
  work = if count is none { words } else { words[1..] }
  match work {
    [] => fail :pattern
    ["off"] => Part { days, shift: none }
    else => Part { days, shift: parse_shift(work) }
  }
}

// Reads a word such as "4x". A number that's too large for an Int is still a count, and a bad one.
fn parse_count(word: Str) -> Int? { (try word.strip_suffix("x")).bytes.parse_size_clamped() }

// Reads times and areas in turn, as in "22:00 press 02:00 packing 06:00". Each time means the next
// one that the clock shows after the time before it.
pub fn parse_shift(words: [Str]) -> Shift fails Rejection {
  claim if succeeds { result.length() <= minutes_per_day }

  if words.size < 3 or words.size % 2 == 0 { fail :shift }
  start = parse_time(words[0]) else fail :shift
  var stints = List<Stint>(), from = start
  for pair in words[1..].chunks(2) {
    area = Name.of(pair[0]) else fail :name
    until = parse_time(pair[1]) else fail :shift
    minutes = if until > from { until - from } else { until + minutes_per_day - from }
    stints.push(Stint { area, minutes })
    from = until
  }

  if stints.sum(stint => stint.minutes) > minutes_per_day { fail :long }
  Shift { start, stints }
}

fn parse_time(word: Str) -> ClockTime? {
  if word.size != "HH:MM".size { return none }
  parsed = try time.TimeOfDay.parse(word)
  parsed.hour * 60 + parsed.minute
}

// ## Writing a rota, as a hygienist does

pub fn Rota.words(self) -> Text {
  match self {
    :off => "off"
    :works(shift) => shift.words()
    :repeats(pattern) => pattern.parts.map(part => part.words()).join(" / ")
  }
}

fn Part.words(self) -> Text {
  work: Text = if @shift is some(shift) { shift.words() } else { "off" }
  if @days == 1 { work } else { "{@days}x {work}" }
}

pub fn Shift.words(self) -> Text {
  var text = time_text(@start), until: Int = @start
  for stint in @stints {
    until += stint.minutes
    text.add(" {stint.area} {time_text(until)}")
  }

  text
}

fn time_text(after_midnight: Int) -> Text {
  "{(after_midnight / 60 % 24).zero_pad(2)}:{(after_midnight % 60).zero_pad(2)}"
}
