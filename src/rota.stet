// A rota says where a job spends its shift, by the factory's clocks.
import time
import ./names { Name }
import ./rejection { Rejection }

pub const minutes_per_day = 24 * 60

// Minutes after midnight.
pub type ClockTime = Int where 0 <= it < minutes_per_day

// Time spent in one area, from the end of the stint before. It may run past midnight.
pub data Stint { area: Name, minutes: Int } where 1 <= minutes <= minutes_per_day

// A stint has no start of its own, so a shift can't have a gap or an overlap.
pub data Shift { start: ClockTime, stints: List<Stint> } where not stints.is_empty()

// In minutes, by the clock.
pub spec fn Shift.length(self) -> Int { @stints.sum(stint => stint.minutes) }

pub type Rota = off | works(Shift)

// Reads times and areas in turn, as in "22:00 press 02:00 packing 06:00". Each time means the next
// one that the clock shows after the time before it.
pub fn parse_shift(words: [Str]) -> Shift fails Rejection {
  claim if succeeds { result.length() <= minutes_per_day }

  if words.size < 3 or words.size % 2 == 0 { fail :shift }
  start = parse_time(words[0]) else fail :shift
  var stints = List<Stint>(), from = start
  for pair in words[1..].chunks(2) {
    area = Name.of(pair[0]) else fail :name
    until = parse_time(pair[1]) else fail :shift
    minutes = if until > from { until - from } else { until + minutes_per_day - from }
    stints.push(Stint { area, minutes })
    from = until
  }

  if stints.sum(stint => stint.minutes) > minutes_per_day { fail :long }
  Shift { start, stints }
}

fn parse_time(word: Str) -> ClockTime? {
  if word.size != "HH:MM".size { return none }
  parsed = try time.TimeOfDay.parse(word)
  parsed.hour * 60 + parsed.minute
}

fn time_text(after_midnight: Int) -> Text {
  "{(after_midnight / 60 % 24).zero_pad(2)}:{(after_midnight % 60).zero_pad(2)}"
}

// The rota as a hygienist writes it.
pub fn Rota.words(self) -> Text {
  :works(shift) = self else return "off"
  var text = time_text(shift.start), until: Int = shift.start
  for stint in shift.stints {
    until += stint.minutes
    text.add(" {stint.area} {time_text(until)}")
  }

  text
}
