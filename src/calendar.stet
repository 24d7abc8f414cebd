// Places a shift on a date. A rota goes by the factory's clocks, and readings by UTC, so a night
// shift is an hour shorter or longer when the clocks change.
import time { Date }
import zone { LocalTime, Zone }
import ./minutes { MinuteNumber }
import ./names { Name }
import ./rejection { Rejection }
import ./rota { Shift }

// The minutes from `first` up to `end`. There are none if the clocks skipped the whole stint.
pub data Stay { area: Name, first: MinuteNumber, end: MinuteNumber } where first <= end

// Returns the stays of the shift that begins on `date`. When the clocks show a time twice, it means
// the first, except at the end of the shift, so that no time at work is left out.
pub fn stays(shift: Shift, date: Date, clocks: Zone) -> List<Stay> fails Rejection {
  claim if succeeds {
    result.size == shift.stints.size
      and (every i, stay in result { stay.area == shift.stints[i].area })
      and (every i in 1..result.size { result[i].first == result[i - 1].end })
  }

  var found = List<Stay>(), on_clock: Int = shift.start
  var first = minute_showing(date, on_clock, clocks, is_end: false)
  for at, stint in shift.stints {
    on_clock += stint.minutes
    end = minute_showing(date, on_clock, clocks, is_end: at == shift.stints.size - 1)
    found.push(Stay { area: stint.area, first, end })
    first = end
  }

  found
}

fn minute_showing(date: Date, after_midnight: Int, clocks: Zone, is_end: Bool) -> MinuteNumber
    fails Rejection {
  midnight = LocalTime { date, time: time.TimeOfDay.from_ms_since_midnight(0) }
  shown = midnight.plus(1m * after_midnight) else fail :far
  moment = match clocks.to_moment(shown) {
    :unique(only) => only
    :ambiguous(earlier, later) => if is_end { later } else { earlier }
    :skipped(before_jump, _) => clocks.next_change(before_jump) else panic("the clocks jumped")
  }

  moment.seconds().floor_div(60)
}
