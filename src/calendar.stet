// Places a shift on a date. A rota goes by the factory's clocks, and readings by UTC, so a night
// shift is an hour shorter or longer when the clocks change.
import time { Date }
import zone { LocalTime, Zone }
import ./minutes { MinuteNumber }
import ./names { Name }
import ./rejection { Rejection }
import ./rota { minutes_per_day, Shift }

// The minutes from `first` up to `end`. There are none if the clocks skipped the whole stint.
pub data Stay { area: Name, first: MinuteNumber, end: MinuteNumber } where first <= end

// ## What the claims mean

// A time on the factory's clocks, in minutes after the midnight that begins `date`.
spec data Wall { date: Date, after_midnight: Int, is_end: Bool }

// The time on the rota once `done` stints are over.
spec fn time_after(shift: Shift, date: Date, done: Int) -> Wall {
  require 0 <= done <= shift.stints.size

  after_midnight = shift.start + shift.stints[..done].sum(stint => stint.minutes)
  Wall { date, after_midnight, is_end: done == shift.stints.size }
}

spec fn shows(clocks: Zone, moment: Moment, wall: Wall) -> Bool {
  moment.micros() + clocks.offset_at(moment).seconds * 1_000_000
    == wall.date.start_of_day().micros() + wall.after_midnight * 60_000_000
}

// Whether it's the first moment that shows the time, or for the end of a shift, the last.
spec fn is_meant(clocks: Zone, moment: Moment, wall: Wall) -> Bool {
  shows(clocks, moment, wall) and every other: Moment {
    if shows(clocks, other, wall) {
      if wall.is_end { other <= moment } else { moment <= other }
    }
  }
}

// This says nothing of a time that the clocks skip, or of the calendar's first and last years,
// since the zone library doesn't.
spec fn is_placed(clocks: Zone, wall: Wall, number: Int) -> Bool {
  every moment: Moment {
    if 0 < wall.date.year < 9_998
        and 0 <= wall.after_midnight <= 2 * minutes_per_day
        and is_meant(clocks, moment, wall) {
      number == moment.micros().floor_div(60_000_000)
    }
  }
}

// ## Placing a shift

// Returns the stays of the shift that begins on `date`. When the clocks show a time twice, it means
// the first, except at the end of the shift, so that no time at work is left out.
pub fn stays(shift: Shift, date: Date, clocks: Zone) -> List<Stay> fails Rejection {
  claim if succeeds {
    result.size == shift.stints.size
      and (every i, stay in result { stay.area == shift.stints[i].area })
      and (every i in 1..result.size { result[i].first == result[i - 1].end })
  }

  // Each stay begins and ends when the clocks show the rota's times.
  claim if succeeds {
    every i, stay in result {
      is_placed(clocks, time_after(shift, date, i), stay.first)
        and is_placed(clocks, time_after(shift, date, i + 1), stay.end)
    }
  }

  // It has all of its stint's minutes, and no more, unless the clocks changed meanwhile.
  claim if 0 < date.year < 9_998 and shift.length() <= minutes_per_day {
    succeeds and every i, stay in result {
      every from: Moment, until: Moment {
        if is_meant(clocks, from, time_after(shift, date, i))
            and is_meant(clocks, until, time_after(shift, date, i + 1))
            and clocks.offset_at(from).seconds == clocks.offset_at(until).seconds {
          stay.end - stay.first == shift.stints[i].minutes
        }
      }
    }
  }

  var found = List<Stay>(), on_clock: Int = shift.start
  var first = minute_showing(date, on_clock, clocks, is_end: false)
  for at, stint in shift.stints {
    invariant found.size == at and on_clock == time_after(shift, date, at).after_midnight
    invariant is_placed(clocks, time_after(shift, date, at), first)
    invariant every i, stay in found {
      is_placed(clocks, time_after(shift, date, i), stay.first)
        and is_placed(clocks, time_after(shift, date, i + 1), stay.end)
    }

    on_clock += stint.minutes
    end = minute_showing(date, on_clock, clocks, is_end: at == shift.stints.size - 1)
    found.push(Stay { area: stint.area, first, end })
    first = end
  }

  found
}

fn minute_showing(date: Date, after_midnight: Int, clocks: Zone, is_end: Bool) -> MinuteNumber
    fails Rejection {
  claim if succeeds {
    is_placed(clocks, Wall { date, after_midnight, is_end }, result)
  }

  midnight = LocalTime { date, time: time.TimeOfDay.from_ms_since_midnight(0) }
  shown = midnight.plus(1m * after_midnight) else fail :far
  moment = match clocks.to_moment(shown) {
    :unique(only) => only
    :ambiguous(earlier, later) => if is_end { later } else { earlier }
    :skipped(before_jump, _) => clocks.next_change(before_jump) else panic("the clocks jumped")
  }

  moment.seconds().floor_div(60)
}
