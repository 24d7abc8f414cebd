import tzdata
import ./rota { ClockTime, Stint }

fn zone_named(name: Str) -> Zone { tzdata.load(name) else panic("no such zone") }

fn in_london(date: Str, shift: Str) -> List<Stay> {
  day = Date.parse(date) else panic("a bad date in a test")
  stays(rota.parse_shift(shift.words().list()), day, zone_named("Europe/London"))
}

fn lengths(date: Str, shift: Str) -> List<Int> {
  in_london(date, shift).map(stay => stay.end - stay.first)
}

fn utc(minute: MinuteNumber) -> Text { time.format(Moment.from_seconds(minute * 60)) }

test "a shift follows the factory's clocks in winter and in summer" {
  expect utc(in_london("2027-01-04", "06:00 press 14:00")[0].first) == "2027-01-04T06:00:00.000Z"
  expect utc(in_london("2027-07-05", "06:00 press 14:00")[0].first) == "2027-07-05T05:00:00.000Z"
  expect utc(in_london("2027-12-31", "22:00 press 06:00")[0].end) == "2028-01-01T06:00:00.000Z"
}

test "a night shift is an hour shorter when the clocks skip from 01:00 to 02:00" {
  expect lengths("2027-03-27", "22:00 press 06:00") == [420]
  expect lengths("2027-03-27", "22:00 press 01:00 canteen 01:40 weld 06:00") == [180, 0, 240]
  expect lengths("2027-03-27", "22:00 press 01:50 canteen 02:10 weld 06:00") == [180, 10, 230]
}

test "a night shift is an hour longer when the clocks go back from 02:00 to 01:00" {
  expect lengths("2027-10-30", "22:00 press 06:00") == [540]
  expect lengths("2027-10-30", "22:00 press 01:30 weld 06:00") == [210, 330]
  expect lengths("2027-10-31", "01:15 press 01:45") == [90]
}

test "dates at the ends of the calendar" {
  expect lengths(each("0000-01-01", "9999-12-31"), "06:00 press 14:00") == [480]
  expect in_london("9999-12-31", "22:00 press 06:00") fails :far
}

type Length = Int where 1 <= it <= 360

test "around a change of the clocks, a shift has every minute whose clock time is in it" (
  start: ClockTime,
  stint_lengths: [Length; 4],
) {
  (name, date_text) = each(
    ("Europe/London", "2027-03-27"),
    ("Europe/London", "2027-10-30"),
    ("Australia/Lord_Howe", "2027-04-03"),  // The clocks go back by half an hour.
    ("Pacific/Apia", "2011-12-29"),         // The next day was skipped.
  )
  clocks = zone_named(name)
  date = Date.parse(date_text) else panic("a bad date in a test")
  shift = Shift { start, stints: stint_lengths.map(minutes => Stint { area: "press", minutes }) }
  placed = stays(shift, date, clocks)

  midnight = date.start_of_day().seconds() / 60
  worked = List.filled_by(4 * 1_440, i => midnight - 1_440 + i).filter(minute => {
    offset = clocks.offset_at(Moment.from_seconds(minute * 60)).seconds / 60
    start <= minute + offset - midnight < start + stint_lengths.sum()
  })

  expect worked.all(minute => placed[0].first <= minute < placed[3].end)
}

// The proofs say nothing of skipped times.
test "in every zone, a time that the clocks skip means the moment of the jump" {
  var jumps = 0
  for name in tzdata.names() {
    clocks = zone_named(name)
    var since = Date { year: 2000, month: 1, day: 1 }.start_of_day()
    while clocks.next_change(since) is some(jump) and time.date(jump).year < 2040 {
      skipped = (clocks.offset_at(jump).seconds - clocks.offset_at(since).seconds) / 60
      since = jump
      if skipped <= 0 { continue }

      // It begins a minute before the jump, moves on during it, and ends a minute after it.
      begins = clocks.to_local(jump - 1m)
      shift = Shift {
        start: begins.time.hour * 60 + begins.time.minute,
        stints: [
          Stint { area: "press", minutes: 1 + skipped / 2 },
          Stint { area: "weld", minutes: skipped - skipped / 2 + 1 },
        ],
      }

      at = jump.seconds() / 60
      expect stays(shift, begins.date, clocks).map(stay => (stay.first, stay.end))
        == [(at - 1, at), (at, at + 1)]
      jumps += 1
    }
  }

  expect jumps > 5_000
}
