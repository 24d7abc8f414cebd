fn parse(text: Str) -> Shift { parse_shift(text.words().list()) }

test "a night shift runs past midnight" {
  expect parse("22:00 press 02:30 packing 06:00") == Shift {
    start: 22 * 60,
    stints: [Stint { area: "press", minutes: 270 }, Stint { area: "packing", minutes: 210 }],
  }
}

test "a shift may last a whole day, and no more" {
  expect parse("06:00 press 06:00").stints == [Stint { area: "press", minutes: 1440 }]
  expect parse("06:00 press 06:00 weld 06:01") fails :long
  expect parse("06:00 press 10:00 weld 09:00 press 14:00") fails :long
}

test "a shift begins and ends with a time" {
  expect parse(each("", "06:00", "06:00 press", "press 06:00 weld", "06:00 a 07:00 b")) fails :shift
  expect parse("06:00 press {each("24:00", "7:00", "07:60", "07:00:30")}") fails :shift
  expect parse("06:00 Press 07:00") fails :name
}

type Length = Int where 1 <= it <= 360

test "a shift reads back as it's written" (start: ClockTime, lengths: [Length; 4]) {
  shift = Shift { start, stints: lengths.map(minutes => Stint { area: "press", minutes }) }
  expect parse(Rota.works(shift).words()) == shift
}
