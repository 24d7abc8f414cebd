fn parse(text: Str) -> Shift { parse_shift(text.words().list()) }

test "a night shift runs past midnight" {
  expect parse("22:00 press 02:30 packing 06:00") == Shift {
    start: 22 * 60,
    stints: [Stint { area: "press", minutes: 270 }, Stint { area: "packing", minutes: 210 }],
  }
}

test "a shift may last a whole day, and no more" {
  expect parse("06:00 press 06:00").stints == [Stint { area: "press", minutes: 1440 }]
  expect parse("06:00 press 06:00 weld 06:01") fails :long
  expect parse("06:00 press 10:00 weld 09:00 press 14:00") fails :long
}

test "a shift begins and ends with a time" {
  expect parse(each("", "06:00", "06:00 press", "press 06:00 weld", "06:00 a 07:00 b")) fails :shift
  expect parse("06:00 press {each("24:00", "7:00", "07:60", "07:00:30")}") fails :shift
  expect parse("06:00 Press 07:00") fails :name
}

type Length = Int where 1 <= it <= 360

test "a shift reads back as it's written" (start: ClockTime, lengths: [Length; 4]) {
  shift = Shift { start, stints: lengths.map(minutes => Stint { area: "press", minutes }) }
  expect parse(Rota.works(shift).words()) == shift
}

// ## Patterns

fn pattern(text: Str) -> Rota { parse_rota(text.words().list()) }

test "a pattern is shown as it was given, without any 1x" {
  expect pattern("1x off / off / 2x 06:00 press 14:00 / 02x 06:00 press 14:00").words()
    == "off / off / 2x 06:00 press 14:00 / 2x 06:00 press 14:00"
  expect pattern("56x off").words() == "56x off"
}

test "a pattern of one day is saved as it was before there were patterns" {
  expect pattern(each("off", "1x off")) == :off
  expect pattern(each("06:00 a 07:00", "1x 06:00 a 07:00")) == :works(parse("06:00 a 07:00"))
}

test "an area may be named like a count or a day off" {
  expect pattern("2x 06:00 4x 07:00 off 08:00").shift_after(1) == parse("06:00 4x 07:00 off 08:00")
}

test "a pattern has 1 to 56 days, and no empty part" {
  too_long = ["57x off", "50x off / 7x 06:00 press 14:00", "56x off / off", "{"9".repeat(30)}x off"]
  empty = ["0x off", "off / 0x off", "/", "off /", "/ off", "off / / off", "4x", "4x / off"]
  for text in too_long { expect pattern(text) fails :pattern }
  for text in empty { expect pattern(text) fails :pattern }
  expect pattern("off / ".repeat(55) + "off") succeeds
  expect pattern("off / ".repeat(56) + "off") fails :pattern
}

test "a bad shift in a pattern is refused as it is by itself" {
  expect pattern("off / {each("06:00 press", "off off", "2x 2x off", "off/off")}") fails :shift
  expect pattern("{each("x", "4", "4X", "-1x", "+4x", "1.5x")} off") fails :shift
  expect pattern("off / 2x 06:00 Press 07:00") fails :name
  expect pattern("off / 2x 06:00 press 06:00 weld 06:01") fails :long
}

type FewDays = Int where 1 <= it <= 14
type FewParts = List<(FewDays, ClockTime?)> where 1 <= it.size <= 4

test "a pattern repeats like a plain list of its days" (parts: FewParts) {
  var written = List<Text>(), days = List<Text>()
  for (count, start) in parts {
    work: Text = if start is some(minute) { "{time_text(minute)} press 00:00" } else { "off" }
    written.push("{count}x {work}")
    for _ in 0..count { days.push(work) }
  }

  parsed = pattern(written.join(" / "))
  expect pattern(parsed.words()) == parsed
  for number, work in days + days + days {
    expect parsed.shift_after(number) == if work == "off" { none } else { parse(work) }
  }
}
