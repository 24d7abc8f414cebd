import ./dose { doubled }
import ./samples { harshest, niosh, osha, stay }

test "a short loud stay outweighs a long quiet one, though the decibels average under the limit" {
  exposure = assess(stay("packing", 450, 700) + stay("press", 30, 1_000), niosh)
  expect exposure.verdict == :over
  expect exposure.sources.map(source => source.area) == ["press", "packing"]
  expect exposure.sources[0].tally == Tally { dose: full_dose.times(2), measured: 30 }
}

test "the same shift can be within one limit and over another" {
  shift = stay("press", 120, 950) + stay("weld", 240, 900)
  expect assess(shift, osha).total.dose == full_dose
  expect assess(shift, osha).verdict == :within
  expect assess(shift, niosh).verdict == :over
}

test "exactly a full dose is within the limit, and one second a tenth louder is over" {
  var shift = stay("press", 480, 850)
  expect assess(shift, niosh).verdict == :within
  shift[200].heard.levels[30] = 851
  expect assess(shift, niosh).verdict == :over
}

test "one missing second or one overload keeps a quiet job from being within the limit" {
  var with_gap = stay("office", 480, 500), with_overload = stay("office", 480, 500)
  with_gap[479].heard.levels[59] = none
  with_overload[0].heard.overloaded = true
  expect assess(with_gap, niosh).total is Tally { measured: 479, unmeasured: 1, overloaded: 0, .. }
  expect assess(with_overload, niosh).total is Tally { measured: 480, overloaded: 1, .. }
  expect assess(each(with_gap, with_overload), niosh).verdict == :unknown
}

test "the seconds heard in an unmeasured minute can put a job over the limit" {
  var shift = stay("press", 480, none)
  shift[0].heard.levels[0] = 1_300
  expect assess(shift, niosh).verdict == :over and assess(shift, niosh).total.unmeasured == 480
}

test "two visits to an area make one source, and a tie keeps the rota's order" {
  shift = stay("weld", 10, 850) + stay("press", 10, 880) + stay("weld", 10, 850)
  expect assess(shift, niosh).sources.map(source => (source.area, source.tally.measured))
    == [("weld", 20), ("press", 10)]
}

test "an area where nothing was heard is listed, and is never the main source" {
  silent = stay("yard", 470, none)
  exposure = assess(silent + stay("office", 10, 0), niosh)
  expect exposure.sources[1] == Source { area: "yard", tally: Tally { unmeasured: 470 } }
  expect exposure.main_source()?.area == "office"
  expect assess(silent, niosh).main_source() is none
}

fn assuming(level: Level, shift: [ShiftMinute]) -> List<ShiftMinute> {
  shift.map(minute => ShiftMinute { ..minute, assumed: level })
}

test "an assumed level fills just the seconds with no reading, be the others louder or quieter" {
  var shift = assuming(880, stay("press", 1, none))
  shift[0].heard.levels[0] = 910
  shift[0].heard.levels[1] = 0
  dose = niosh.dose_per_second(850).times(4 + 58 * 2).plus(niosh.dose_per_second(0))
  expect assess(shift, niosh).total == Tally { dose, unmeasured: 1 }

  heard = stay("press", 480, 850)
  expect assess(assuming(each(0, 2_000), heard), niosh) == assess(heard, niosh)
}

test "an assumed level can put a job over the limit, but never within it" {
  silent = stay("yard", 480, none)
  expect assess(assuming(each(0, 850), silent), niosh).verdict == :unknown
  expect assess(assuming(851, silent), niosh).verdict == :over
}

test "the longest shift at the loudest level fits in a dose" {
  exposure = assess(stay("press", 48 * 60, 2_000), harshest)
  expect exposure.total.dose == doubled(full_dose.times(6), 70)
}
