import ./decibels { Level }
import ./dose { Criterion }
import ./exposure { ShiftMinute }
import ./minutes { Minute }

const niosh = Criterion { limit: 850, exchange_rate: 30 }

fn stay(area: Name, minutes: Size, level: Level?) -> List<ShiftMinute> {
  List.filled(minutes, ShiftMinute { area, heard: Minute { levels: [level; 60] } })
}

fn january(day: Int) -> Date { Date.of(2027, 1, day) else panic("a bad date in a test") }

// The shifts are on successive days from January 1.
fn worked(shifts: [List<ShiftMinute>], criterion: Criterion = niosh) -> List<WorkedDay> {
  List.filled_by(shifts.size, i => {
    WorkedDay(january(1 + i), exposure.assess(shifts[i], criterion))
  })
}

test "forty hours at the limit is within it, and one second a tenth louder is over" {
  var shifts = List.filled(5, stay("press", 480, 850))
  expect add_up(worked(shifts)).verdict == :within
  shifts[4][0].heard.levels[0] = 851
  expect add_up(worked(shifts)).verdict == :over
}

test "one gap, overload or skipped shift keeps a quiet week from being within the limit" {
  quiet = stay("office", 10, 500)
  var with_gap = copy quiet, with_overload = copy quiet
  with_gap[9].heard.levels[59] = none
  with_overload[0].heard.overloaded = true

  var shifts = List.filled(3, quiet)
  expect add_up(worked(shifts)).verdict == :within
  shifts[each(0..3)] = each(with_gap, with_overload, [])
  expect add_up(worked(shifts)).verdict == :unknown
  expect add_up(worked(shifts + [stay("press", 10, 1_100)])).verdict == :over
}

test "areas with equal doses go in the order first visited, though a day ranks them otherwise" {
  first = stay("weld", 1, 850) + stay("press", 2, 850) + stay("yard", 1, none)
  second = stay("dock", 1, none) + stay("weld", 1, 850)
  expect add_up(worked([first, second])).sources.map(source => source.area)
    == ["weld", "press", "yard", "dock"]
}

test "the longest week at the loudest level fits in a dose" {
  harshest = Criterion { limit: 600, exchange_rate: 20 }
  days = worked(List.filled(7, stay("press", 48 * 60, 2_000)), harshest)
  expect add_up(days).total.dose == (7 * 6 * full_dose) << 70
}

test "a week that's within the limit still counts its loud days, and one that's unknown does too" {
  (loud, at_limit) = (stay("press", 2, 1_090), stay("press", 480, 850))
  days = worked([loud, at_limit, loud + stay("yard", each(0, 1), none)])
  expect add_up(days).verdict != :over and days_over(days) == 2
}

test "the worst day goes by the exact dose, and is the earliest of equals" {
  (quiet, louder, silent) = (stay("press", 1, 700), stay("press", 1, 701), stay("yard", 1, none))
  expect worst_day(worked([silent, quiet, louder, louder, quiet])) == january(3)
  expect worst_day(worked([silent, silent])) is none
}
