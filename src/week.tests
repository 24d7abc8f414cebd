import ./decibels { Level }
import ./dose { Criterion, doubled, Limit }
import ./exposure { ShiftMinute }
import ./minutes { Minute }
import ./samples { harshest, niosh, stay }

fn january(day: Int) -> Date { Date.of(2027, 1, day) else panic("a bad date in a test") }

// The shifts are on successive days from January 1.
fn worked(shifts: [List<ShiftMinute>], criterion: Criterion = niosh) -> List<WorkedDay> {
  List.filled_by(shifts.size, i => {
    WorkedDay(january(1 + i), exposure.assess(shifts[i], criterion))
  })
}

test "forty hours at the limit is within it, and one second a tenth louder is over" {
  var shifts = List.filled(5, stay("press", 480, 850))
  expect add_up(worked(shifts)).verdict == :within
  shifts[4][0].heard.levels[0] = 851
  expect add_up(worked(shifts)).verdict == :over
}

test "one gap, overload or skipped shift keeps a quiet week from being within the limit" {
  quiet = stay("office", 10, 500)
  var with_gap = copy quiet, with_overload = copy quiet
  with_gap[9].heard.levels[59] = none
  with_overload[0].heard.overloaded = true

  var shifts = List.filled(3, quiet)
  expect add_up(worked(shifts)).verdict == :within
  shifts[each(0..3)] = each(with_gap, with_overload, [])
  expect add_up(worked(shifts)).verdict == :unknown
  expect add_up(worked(shifts + [stay("press", 10, 1_100)])).verdict == :over
}

test "areas with equal doses go in the order first visited, though a day ranks them otherwise" {
  first = stay("weld", 1, 850) + stay("press", 2, 850) + stay("yard", 1, none)
  second = stay("dock", 1, none) + stay("weld", 1, 850)
  expect add_up(worked([first, second])).sources.map(source => source.area)
    == ["weld", "press", "yard", "dock"]
}

test "the longest week at the loudest level fits in a dose" {
  days = worked(List.filled(7, stay("press", 48 * 60, 2_000)), harshest)
  expect add_up(days).total.dose == doubled(full_dose.times(7 * 6), 70)
}

test "a week that's within the limit still counts its loud days, and one that's unknown does too" {
  (loud, at_limit) = (stay("press", 2, 1_090), stay("press", 480, 850))
  days = worked([loud, at_limit, loud + stay("yard", each(0, 1), none)])
  expect add_up(days).verdict != :over and days_over(days) == 2
}

test "the worst day goes by the exact dose, and is the earliest of equals" {
  (quiet, louder, silent) = (stay("press", 1, 700), stay("press", 1, 701), stay("yard", 1, none))
  expect worst_day(worked([silent, quiet, louder, louder, quiet])) == january(3)
  expect worst_day(worked([silent, silent])) is none
}

// ## Under any limit and exchange rate

// The same dose as one minute at `level`. It's a minute at each exchange rate below that, as far
// down as levels go, and the last minute twice.
fn in_halves(area: Name, level: Level, criterion: Criterion) -> List<ShiftMinute> {
  var shift = List<ShiftMinute>(), quieter = level
  while quieter >= criterion.exchange_rate {
    quieter -= criterion.exchange_rate
    shift.append(stay(area, 1, quieter))
  }

  shift + stay(area, 1, quieter)
}

fn as_assumed(shift: [ShiftMinute]) -> List<ShiftMinute> {
  shift.map(minute => ShiftMinute { ..minute, heard: Minute {}, assumed: minute.heard.levels[0] })
}

test "exactly 100% is never over, and the least bit more always is" {
  limit: Limit = each(600, 853, 1_200)
  for exchange_rate in 20..=100 {
    criterion = Criterion { limit, exchange_rate }
    var shifts = List.filled(5, stay("press", 479, limit) + in_halves("weld", limit, criterion))
    days = worked(shifts, criterion)
    expect days.all(day => day.assessed.verdict == :within) and add_up(days).verdict == :within
    expect days_over(days) == 0 and worst_day(days) == january(1)

    shifts[3].append(stay("office", 1, none))
    shifts[3][shifts[3].size - 1].heard.levels[0] = 0
    louder = worked(shifts, criterion)
    expect louder[3].assessed.verdict == :over and add_up(louder).verdict == :over
    expect days_over(louder) == 1 and worst_day(louder) == january(4)
  }
}

test "equal doses tie, whether heard or assumed" (criterion: Criterion, levels: [Level; 3]) {
  whole = levels.flat_map(level => stay("press", 1, level))
  split = levels.flat_map(level => in_halves("weld", level, criterion))
  for one in [whole, as_assumed(whole)] {
    for other in [split, as_assumed(split)] {
      for (first, second) in [(one, other), (other, one)] {
        expect exposure.assess(first + second, criterion).main_source()?.area == first[0].area
        days = worked([first, second], criterion)
        expect days[0].assessed.total.dose == days[1].assessed.total.dose
        expect worst_day(days) == january(1) and add_up(days).main_source()?.area == first[0].area
      }
    }
  }
}
