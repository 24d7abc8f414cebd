import ./decibels { Level }
import ./dose { full_dose, smallest_dose }
import ./samples { osha, stay }

type Length = Int where 1 <= it <= 480

// By the formula, in floats.
fn minutes_at_limit(length: Length, level: Level, criterion: Criterion) -> F64 {
  F64(length) * F64(2).pow(F64(level - criterion.limit) / F64(criterion.exchange_rate))
}

fn is_rounded_from(cell: Str, exact: F64) -> Bool {
  cell.trim_suffix("%").to_float() is some(shown) and (shown - exact).abs() < 0.050_001
}

test "shares, steady levels and the order of areas follow the formula" (
  criterion: Criterion,
  period: Period,
  press: (Length, Level),
  weld: (Length, Level),
) {
  shift = stay("press", press.0, press.1) + stay("weld", weld.0, weld.1)
  lines = breakdown(exposure.assess(shift, criterion), criterion, period)
  rows = lines[2..].map(line => line.words().list())

  in_press = minutes_at_limit(press.0, press.1, criterion)
  in_weld = minutes_at_limit(weld.0, weld.1, criterion)
  (first, second) = if rows[0][0] == "press" { (in_press, in_weld) } else { (in_weld, in_press) }
  expect first * 1.000_001 > second
  expect is_rounded_from(rows[0][1], 100.0 * first / (first + second))
  expect is_rounded_from(rows[1][1], 100.0 * second / (first + second))
  for (cell, dose) in [(rows[0][3], first), (rows[1][3], second), (rows[2][2], first + second)] {
    doublings = (dose / F64(60 * period.hours())).log2()
    level = (F64(criterion.limit) + F64(criterion.exchange_rate) * doublings) / 10.0
    expect is_rounded_from(cell, level)
  }
}

test "doses of 50% and 300% have the levels that OSHA's table A-1 gives" {
  expect steady_level(osha.dose_per_second(900).times(4 * 60 * 60), osha, :day) == "85.0"
  expect steady_level(full_dose.times(3), osha, :day) == "97.9"
}

test "a full dose shows as 100.0%, and the least bit more as 100.1%" {
  (period, full) = each((Period.day, full_dose), (Period.week, full_dose.times(5)))
  expect percent_text(full.per_mille(period)) == "100.0%"
  expect percent_text(full.plus(smallest_dose).per_mille(period)) == "100.1%"
}
