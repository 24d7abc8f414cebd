// The dose formula. The limit is the level that's allowed for eight hours, and each rise by the
// exchange rate halves that time. So a second at some level adds
//
//     2 ^ ((level - limit) / exchange rate)
//
// seconds' worth of the limit. That's some whole doublings or halvings, times a part of a doubling.
// Only the part is rounded, always up, and the rest of the arithmetic is exact.
//
// The parts are powers of a root of 2, and no fractions of some of them add up to another. So two
// doses are equal by the formula only if they have as much of each part, and then they're equal
// here too. A dose of exactly 100% has only whole doublings, so nothing in it is rounded.
import ./decibels { Level }

// These are in tenths of a decibel. They reach well past the usual choices, and keep a week of the
// loudest sound within a Dose.
pub type Limit = Int where 600 <= it <= 1_200
pub type ExchangeRate = Int where 20 <= it <= 100

pub data Criterion { limit: Limit, exchange_rate: ExchangeRate }

// The quietest second is 60 halvings below the highest limit, so a unit is a billionth of a second
// at the limit, halved that often.
const most_halvings = 60
const units_per_billionth = 1 << most_halvings

type Fraction = Int where 0 <= it < units_per_billionth

// Billionths of a second at the limit, and the units that are left over. An i128 can't hold both
// the quietest second and the loudest week.
pub type Dose { billionths: i128 = 0, fraction: Fraction = 0 } where billionths >= 0

pub Dose is Equal
pub Dose is Ordered

pub const no_dose = Dose {}

pub spec fn Dose.units(self) -> Int { @billionths * units_per_billionth + @fraction }

fn Dose.of_units(units: i128) -> Dose {
  require units >= 0
  claim result.units() == units

  Dose { billionths: units >> most_halvings, fraction: Int(units & (units_per_billionth - 1)) }
}

pub fn Dose.plus(self, other: Dose) -> Dose {
  claim result.units() == @units() + other.units()

  carried = Dose.of_units(@fraction + other.fraction)
  Dose { ..carried, billionths: @billionths + other.billionths + carried.billionths }
}

pub fn Dose.times(self, count: Size) -> Dose {
  claim result.units() == @units() * count

  carried = Dose.of_units(i128(@fraction) * count)
  Dose { ..carried, billionths: @billionths * count + carried.billionths }
}

pub fn Dose.is_zero(self) -> Bool { self == no_dose }

// A key for sorting doses.
pub type LargestFirst { billionths: i128, fraction: Int }

pub LargestFirst is Ordered

pub fn Dose.largest_first(self) -> LargestFirst {
  LargestFirst { billionths: -@billionths, fraction: -@fraction }
}

// This is for the ratio of two doses.
pub fn Dose.to_float(self) -> F64 { F64(@billionths) + F64(@fraction) / F64(units_per_billionth) }

const second_at_limit = 1_000_000_000
pub const full_dose = Dose { billionths: 8 * 60 * 60 * second_at_limit }

// What a dose is judged over. A week's dose is the sum of its days' divided by five. It's kept as
// the sum, and compared with five days' allowance, so that nothing is rounded until it's shown.
pub table Period | working_days: Int {
  day            | 1
  week           | 5
}

pub fn Period.hours(self) -> Int { 8 * @working_days }

// The dose that's 100%.
pub fn Period.allowance(self) -> Dose { full_dose.times(@working_days) }

// The dose in thousandths of the period's allowance. It's rounded up, so a job that's over the
// limit never shows as 100.0%.
pub fn Dose.per_mille(self, period: Period) -> i128 {
  spec whole = if period is :week { 5 * full_dose.units() } else { full_dose.units() }

  claim (result > 1_000) == (@units() > whole)
  claim (result - 1) * whole < @units() * 1_000 <= result * whole

  // A thousandth is a whole number of billionths, so rounding up to the next billionth can't pass
  // the next thousandth. The two roundings then give just what one would.
  billionths = @billionths + if @fraction > 0 { 1 } else { 0 }
  thousandth = period.allowance().billionths / 1_000
  (billionths + thousandth - 1) / thousandth
}

// Doublings are counted from here, since no level is lower and a negative number is slow to divide.
fn Criterion.floor(self) -> Int { @limit - most_halvings * @exchange_rate }

// The loudest second is 70 doublings above the lowest limit, and a part of a doubling is under
// 2 ^ 31 billionths. So an i128 has room for two years of such seconds.
const most_doublings = 70
const most_billionths_per_second: i128 = 1 << (most_doublings + 31)

// What one second at a level adds to a dose. It may be up to one part in a billion too large.
pub fn Criterion.dose_per_second(self, level: Level) -> Dose {
  claim never panics
  claim result.units() > 0 and result.billionths <= most_billionths_per_second
  claim if level == @limit { result.units() * 8 * 60 * 60 == full_dose.units() }

  above_floor = level - @floor()
  (doublings, rise) = (above_floor / @exchange_rate, above_floor % @exchange_rate)
  base = if rise == 0 { second_at_limit } else { parts_of_doubling[@exchange_rate][rise] }
  if doublings < most_halvings { return Dose.of_units(i128(base) << doublings) }
  Dose { billionths: i128(base) << (doublings - most_halvings) }
}

type PartOfDoubling = Int where second_at_limit <= it <= 2 * second_at_limit

// second_at_limit * 2 ^ (rise / exchange rate), by exchange rate and then rise. It's worked out as
// the program is built, so a report needs no floats to add up a dose.
const parts_of_doubling: [[PartOfDoubling; 100]; 101] = work_out_parts()

fn work_out_parts() -> [[PartOfDoubling; 100]; 101] {
  var parts: [[PartOfDoubling; 100]; 101] = [[second_at_limit; 100]; 101]
  for exchange_rate in 1..=100 {
    for rise in 1..exchange_rate {
      scaled = (F64(rise) / F64(exchange_rate)).exp2() * F64(second_at_limit)
      parts[exchange_rate][rise] = scaled.ceil().to_int(second_at_limit, 2 * second_at_limit)
        else panic("a rise under the exchange rate less than doubles a dose")
    }
  }

  parts
}

// At every level, a rise by the exchange rate exactly halves the allowed time.
pub proof fn exchange_rate_doubles_the_dose(criterion: Criterion, level: Level, louder: Level) {
  require louder == level + criterion.exchange_rate
  claim criterion.dose_per_second(louder).units() == 2 * criterion.dose_per_second(level).units()
}

// A louder second never adds less than a quieter one, above the limit or below it.
pub proof fn louder_never_adds_less(criterion: Criterion, quieter: Level, louder: Level) {
  require quieter <= louder
  claim criterion.dose_per_second(quieter) <= criterion.dose_per_second(louder)

  if quieter < louder {
    a_tenth_louder_never_adds_less(criterion, quieter)
    louder_never_adds_less(criterion, quieter + 1, louder)
  }
}

proof fn a_tenth_louder_never_adds_less(criterion: Criterion, level: Level) {
  require level < 2_000
  claim criterion.dose_per_second(level) <= criterion.dose_per_second(level + 1)

  rate = criterion.exchange_rate
  above_floor = level - criterion.floor()
  (doublings, rise) = (above_floor / rate, above_floor % rate)
  if rise + 1 < rate {
    prove (above_floor + 1) / rate == doublings and (above_floor + 1) % rate == rise + 1
    next_part_is_no_smaller(rate, rise)
  } else {
    prove (above_floor + 1) / rate == doublings + 1
  }
}

proof fn next_part_is_no_smaller(rate: ExchangeRate, rise: Int) {
  require 0 <= rise < rate - 1
  claim parts_of_doubling[rate][rise] <= parts_of_doubling[rate][rise + 1]

  prove are_parts_in_order
}

const are_parts_in_order: Bool = is_in_order(parts_of_doubling)

fn is_in_order(parts: [[PartOfDoubling; 100]; 101]) -> Bool {
  every rate in 1..101 {
    every rise in 1..rate { parts[rate][rise - 1] <= parts[rate][rise] }
  }
}
