import big { Integer }
import ./samples { niosh, osha }

// Other modules' tests need these, and can't see a dose's parts.
pub const smallest_dose = Dose { fraction: 1 }

pub fn doubled(dose: Dose, doublings: Size) -> Dose {
  require dose.fraction == 0

  Dose { billionths: dose.billionths << doublings }
}

fn dose_of(criterion: Criterion, level: Level, minutes: Int) -> Dose {
  criterion.dose_per_second(level).times(60 * minutes)
}

test "the published allowed times are each exactly a full dose" {
  expect dose_of(niosh, 820, 960) == full_dose
  expect dose_of(niosh, 850, 480) == full_dose
  expect dose_of(niosh, 880, 240) == full_dose
  expect dose_of(niosh, 1_000, 15) == full_dose
  expect dose_of(osha, 900, 480) == full_dose
  expect dose_of(osha, 950, 240) == full_dose
  expect dose_of(osha, 1_150, 15) == full_dose
}

test "at every level and exchange rate, a second adds what the formula says, rounded up" {
  limit: Limit = each(600, 853, 1_200)
  for exchange_rate in 20..=100 {
    criterion = Criterion { limit, exchange_rate }
    for level in 0..=2_000 {
      allowed_seconds = 28_800.0 / F64(2).pow(F64(level - limit) / F64(exchange_rate))
      exact = full_dose.to_float() / allowed_seconds
      dose = criterion.dose_per_second(level)
      expect exact * (1.0 - 1e-13) <= dose.to_float() <= exact * (1.0 + 1e-9)
      if level > 0 { expect dose >= criterion.dose_per_second(level - 1) }
    }
  }
}

// Floats can't show that a dose is never too small, by however little. This raises both sides of
// the formula to the power of the exchange rate. Every other level is a doubling or a halving away.
test "within an exchange rate above the limit, no second adds less than the formula says" {
  for exchange_rate in 20..=100 {
    criterion = Criterion { limit: 850, exchange_rate }
    at_limit = Integer.from_i128(criterion.dose_per_second(850).billionths).pow(exchange_rate)
    for rise in 0..exchange_rate {
      raised =
        Integer.from_i128(criterion.dose_per_second(850 + rise).billionths).pow(exchange_rate)
      expect raised.compare(at_limit.shl(rise)) >= 0
    }
  }
}
