const niosh = Criterion { limit: 850, exchange_rate: 30 }
const osha = Criterion { limit: 900, exchange_rate: 50 }

fn dose_of(criterion: Criterion, level: Level, minutes: Int) -> Dose {
  criterion.dose_per_second(level) * 60 * minutes
}

test "the published allowed times are each exactly a full dose" {
  expect dose_of(niosh, 820, 960) == full_dose
  expect dose_of(niosh, 850, 480) == full_dose
  expect dose_of(niosh, 880, 240) == full_dose
  expect dose_of(niosh, 1_000, 15) == full_dose
  expect dose_of(osha, 900, 480) == full_dose
  expect dose_of(osha, 950, 240) == full_dose
  expect dose_of(osha, 1_150, 15) == full_dose
}

test "at every level and exchange rate, a second adds what the formula says, rounded up" {
  limit: Limit = each(600, 853, 1_200)
  for exchange_rate in 20..=100 {
    criterion = Criterion { limit, exchange_rate }
    for level in 0..=2_000 {
      allowed_seconds = 28_800.0 / F64(2).pow(F64(level - limit) / F64(exchange_rate))
      exact = F64(full_dose) / allowed_seconds
      dose = criterion.dose_per_second(level)
      expect exact * (1.0 - 1e-13) <= F64(dose) <= exact * (1.0 + 1e-9) + 1.0
      if level > 0 { expect dose >= criterion.dose_per_second(level - 1) }
    }
  }
}
