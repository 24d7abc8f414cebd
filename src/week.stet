// Adds up the days of a week.
import time { Date }
import ./exposure { Exposure, Tally }
import ./names { Name }

// A day on which a shift begins, and that shift's assessment.
pub data WorkedDay { date: Date, assessed: Exposure }

pub fn add_up(days: [WorkedDay]) -> Exposure {
  var total = Tally {}
  for day in days { total = total.plus(day.assessed.total) }

  var by_area = Map<Name, Tally>()
  for source in days.flat_map(day => copy day.assessed.as_visited) {
    by_area[source.area] = (by_area.get(source.area) else Tally {}).plus(source.tally)
  }

  exposure.judge(total, by_area, :week)
}

pub fn days_over(days: [WorkedDay]) -> Int { days.count(day => day.assessed.verdict is :over) }

// The day with the largest dose, and the first of equals, unless nothing was heard at all.
pub fn worst_day(days: [WorkedDay]) -> Date? {
  worst = try days.max_by(day => day.assessed.total.dose)
  if worst.assessed.total.dose == 0 { none } else { worst.date }
}
